// What the counts mean. These definitions list every placement, one by one, and never run. The
// claims of the sweep and the odds are stated in their terms.
import ./field { Plot, zone_count }
import ./splits { one_fewer_in }

part proofs/placements

pub spec fn stressed_in(strip: [Plot]) -> Int { strip.count(plot => plot == :stressed) }

pub spec fn observed_in(strip: [Plot]) -> Int { strip.count(plot => plot != :unobserved) }

// `zones` has the zone of each plot on the strip.
pub spec fn in_zone(strip: [Plot], zones: [Int], zone: Int, kind: Plot) -> Int {
  claim result >= 0

  last = strip.last() else return 0
  at = strip.size - 1
  in_zone(strip[..at], zones, zone, kind) + Int(last == kind and zones.get(at) == zone)
}

pub spec fn by_zone(strip: [Plot], zones: [Int], kind: Plot) -> [Int] {
  range_list(0, zone_count).map(zone => in_zone(strip, zones, zone, kind))
}

pub spec fn observed_by_zone(strip: [Plot], zones: [Int]) -> [Int] {
  range_list(0, zone_count)
    .map(zone => in_zone(strip, zones, zone, :healthy) + in_zone(strip, zones, zone, :stressed))
}

pub spec fn has_zones(strip: [Plot], zones: [Int]) -> Bool {
  strip.size <= zones.size and every zone in zones { 0 <= zone < zone_count }
}

pub spec fn ends_stressed(strip: [Plot]) -> Bool { strip.last() is some(:stressed) }

// The number of stressed plots that come straight after another.
pub spec fn pairs_in(strip: [Plot]) -> Int {
  claim result >= 0

  last = strip.last() else return 0
  before = strip[..strip.size - 1]
  pairs_in(before) + Int(last == :stressed and ends_stressed(before))
}

pub spec fn each_followed_by(markings: [List<Plot>], plot: Plot) -> [List<Plot>] {
  markings.map(marking => marking + [plot])
}

// Every way to mark each observed plot as healthy or stressed. An unobserved one stays as it is.
pub spec fn markings(strip: [Plot]) -> [List<Plot>] {
  last = strip.last() else return [[]]
  before = markings(strip[..strip.size - 1])
  if last == :unobserved { return each_followed_by(before, :unobserved) }
  each_followed_by(before, :healthy) + each_followed_by(before, :stressed)
}

// Each zone has its quota of stressed plots.
pub spec fn keeps(marking: [Plot], zones: [Int], quotas: [Int]) -> Bool {
  opaque

  by_zone(marking, zones, :stressed) == quotas
}

// The number of placements that keep these quotas, and make just this many pairs.
pub spec fn with_pairs(strip: [Plot], zones: [Int], quotas: [Int], pairs: Int) -> Int {
  markings(strip).count(marking => keeps(marking, zones, quotas) and pairs_in(marking) == pairs)
}

// The number of placements that keep these quotas, and make at least this many pairs.
pub spec fn with_at_least(strip: [Plot], zones: [Int], quotas: [Int], pairs: Int) -> Int {
  markings(strip).count(marking => keeps(marking, zones, quotas) and pairs_in(marking) >= pairs)
}

// The number of ways to choose some things from a set, by Pascal's rule.
pub spec fn choose(from: Int, chosen: Int) -> Int {
  if from <= 0 { Int(chosen == 0) } else { choose(from - 1, chosen) + choose(from - 1, chosen - 1) }
}

// The product of each zone's ways to choose.
pub spec fn choose_in_each(from: [Int], chosen: [Int]) -> Int {
  if from.size == 0 or chosen.size == 0 { return 1 }
  choose(from[0], chosen[0]) * choose_in_each(from[1..], chosen[1..])
}

// There are as many placements as ways to choose each zone's stressed plots from its observed ones.
pub proof fn total_is_ways_to_choose(strip: [Plot], zones: [Int], quotas: [Int]) {
  require has_zones(strip, zones), quotas.size == zone_count
  claim with_at_least(strip, zones, quotas, 0)
    == choose_in_each(observed_by_zone(strip, zones), quotas)

  keeping_is_ways_to_choose(strip, zones, quotas)
}

pub proof fn marking_grows(marking: [Plot], plot: Plot, zones: [Int], split: [Int]) {
  spec zone = if plot == :stressed { zones.get(marking.size) else -1 } else { -1 }
  claim keeps(marking + [plot], zones, split) == keeps(marking, zones, one_fewer_in(split, zone))
  claim pairs_in(marking + [plot])
    == pairs_in(marking) + Int(plot == :stressed and ends_stressed(marking))
  claim ends_stressed(marking + [plot]) == (plot == :stressed)
}

pub proof fn markings_are_as_long(strip: [Plot]) {
  claim every marking in markings(strip) { marking.size == strip.size }
}

// The marking has the strip's unobserved plots, and no others.
pub spec fn has_same_unobserved(marking: [Plot], strip: [Plot]) -> Bool {
  marking.size == strip.size
    and every at in 0..strip.size { (marking[at] == :unobserved) == (strip[at] == :unobserved) }
}

// No placement is missed or listed twice, and none makes an unobserved plot healthy or stressed.
pub proof fn each_marking_is_listed_once(strip: [Plot], marking: [Plot]) {
  claim markings(strip).count(listed => listed == marking)
    == Int(has_same_unobserved(marking, strip))

  if strip.size > 0 {
    before = strip[..strip.size - 1]
    if marking.size > 0 {
      each_marking_is_listed_once(before, marking[..marking.size - 1])
    }

    copies_after_one_more(markings(before), :healthy, marking)
    copies_after_one_more(markings(before), :stressed, marking)
    copies_after_one_more(markings(before), :unobserved, marking)
  }
}

proof fn copies_after_one_more(shorter: [List<Plot>], plot: Plot, marking: [Plot]) {
  claim each_followed_by(shorter, plot).count(listed => listed == marking)
    == if marking.last() == some(plot) {
      shorter.count(listed => listed == marking[..marking.size - 1])
    } else {
      0
    }
}

// The surveyed strip is among those that are counted, so its tail chance is never 0.
pub proof fn is_own_marking(strip: [Plot]) {
  claim markings(strip).has(strip)

  if strip.last() is some(last) {
    before = strip[..strip.size - 1]
    is_own_marking(before)
  }
}
