// What the counts mean. These definitions list every placement, one by one, and never run. The
// claims of the sweep and the odds are stated in their terms.
import ./field { Plot, zone_count }

pub spec fn stressed_in(strip: [Plot]) -> Int { strip.count(plot => plot == :stressed) }

pub spec fn observed_in(strip: [Plot]) -> Int { strip.count(plot => plot != :unobserved) }

// `zones` has the zone of each plot on the strip.
pub spec fn in_zone(strip: [Plot], zones: [Int], zone: Int, kind: Plot) -> Int {
  claim result >= 0

  last = strip.last() else return 0
  at = strip.size - 1
  in_zone(strip[..at], zones, zone, kind) + Int(last == kind and zones.get(at) == zone)
}

pub spec fn by_zone(strip: [Plot], zones: [Int], kind: Plot) -> [Int] {
  range_list(0, zone_count).map(zone => in_zone(strip, zones, zone, kind))
}

pub spec fn ends_stressed(strip: [Plot]) -> Bool { strip.last() is some(:stressed) }

// The number of stressed plots that come straight after another.
pub spec fn pairs_in(strip: [Plot]) -> Int {
  claim result >= 0

  last = strip.last() else return 0
  before = strip[..strip.size - 1]
  pairs_in(before) + Int(last == :stressed and ends_stressed(before))
}

pub spec fn each_followed_by(markings: [List<Plot>], plot: Plot) -> [List<Plot>] {
  markings.map(marking => marking + [plot])
}

// Every way to mark each observed plot as healthy or stressed. An unobserved one stays as it is.
pub spec fn markings(strip: [Plot]) -> [List<Plot>] {
  last = strip.last() else return [[]]
  before = markings(strip[..strip.size - 1])
  if last == :unobserved { return each_followed_by(before, :unobserved) }
  each_followed_by(before, :healthy) + each_followed_by(before, :stressed)
}

// The number of placements of this many stressed plots that make just this many pairs.
pub spec fn with_pairs(strip: [Plot], stressed: Int, pairs: Int) -> Int {
  markings(strip).count(marking => stressed_in(marking) == stressed and pairs_in(marking) == pairs)
}

// The number of placements of this many stressed plots that make at least this many pairs.
pub spec fn with_at_least(strip: [Plot], stressed: Int, pairs: Int) -> Int {
  markings(strip).count(marking => stressed_in(marking) == stressed and pairs_in(marking) >= pairs)
}

// The number of ways to choose some things from a set, by Pascal's rule.
pub spec fn choose(from: Int, chosen: Int) -> Int {
  if from <= 0 { Int(chosen == 0) } else { choose(from - 1, chosen) + choose(from - 1, chosen - 1) }
}

// There are as many placements as ways to choose the stressed plots from the observed ones.
pub proof fn total_is_ways_to_choose(strip: [Plot], stressed: Int) {
  claim with_at_least(strip, stressed, 0) == choose(observed_in(strip), stressed)

  if strip.size > 0 {
    before = strip[..strip.size - 1]
    total_is_ways_to_choose(before, stressed)
    total_is_ways_to_choose(before, stressed - 1)
    stressed_counts_shift(markings(before), :healthy, stressed)
    stressed_counts_shift(markings(before), :stressed, stressed)
    stressed_counts_shift(markings(before), :unobserved, stressed)
  }
}

proof fn stressed_counts_shift(listed: [List<Plot>], plot: Plot, stressed: Int) {
  claim each_followed_by(listed, plot).count(marking => stressed_in(marking) == stressed)
    == listed.count(marking => stressed_in(marking) == stressed - Int(plot == :stressed))
}

// The marking has the strip's unobserved plots, and no others.
pub spec fn has_same_gaps(marking: [Plot], strip: [Plot]) -> Bool {
  marking.size == strip.size
    and every at in 0..strip.size { (marking[at] == :unobserved) == (strip[at] == :unobserved) }
}

// No placement is missed or listed twice, and none makes an unobserved plot healthy or stressed.
pub proof fn each_marking_is_listed_once(strip: [Plot], marking: [Plot]) {
  claim markings(strip).count(listed => listed == marking) == Int(has_same_gaps(marking, strip))

  if strip.size > 0 {
    before = strip[..strip.size - 1]
    if marking.size > 0 {
      each_marking_is_listed_once(before, marking[..marking.size - 1])
    }

    copies_after_one_more(markings(before), :healthy, marking)
    copies_after_one_more(markings(before), :stressed, marking)
    copies_after_one_more(markings(before), :unobserved, marking)
  }
}

proof fn copies_after_one_more(shorter: [List<Plot>], plot: Plot, marking: [Plot]) {
  claim each_followed_by(shorter, plot).count(listed => listed == marking)
    == if marking.last() == some(plot) {
      shorter.count(listed => listed == marking[..marking.size - 1])
    } else {
      0
    }
}

// The surveyed strip is among those that are counted, so its tail chance is never 0.
pub proof fn is_own_marking(strip: [Plot]) {
  claim markings(strip).has(strip)

  if strip.last() is some(last) {
    before = strip[..strip.size - 1]
    is_own_marking(before)
  }
}
