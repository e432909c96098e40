// Why the placements total the product of each zone's ways to choose.
part of placements

// Pascal's rule holds in any one zone, while the others stay as they are.
proof fn one_more_to_choose_from(from: [Int], chosen: [Int], zone: Int) {
  require 0 <= zone < from.size, chosen.size == from.size, from[zone] > 0

  spec fewer = one_fewer_in(from, zone)
  claim choose_in_each(from, chosen)
    == choose_in_each(fewer, chosen) + choose_in_each(fewer, one_fewer_in(chosen, zone))

  if zone > 0 { one_more_to_choose_from(from[1..], chosen[1..], zone - 1) }
}

proof fn nothing_to_choose_from(from: [Int], chosen: [Int]) {
  require chosen.size == from.size, every count in from { count == 0 }
  claim choose_in_each(from, chosen) == Int(chosen == from)

  if from.size > 0 { nothing_to_choose_from(from[1..], chosen[1..]) }
}

proof fn splits_shift(listed: [List<Plot>], plot: Plot, zones: [Int], zone: Int, split: [Int]) {
  spec before = if plot == :stressed { one_fewer_in(split, zone) } else { split }

  require every marking in listed { zones.get(marking.size) == zone }

  claim each_followed_by(listed, plot).count(marking => keeps(marking, zones, split))
    == listed.count(marking => keeps(marking, zones, before))

  if listed.last() is some(last) {
    splits_shift(listed[..listed.size - 1], plot, zones, zone, split)
    marking_grows(last, plot, zones, split)
  }
}

pub proof fn observed_grows(strip: [Plot], plot: Plot, zones: [Int]) {
  spec zone = if plot != :unobserved { zones.get(strip.size) else -1 } else { -1 }
  claim one_fewer_in(observed_by_zone(strip + [plot], zones), zone)
    == observed_by_zone(strip, zones)
}

proof fn keeping_is_ways_to_choose(strip: [Plot], zones: [Int], quotas: [Int]) {
  require has_zones(strip, zones), quotas.size == zone_count
  claim markings(strip).count(marking => keeps(marking, zones, quotas))
    == choose_in_each(observed_by_zone(strip, zones), quotas)

  if strip.last() is some(last) {
    before = strip[..strip.size - 1]
    zone = zones[before.size]
    keeping_is_ways_to_choose(before, zones, quotas)
    markings_are_as_long(before)
    observed_grows(before, last, zones)
    if last == :unobserved {
      splits_shift(markings(before), :unobserved, zones, zone, quotas)
    } else {
      keeping_is_ways_to_choose(before, zones, one_fewer_in(quotas, zone))
      splits_shift(markings(before), :healthy, zones, zone, quotas)
      splits_shift(markings(before), :stressed, zones, zone, quotas)
      one_more_to_choose_from(observed_by_zone(strip, zones), quotas, zone)
    }
  } else {
    nothing_to_choose_from(observed_by_zone(strip, zones), quotas)
  }
}
