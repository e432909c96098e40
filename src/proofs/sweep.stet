// Why the sweep's counts are those that listing every placement would give.
part of sweep

// The number of these markings that belong in one entry of a tally.
spec fn matching(
  listed: [List<Plot>],
  zones: [Int],
  split: [Int],
  pairs: Int,
  is_open: Bool,
) -> Int {
  listed.count(marking => {
    keeps(marking, zones, split)
      and pairs_in(marking) == pairs
      and ends_stressed(marking) == is_open
  })
}

spec fn is_tally_of(tally: Tally, swept: [Plot], zones: [Int], split: [Int]) -> Bool {
  is_trimmed(tally.closed) and is_trimmed(tally.open) and every pairs: Int {
    count_at(tally.closed, pairs) == matching(markings(swept), zones, split, pairs, false)
      and count_at(tally.open, pairs) == matching(markings(swept), zones, split, pairs, true)
  }
}

// Each zone has enough plots left to bring this split up to its quota.
spec fn can_finish(split: [Int], plots_left: [Int], quotas: [Int]) -> Bool {
  split.size == quotas.size
    and plots_left.size == quotas.size
    and every zone in 0..quotas.size { split[zone] + plots_left[zone] >= quotas[zone] }
}

// Adding a plot that isn't stressed closes every marking, and changes none of its numbers.
proof fn closing(listed: [List<Plot>], plot: Plot, zones: [Int], split: [Int], pairs: Int) {
  require plot != :stressed
  claim matching(each_followed_by(listed, plot), zones, split, pairs, true) == 0
  claim matching(each_followed_by(listed, plot), zones, split, pairs, false)
    == matching(listed, zones, split, pairs, false) + matching(listed, zones, split, pairs, true)

  if listed.last() is some(last) {
    closing(listed[..listed.size - 1], plot, zones, split, pairs)
    placements.marking_grows(last, plot, zones, split)
  }
}

// Adding a stressed plot opens every marking, and gives one more pair to those that were open.
proof fn opening(listed: [List<Plot>], zones: [Int], zone: Int, split: [Int], pairs: Int) {
  spec fewer = one_fewer_in(split, zone)

  require 0 <= zone < zone_count, every marking in listed { zones.get(marking.size) == zone }

  claim matching(each_followed_by(listed, :stressed), zones, split, pairs, false) == 0
  claim matching(each_followed_by(listed, :stressed), zones, split, pairs, true)
    == matching(listed, zones, fewer, pairs, false)
      + matching(listed, zones, fewer, pairs - 1, true)

  if listed.last() is some(last) {
    opening(listed[..listed.size - 1], zones, zone, split, pairs)
    placements.marking_grows(last, :stressed, zones, split)
  }
}

proof fn one_more_plot(swept: [Plot], plot: Plot, zones: [Int], split: [Int], pairs: Int) {
  spec before = markings(swept)
  spec after = markings(swept + [plot])
  spec zone = zones.get(swept.size) else -1
  spec fewer = one_fewer_in(split, zone)

  require 0 <= zone < zone_count, split.size == zone_count

  claim matching(after, zones, split, pairs, false)
    == matching(before, zones, split, pairs, false) + matching(before, zones, split, pairs, true)
  claim matching(after, zones, split, pairs, true)
    == if plot == :unobserved or split[zone] == 0 {
      0
    } else {
      matching(before, zones, fewer, pairs, false) + matching(before, zones, fewer, pairs - 1, true)
    }

  placements.markings_are_as_long(swept)
  closing(before, :unobserved, zones, split, pairs)
  closing(before, :healthy, zones, split, pairs)
  opening(before, zones, zone, split, pairs)
  if split[zone] == 0 {
    prove every marking in before { not keeps(marking, zones, fewer) }
  }
}

proof fn open_or_closed(strip: [Plot], zones: [Int], quotas: [Int], pairs: Int) {
  claim with_pairs(strip, zones, quotas, pairs)
    == matching(markings(strip), zones, quotas, pairs, false)
      + matching(markings(strip), zones, quotas, pairs, true)
}
