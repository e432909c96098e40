// Why the sweep's counts are those that listing every placement would give.
part of sweep

// The number of these markings that belong in one entry of a tally.
spec fn matching(listed: [List<Plot>], stressed: Int, pairs: Int, is_open: Bool) -> Int {
  listed.count(marking => {
    stressed_in(marking) == stressed
      and pairs_in(marking) == pairs
      and ends_stressed(marking) == is_open
  })
}

spec fn is_tally_of(tally: Tally, swept: [Plot], stressed: Int) -> Bool {
  is_trimmed(tally.closed) and is_trimmed(tally.open) and every pairs: Int {
    count_at(tally.closed, pairs) == matching(markings(swept), stressed, pairs, false)
      and count_at(tally.open, pairs) == matching(markings(swept), stressed, pairs, true)
  }
}

proof fn marking_grows(marking: [Plot], plot: Plot) {
  claim stressed_in(marking + [plot]) == stressed_in(marking) + Int(plot == :stressed)
  claim pairs_in(marking + [plot])
    == pairs_in(marking) + Int(plot == :stressed and ends_stressed(marking))
  claim ends_stressed(marking + [plot]) == (plot == :stressed)
}

// Adding a plot that isn't stressed closes every marking, and changes neither of its numbers.
proof fn closing(listed: [List<Plot>], plot: Plot, stressed: Int, pairs: Int) {
  require plot != :stressed
  claim matching(each_followed_by(listed, plot), stressed, pairs, true) == 0
  claim matching(each_followed_by(listed, plot), stressed, pairs, false)
    == matching(listed, stressed, pairs, false) + matching(listed, stressed, pairs, true)

  if listed.last() is some(last) {
    closing(listed[..listed.size - 1], plot, stressed, pairs)
    marking_grows(last, plot)
  }
}

// Adding a stressed plot opens every marking, and gives one more pair to those that were open.
proof fn opening(listed: [List<Plot>], stressed: Int, pairs: Int) {
  claim matching(each_followed_by(listed, :stressed), stressed, pairs, false) == 0
  claim matching(each_followed_by(listed, :stressed), stressed, pairs, true)
    == matching(listed, stressed - 1, pairs, false)
      + matching(listed, stressed - 1, pairs - 1, true)

  if listed.last() is some(last) {
    opening(listed[..listed.size - 1], stressed, pairs)
    marking_grows(last, :stressed)
  }
}

proof fn one_more_plot(swept: [Plot], plot: Plot, stressed: Int, pairs: Int) {
  spec before = markings(swept)
  spec after = markings(swept + [plot])
  claim matching(after, stressed, pairs, false)
    == matching(before, stressed, pairs, false) + matching(before, stressed, pairs, true)
  claim matching(after, stressed, pairs, true)
    == if plot == :unobserved or stressed == 0 {
      0
    } else {
      matching(before, stressed - 1, pairs, false) + matching(before, stressed - 1, pairs - 1, true)
    }

  closing(before, :unobserved, stressed, pairs)
  closing(before, :healthy, stressed, pairs)
  opening(before, stressed, pairs)
}

proof fn open_or_closed(strip: [Plot], stressed: Int, pairs: Int) {
  claim with_pairs(strip, stressed, pairs)
    == matching(markings(strip), stressed, pairs, false)
      + matching(markings(strip), stressed, pairs, true)
}
