// What the counts mean. These definitions list every placement, one by one, and never run. The
// claims of the sweep and the odds are stated in their terms.
import ./field { Plot }

pub spec fn stressed_in(strip: [Plot]) -> Int { strip.count(plot => plot == :stressed) }

pub spec fn observed_in(strip: [Plot]) -> Int { strip.count(plot => plot != :unobserved) }

pub spec fn ends_stressed(strip: [Plot]) -> Bool { strip.last() is some(:stressed) }

// The number of stressed plots that come straight after another.
pub spec fn pairs_in(strip: [Plot]) -> Int {
  claim result >= 0

  last = strip.last() else return 0
  before = strip[..strip.size - 1]
  pairs_in(before) + Int(last == :stressed and ends_stressed(before))
}

pub spec fn each_followed_by(markings: [List<Plot>], plot: Plot) -> [List<Plot>] {
  markings.map(marking => marking + [plot])
}

// Every way to mark each observed plot as healthy or stressed. An unobserved one stays as it is.
pub spec fn markings(strip: [Plot]) -> [List<Plot>] {
  last = strip.last() else return [[]]
  before = markings(strip[..strip.size - 1])
  if last == :unobserved { return each_followed_by(before, :unobserved) }
  each_followed_by(before, :healthy) + each_followed_by(before, :stressed)
}

// The number of placements of this many stressed plots that make just this many pairs.
pub spec fn with_pairs(strip: [Plot], stressed: Int, pairs: Int) -> Int {
  markings(strip).count(marking => stressed_in(marking) == stressed and pairs_in(marking) == pairs)
}
