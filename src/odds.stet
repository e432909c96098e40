// Tests a field for clustering in one direction.
import big { Nat }
import ./field { Field, Plot }
import ./placements {
  choose, markings, observed_in, pairs_in, stressed_in, with_at_least, with_pairs,
}
import ./strip { Direction }
import ./sweep { count_at }
import ./threshold { Threshold }

part proofs/odds

pub data Odds {
  pairs: Size,        // the pairs that the surveyed field makes
  counts: List<Nat>,  // the placements that make each number of pairs
  as_clustered: Nat,  // the placements that make at least as many pairs as the field
  total: Nat,         // all the placements
  is_clustered: Bool,
}

spec fn sum_from(counts: [Nat], least: Int) -> Int {
  if 0 <= least < counts.size { counts[least..].sum(count => count.value()) } else { 0 }
}

// Adds up the placements that make at least this many pairs.
fn tail(counts: [Nat], least: Size) -> Nat {
  claim result.value() == sum_from(counts, least)

  var sum = Nat.zero()
  for pairs in least..counts.size { sum = sum.add(counts[pairs]) }
  sum
}

fn of_strip(plots: [Plot], threshold: Threshold) -> Odds {
  spec placed = stressed_in(plots)
  claim result.pairs == pairs_in(plots)
  claim every made: Int {
    count_at(result.counts, made) == with_pairs(plots, placed, made)
  }

  claim result.as_clustered.value() == with_at_least(plots, placed, pairs_in(plots))
  claim result.total.value() == result.counts.sum(count => count.value())
  claim result.total.value() == choose(observed_in(plots), placed)
  claim 0 < result.as_clustered.value() <= result.total.value()
  claim result.is_clustered == is_declared(plots, placed, pairs_in(plots), threshold)

  stressed = plots.count(plot => plot == :stressed)
  pairs = strip.count_pairs(plots)
  counts = sweep.count_placements(plots, stressed)
  as_clustered = tail(counts, pairs)
  total = tail(counts, 0)
  proof counts_add_up_to_tail(counts, plots, stressed, pairs)
  proof counts_add_up_to_tail(counts, plots, stressed, 0)
  proof placements.total_is_ways_to_choose(plots, stressed)
  proof placements.is_own_marking(plots)
  is_clustered = threshold.is_met_by(as_clustered, total)
  Odds { pairs, counts, as_clustered, total, is_clustered }
}

// The rule: the chance of at least this many pairs is at or below the threshold.
spec fn is_declared(plots: [Plot], stressed: Int, pairs: Int, threshold: Threshold) -> Bool {
  with_at_least(plots, stressed, pairs) * threshold.denominator.value()
    <= threshold.numerator.value() * choose(observed_in(plots), stressed)
}

pub fn of(field: Field, direction: Direction, threshold: Threshold) -> Odds {
  of_strip(strip.of(field, direction), threshold)
}
