// Tests a field for clustering in one direction.
import big { Nat }
import ./field { Field }
import ./strip { Direction }
import ./sweep
import ./threshold { Threshold }

pub data Odds {
  pairs: Size,        // the pairs that the surveyed field makes
  counts: List<Nat>,  // the placements that make each number of pairs
  as_clustered: Nat,  // the placements that make at least as many pairs as the field
  total: Nat,         // all the placements
  is_clustered: Bool,
}

// Adds up the placements that make at least this many pairs.
fn tail(counts: [Nat], least: Size) -> Nat {
  var sum = Nat.zero()
  for pairs in least..counts.size { sum = sum.add(counts[pairs]) }
  sum
}

pub fn of(field: Field, direction: Direction, threshold: Threshold) -> Odds {
  plots = strip.of(field, direction)
  pairs = strip.count_pairs(plots)
  counts = sweep.count_placements(plots, field.count(:stressed))
  as_clustered = tail(counts, pairs)
  total = tail(counts, 0)
  Odds {
    pairs,
    counts,
    as_clustered,
    total,
    is_clustered: threshold.is_met_by(as_clustered, total),
  }
}
