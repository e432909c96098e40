// Tests a field for clustering in one direction.
import big { Nat }
import ./field { Field, Plot, zone_count }
import ./placements {
  by_zone, choose, observed_in, stressed_in, choose_in_each, has_zones, in_zone, keeps, markings,
  observed_by_zone, pairs_in, with_at_least, with_pairs,
}
import ./strip { Direction, Strip }
import ./sweep { count_at }
import ./threshold { Threshold }

part proofs/odds

pub data Odds {
  pairs: Size,        // the pairs that the surveyed field makes
  counts: List<Nat>,  // the placements that make each number of pairs
  as_clustered: Nat,  // the placements that make at least as many pairs as the field
  total: Nat,         // all the placements
  is_clustered: Bool,
}

spec fn sum_from(counts: [Nat], least: Int) -> Int {
  if 0 <= least < counts.size { counts[least..].sum(count => count.value()) } else { 0 }
}

// Adds up the placements that make at least this many pairs.
fn tail(counts: [Nat], least: Size) -> Nat {
  claim result.value() == sum_from(counts, least)

  var sum = Nat.zero()
  for pairs in least..counts.size { sum = sum.add(counts[pairs]) }
  sum
}

// The rule: the chance of at least as many pairs as these plots make is at or below the threshold.
spec fn shows_clustering(plots: [Plot], zones: [Int], threshold: Threshold) -> Bool {
  quotas = by_zone(plots, zones, :stressed)
  threshold.covers(
    with_at_least(plots, zones, quotas, pairs_in(plots)),
    choose_in_each(observed_by_zone(plots, zones), quotas),
  )
}

pub fn of(field: Field, direction: Direction, threshold: Threshold) -> Odds {
  spec surveyed = strip.plots_laid_out(field, direction)
  spec zoned = strip.zones_laid_out(field, direction)
  spec placed = field.by_zone(:stressed)
  claim result.pairs == strip.grid_pairs(field, direction)
  claim every made: Int {
    count_at(result.counts, made) == with_pairs(surveyed, zoned, placed, made)
  }

  // The counts end at the most pairs that any placement makes.
  claim with_pairs(surveyed, zoned, placed, result.counts.size - 1) > 0

  claim result.as_clustered.value() == with_at_least(surveyed, zoned, placed, result.pairs)
  claim result.total.value() == result.counts.sum(count => count.value())
  claim result.total.value() == choose_in_each(field.observed_by_zone(), placed)
  claim result.is_clustered == shows_clustering(surveyed, zoned, threshold)

  // The field is one of its own placements, so its chance is never 0.
  claim 0 < result.as_clustered.value() <= result.total.value()

  // Nobody is told of patches where no two stressed plots touch.
  claim if result.is_clustered { result.pairs > 0 }

  Strip { plots, zones } = strip.of(field, direction)
  quotas = field.count_by_zone(:stressed)
  pairs = strip.count_pairs(plots)
  counts = sweep.count_placements(plots, zones, quotas)
  proof counts_add_up_to_tail(counts, plots, zones, quotas, pairs)
  proof counts_add_up_to_tail(counts, plots, zones, quotas, 0)
  proof placements.total_is_ways_to_choose(plots, zones, quotas)
  proof placements.is_own_marking(plots)

  as_clustered = tail(counts, pairs)
  total = tail(counts, 0)
  is_clustered = threshold.is_met_by(as_clustered, total)
  Odds { pairs, counts, as_clustered, total, is_clustered }
}

// If the stressed plots are scattered at random within their zones, the chance of a false alarm in
// a direction is at or below the threshold.
pub proof fn false_alarms_are_rare(
  plots: [Plot],
  zones: [Int],
  quotas: [Int],
  threshold: Threshold,
) {
  spec alarms = markings(plots).count(marking => {
    keeps(marking, zones, quotas) and shows_clustering(marking, zones, threshold)
  })

  require has_zones(plots, zones), quotas.size == zone_count

  claim threshold.covers(alarms, choose_in_each(observed_by_zone(plots, zones), quotas))

  placements.total_is_ways_to_choose(plots, zones, quotas)
  alarms_from(plots, zones, quotas, threshold, 0)
}

// If the observed plots all share a zone, as they do without a zone map, then every placement of
// the stressed plots on the observed ones is counted. So a single zone gives the same odds as none.
pub proof fn one_zone_rules_nothing_out(field: Field, direction: Direction, zone: Int, pairs: Int) {
  spec surveyed = strip.plots_laid_out(field, direction)
  spec zoned = strip.zones_laid_out(field, direction)
  spec quotas = field.by_zone(:stressed)
  spec placed = field.rows.sum(row => stressed_in(row))
  spec observed = field.rows.sum(row => observed_in(row))

  require 0 <= zone < zone_count
  require every row in 0..field.rows.size, column in 0..field.width {
    field.rows[row][column] == :unobserved or field.zone_of(row, column) == zone
  }

  claim with_pairs(surveyed, zoned, quotas, pairs) == markings(surveyed)
    .count(marking => stressed_in(marking) == placed and pairs_in(marking) == pairs)
  claim with_at_least(surveyed, zoned, quotas, pairs) == markings(surveyed)
    .count(marking => stressed_in(marking) == placed and pairs_in(marking) >= pairs)
  claim choose_in_each(field.observed_by_zone(), quotas) == choose(observed, placed)

  strip.has_the_grid_plots(field, direction)
  other_zones_are_empty(field, zone)
  one_zone_has_all(surveyed, zoned, zone)
  only_the_total_is_kept(surveyed, zoned, zone)
  choosing_in_one(field.observed_by_zone(), quotas, zone)
}
