// Why adding up the sweep's counts gives the tails that the claims name.
part of odds

proof fn tail_splits(plots: [Plot], zones: [Int], quotas: [Int], pairs: Int) {
  claim with_at_least(plots, zones, quotas, pairs)
    == with_pairs(plots, zones, quotas, pairs) + with_at_least(plots, zones, quotas, pairs + 1)
}

proof fn tail_is_empty(plots: [Plot], zones: [Int], quotas: [Int], least: Int) {
  require plots.size <= Int.max_value()
  require every pairs: Int {
    if pairs >= least { with_pairs(plots, zones, quotas, pairs) == 0 }
  }

  claim with_at_least(plots, zones, quotas, least) == 0

  markings_share_their_plots(plots)
  prove every marking in markings(plots) {
    not (keeps(marking, zones, quotas) and pairs_in(marking) >= least)
  } by {
    prove if keeps(marking, zones, quotas) {
      with_pairs(plots, zones, quotas, pairs_in(marking)) > 0
    }
  }
}

proof fn counts_add_up_to_tail(
  counts: [Nat],
  plots: [Plot],
  zones: [Int],
  quotas: [Int],
  least: Int,
) {
  require least >= 0, plots.size <= Int.max_value()
  require every pairs: Int {
    count_at(counts, pairs) == with_pairs(plots, zones, quotas, pairs)
  }

  decreases counts.size - least
  claim sum_from(counts, least) == with_at_least(plots, zones, quotas, least)

  if least >= counts.size {
    tail_is_empty(plots, zones, quotas, least)
  } else {
    counts_add_up_to_tail(counts, plots, zones, quotas, least + 1)
    tail_splits(plots, zones, quotas, least)
  }
}

// Whichever placement is surveyed, it's compared with the same ones.
proof fn markings_share_their_plots(plots: [Plot]) {
  claim every marking in markings(plots) {
    markings(marking) == markings(plots) and pairs_in(marking) <= plots.size
  }

  if plots.size > 0 { markings_share_their_plots(plots[..plots.size - 1]) }
}

proof fn markings_share_a_zone(plots: [Plot], zones: [Int], zone: Int) {
  claim every marking in markings(plots) {
    marking.size == plots.size
      and in_zone(marking, zones, zone, :healthy) + in_zone(marking, zones, zone, :stressed)
        == in_zone(plots, zones, zone, :healthy) + in_zone(plots, zones, zone, :stressed)
  }

  if plots.size > 0 { markings_share_a_zone(plots[..plots.size - 1], zones, zone) }
}

proof fn markings_share_their_zones(plots: [Plot], zones: [Int]) {
  claim every marking in markings(plots) {
    observed_by_zone(marking, zones) == observed_by_zone(plots, zones)
  } by {
    prove every zone in 0..zone_count {
      observed_by_zone(marking, zones)[zone] == observed_by_zone(plots, zones)[zone]
    } by {
      markings_share_a_zone(plots, zones, zone)
    }
  }
}

// The placements that raise an alarm all lie in the largest tail that meets the threshold.
proof fn alarms_from(plots: [Plot], zones: [Int], quotas: [Int], threshold: Threshold, least: Int) {
  spec total = choose_in_each(observed_by_zone(plots, zones), quotas)
  spec alarms = markings(plots).count(marking => {
    keeps(marking, zones, quotas)
      and pairs_in(marking) >= least
      and shows_clustering(marking, zones, threshold)
  })

  require total >= 0
  decreases plots.size + 1 - least

  claim threshold.covers(alarms, total)

  markings_share_their_plots(plots)
  markings_share_their_zones(plots, zones)
  if least > plots.size {
    prove alarms == 0
  } else if threshold.covers(with_at_least(plots, zones, quotas, least), total) {
    prove alarms <= with_at_least(plots, zones, quotas, least)
  } else {
    alarms_from(plots, zones, quotas, threshold, least + 1)
    prove alarms == markings(plots).count(marking => {
      keeps(marking, zones, quotas)
        and pairs_in(marking) >= least + 1
        and shows_clustering(marking, zones, threshold)
    })
  }
}

proof fn other_zones_are_empty(field: Field, zone: Int) {
  require every row in 0..field.rows.size, column in 0..field.width {
    field.rows[row][column] == :unobserved or field.zone_of(row, column) == zone
  }

  claim every other in 0..zone_count {
    other == zone
      or field.count_in_zone(other, :healthy) == 0 and field.count_in_zone(other, :stressed) == 0
  }
}

spec fn is_all_in(plots: [Plot], zones: [Int], zone: Int) -> Bool {
  0 <= zone < zone_count and has_zones(plots, zones) and every other in 0..zone_count {
    other == zone
      or in_zone(plots, zones, other, :healthy) + in_zone(plots, zones, other, :stressed) == 0
  }
}

proof fn one_zone_has_all(plots: [Plot], zones: [Int], zone: Int) {
  require is_all_in(plots, zones, zone)
  claim in_zone(plots, zones, zone, :stressed) == stressed_in(plots)
  claim in_zone(plots, zones, zone, :healthy) + stressed_in(plots) == observed_in(plots)

  if plots.size > 0 {
    one_zone_has_all(plots[..plots.size - 1], zones, zone)
    last = zones[plots.size - 1]
    prove last == zone
      or in_zone(plots, zones, last, :healthy) + in_zone(plots, zones, last, :stressed) == 0
  }
}

proof fn only_the_total_is_kept(plots: [Plot], zones: [Int], zone: Int) {
  require is_all_in(plots, zones, zone)
  claim every marking in markings(plots) {
    keeps(marking, zones, by_zone(plots, zones, :stressed))
      == (stressed_in(marking) == stressed_in(plots))
  } by {
    markings_share_a_zone(plots, zones, zone)
    prove is_all_in(marking, zones, zone) by {
      prove every other in 0..zone_count {
        other == zone
          or in_zone(marking, zones, other, :healthy) + in_zone(marking, zones, other, :stressed)
            == 0
      } by {
        markings_share_a_zone(plots, zones, other)
      }
    }

    one_zone_has_all(plots, zones, zone)
    one_zone_has_all(marking, zones, zone)
    prove by_zone(marking, zones, :stressed)[zone] == stressed_in(marking)
    prove if stressed_in(marking) == stressed_in(plots) {
      by_zone(marking, zones, :stressed) == by_zone(plots, zones, :stressed)
    }
  }
}

proof fn choosing_in_one(from: [Int], chosen: [Int], zone: Int) {
  require chosen.size == from.size, zone < from.size
  require every other in 0..from.size { other == zone or from[other] == 0 and chosen[other] == 0 }
  claim choose_in_each(from, chosen) == if zone < 0 { 1 } else { choose(from[zone], chosen[zone]) }

  if from.size > 0 { choosing_in_one(from[1..], chosen[1..], zone - 1) }
}
