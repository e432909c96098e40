// Why adding up the sweep's counts gives the tails that the claims name.
part of odds

proof fn tail_splits(plots: [Plot], stressed: Int, pairs: Int) {
  claim with_at_least(plots, stressed, pairs)
    == with_pairs(plots, stressed, pairs) + with_at_least(plots, stressed, pairs + 1)
}

proof fn tail_is_empty(plots: [Plot], stressed: Int, least: Int) {
  require every pairs: Int {
    if pairs >= least { with_pairs(plots, stressed, pairs) == 0 }
  }

  claim with_at_least(plots, stressed, least) == 0

  prove every marking in markings(plots) {
    not (stressed_in(marking) == stressed and pairs_in(marking) >= least)
  } by {
    prove if stressed_in(marking) == stressed { with_pairs(plots, stressed, pairs_in(marking)) > 0 }
  }
}

proof fn counts_add_up_to_tail(counts: [Nat], plots: [Plot], stressed: Int, least: Int) {
  require least >= 0
  require every pairs: Int {
    count_at(counts, pairs) == with_pairs(plots, stressed, pairs)
  }

  decreases counts.size - least
  claim sum_from(counts, least) == with_at_least(plots, stressed, least)

  if least >= counts.size {
    tail_is_empty(plots, stressed, least)
  } else {
    counts_add_up_to_tail(counts, plots, stressed, least + 1)
    tail_splits(plots, stressed, least)
  }
}

// Whichever placement is surveyed, it's compared with the same ones.
proof fn markings_share_their_plots(plots: [Plot]) {
  claim every marking in markings(plots) {
    markings(marking) == markings(plots)
      and observed_in(marking) == observed_in(plots)
      and pairs_in(marking) <= plots.size
  }

  if plots.size > 0 { markings_share_their_plots(plots[..plots.size - 1]) }
}

// The placements that raise an alarm all lie in the largest tail that meets the threshold.
proof fn alarms_from(plots: [Plot], stressed: Int, threshold: Threshold, least: Int) {
  spec total = choose(observed_in(plots), stressed)
  spec alarms = markings(plots).count(marking => {
    stressed_in(marking) == stressed
      and pairs_in(marking) >= least
      and shows_clustering(marking, threshold)
  })

  require total >= 0
  decreases plots.size + 1 - least

  claim threshold.covers(alarms, total)

  markings_share_their_plots(plots)
  if least > plots.size {
    prove alarms == 0
  } else if threshold.covers(with_at_least(plots, stressed, least), total) {
    prove alarms <= with_at_least(plots, stressed, least)
  } else {
    alarms_from(plots, stressed, threshold, least + 1)
    prove alarms == markings(plots).count(marking => {
      stressed_in(marking) == stressed
        and pairs_in(marking) >= least + 1
        and shows_clustering(marking, threshold)
    })
  }
}
