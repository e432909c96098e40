// Why adding up the sweep's counts gives the tails that the claims name.
part of odds

proof fn tail_splits(plots: [Plot], stressed: Int, pairs: Int) {
  claim with_at_least(plots, stressed, pairs)
    == with_pairs(plots, stressed, pairs) + with_at_least(plots, stressed, pairs + 1)
}

proof fn tail_is_empty(plots: [Plot], stressed: Int, least: Int) {
  require every pairs: Int {
    if pairs >= least { with_pairs(plots, stressed, pairs) == 0 }
  }

  claim with_at_least(plots, stressed, least) == 0

  prove every marking in markings(plots) {
    not (stressed_in(marking) == stressed and pairs_in(marking) >= least)
  } by {
    prove if stressed_in(marking) == stressed { with_pairs(plots, stressed, pairs_in(marking)) > 0 }
  }
}

proof fn counts_add_up_to_tail(counts: [Nat], plots: [Plot], stressed: Int, least: Int) {
  require least >= 0
  require every pairs: Int {
    count_at(counts, pairs) == with_pairs(plots, stressed, pairs)
  }

  decreases counts.size - least
  claim sum_from(counts, least) == with_at_least(plots, stressed, least)

  if least >= counts.size {
    tail_is_empty(plots, stressed, least)
  } else {
    counts_add_up_to_tail(counts, plots, stressed, least + 1)
    tail_splits(plots, stressed, least)
  }
}
