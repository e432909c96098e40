// Counts the placements of stressed plots on a strip by their pairs, without listing them.
//
// The sweep takes in one plot at a time. All that the next plot needs to know of a placement so far
// is how many stressed plots and pairs it has, and whether its last plot is stressed, so placements
// that agree on those are counted together.
import big { Nat }
import parallel
import ./field { Plot }
import ./placements {
  each_followed_by, ends_stressed, markings, observed_in, pairs_in, stressed_in, with_pairs,
}

part proofs/sweep

// A list of counts leaves off the zeros at its end.
pub spec fn count_at(counts: [Nat], pairs: Int) -> Int {
  if 0 <= pairs < counts.size { counts[pairs].value() } else { 0 }
}

pub spec fn is_trimmed(counts: [Nat]) -> Bool {
  counts.size == 0 or counts[counts.size - 1].value() > 0
}

// The placements so far that have one number of stressed plots. Each list is indexed by the number
// of pairs.
data Tally {
  closed: List<Nat> = [],  // The last plot isn't stressed.
  open: List<Nat> = [],    // The last plot is stressed, so the next can pair with it.
}

// Adds two lists of counts, after giving each placement in `second` some extra pairs.
fn merged(first: [Nat], second: [Nat], extra_pairs: Size) -> List<Nat> {
  claim every pairs: Int {
    count_at(result, pairs) == count_at(first, pairs) + count_at(second, pairs - extra_pairs)
  }

  claim if is_trimmed(first) and is_trimmed(second) { is_trimmed(result) }

  zero = Nat.zero()
  size = if second.is_empty() { first.size } else { max(first.size, second.size + extra_pairs) }
  List.filled_by(size, pairs => {
    (first.get(pairs) else zero).add(second.get(pairs - extra_pairs) else zero)
  })
}

// Returns the tally for this many stressed plots, once `plot` has been taken in.
fn next_tally(tallies: [Tally], stressed: Size, plot: Plot) -> Tally {
  require stressed < tallies.size
  claim every swept: List<Plot> {
    if is_tally_of(tallies[stressed], swept, stressed)
        and (plot == :unobserved
          or stressed == 0
          or is_tally_of(tallies[stressed - 1], swept, stressed - 1)) {
      is_tally_of(result, swept + [plot], stressed)
    }
  } by {
    prove every pairs: Int {
      count_at(result.closed, pairs) == matching(markings(swept + [plot]), stressed, pairs, false)
        and count_at(result.open, pairs)
          == matching(markings(swept + [plot]), stressed, pairs, true)
    } by {
      one_more_plot(swept, plot, stressed, pairs)
    }
  }

  closed = merged(tallies[stressed].closed, tallies[stressed].open, extra_pairs: 0)
  if plot == :unobserved or stressed == 0 { return Tally { closed } }
  one_fewer = tallies[stressed - 1]
  Tally { closed, open: merged(one_fewer.closed, one_fewer.open, extra_pairs: 1) }
}

// Counts the ways to place this many stressed plots on the strip's observed plots. The result is
// indexed by the number of pairs that they make, and there are no ways past its end.
pub fn count_placements(strip: [Plot], stressed: Size) -> List<Nat> {
  claim every pairs: Int {
    count_at(result, pairs) == with_pairs(strip, stressed, pairs)
  }

  claim is_trimmed(result)

  var tallies = List.filled(stressed + 1, Tally {})
  tallies[0].closed.push(Nat.from_u64(1))
  var plots_left = strip.count(plot => plot != :unobserved)
  for at, plot in strip {
    invariant tallies.size == stressed + 1 and plots_left == observed_in(strip[at..])
    invariant every placed in 0..=stressed {
      if placed + plots_left >= stressed { is_tally_of(tallies[placed], strip[..at], placed) }
    }

    prove strip[..at + 1] == strip[..at] + [plot]
    if plot != :unobserved { plots_left -= 1 }

    // A placement is dropped once there are too few plots left for it to be finished.
    tallies = parallel.filled_by(stressed + 1, placed => {
      if placed + plots_left < stressed { Tally {} } else { next_tally(tallies, placed, plot) }
    })
  }

  prove every pairs: Int {
    with_pairs(strip, stressed, pairs)
      == count_at(tallies[stressed].closed, pairs) + count_at(tallies[stressed].open, pairs)
  } by {
    open_or_closed(strip, stressed, pairs)
  }

  merged(tallies[stressed].closed, tallies[stressed].open, extra_pairs: 0)
}
