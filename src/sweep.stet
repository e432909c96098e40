// Counts the placements of stressed plots on a strip by their pairs, without listing them.
//
// The sweep takes in one plot at a time. All that the next plot needs to know of a placement so far
// is how many stressed plots it has in each zone, how many pairs it makes, and whether its last
// plot is stressed, so placements that agree on those are counted together.
import big { Nat }
import parallel
import ./field { Plot, Zone, zone_count }
import ./placements {
  by_zone, each_followed_by, ends_stressed, keeps, markings, observed_by_zone, pairs_in, with_pairs,
}
import ./splits { Wheel, numbered, one_fewer_in }

part proofs/sweep

// A list of counts leaves off the zeros at its end.
pub spec fn count_at(counts: [Nat], pairs: Int) -> Int {
  if 0 <= pairs < counts.size { counts[pairs].value() } else { 0 }
}

pub spec fn is_trimmed(counts: [Nat]) -> Bool {
  counts.size == 0 or counts[counts.size - 1].value() > 0
}

// The placements so far that have one split of stressed plots among the zones. Each list is indexed
// by the number of pairs.
data Tally {
  closed: List<Nat> = [],  // The last plot isn't stressed.
  open: List<Nat> = [],    // The last plot is stressed, so the next can pair with it.
}

// Adds two lists of counts, after giving each placement in `second` some extra pairs.
fn merged(first: [Nat], second: [Nat], extra_pairs: Size) -> List<Nat> {
  claim every pairs: Int {
    count_at(result, pairs) == count_at(first, pairs) + count_at(second, pairs - extra_pairs)
  }

  claim if is_trimmed(first) and is_trimmed(second) { is_trimmed(result) }

  zero = Nat.zero()
  size = if second.is_empty() { first.size } else { max(first.size, second.size + extra_pairs) }
  List.filled_by(size, pairs => {
    (first.get(pairs) else zero).add(second.get(pairs - extra_pairs) else zero)
  })
}

// Returns the tally for one split, once a plot of the wheel's zone has been taken in.
fn next_tally(tallies: [Tally], split: Size, plot: Plot, wheel: Wheel) -> Tally {
  require split < tallies.size
  claim every swept: List<Plot>, zones: List<Zone>, quotas: List<Size> {
    if quotas.size == zone_count
        and swept.size < zones.size
        and wheel.is_of(quotas, zones[swept.size])
        and is_tally_of(tallies[split], swept, zones, numbered(split, quotas))
        and (plot == :unobserved
          or wheel.placed(split) == 0
          or split >= wheel.step
            and is_tally_of(
              tallies[split - wheel.step],
              swept,
              zones,
              numbered(split - wheel.step, quotas),
            )) {
      is_tally_of(result, swept + [plot], zones, numbered(split, quotas))
    }
  } by {
    spec placed = numbered(split, quotas)
    spec after = markings(swept + [plot])
    splits.wheel_shows_its_zone(split, quotas, zones[swept.size])
    if wheel.placed(split) > 0 {
      splits.a_step_back_is_one_fewer(split, quotas, zones[swept.size])
    }

    prove every pairs: Int {
      count_at(result.closed, pairs) == matching(after, zones, placed, pairs, false)
        and count_at(result.open, pairs) == matching(after, zones, placed, pairs, true)
    } by {
      one_more_plot(swept, plot, zones, placed, pairs)
    }
  }

  closed = merged(tallies[split].closed, tallies[split].open, extra_pairs: 0)
  if plot == :unobserved or wheel.placed(split) == 0 { return Tally { closed } }
  one_fewer = tallies[split - wheel.step]
  Tally { closed, open: merged(one_fewer.closed, one_fewer.open, extra_pairs: 1) }
}

fn count_observed(strip: [Plot], zones: [Zone]) -> List<Int> {
  require zones.size == strip.size
  claim result == observed_by_zone(strip, zones)

  var counts = List.filled(zone_count, 0)
  for at, plot in strip {
    if plot != :unobserved { counts[zones[at]] += 1 }
  }

  counts
}

// Counts the ways to place each zone's quota of stressed plots on its observed plots. The result is
// indexed by the number of pairs that they make, and there are no ways past its end.
pub fn count_placements(strip: [Plot], zones: [Zone], quotas: [Size]) -> List<Nat> {
  require zones.size == strip.size, quotas.size == zone_count
  claim every pairs: Int {
    count_at(result, pairs) == with_pairs(strip, zones, quotas, pairs)
  }

  claim is_trimmed(result)

  split_count = splits.count(quotas) else panic("there are few enough splits to number")
  var tallies = List.filled(split_count, Tally {})
  tallies[0].closed.push(Nat.from_u64(1))
  prove every split in 0..split_count {
    is_tally_of(tallies[split], [], zones, numbered(split, quotas))
  } by {
    splits.only_the_first_is_empty(split, quotas)
    prove by_zone([], zones, :stressed) == List.filled(zone_count, 0)
  }

  var plots_left = count_observed(strip, zones)
  for at, plot in strip {
    invariant tallies.size == split_count and plots_left.size == zone_count
    invariant every zone in 0..zone_count {
      plots_left[zone]
        == observed_by_zone(strip, zones)[zone] - observed_by_zone(strip[..at], zones)[zone]
    }

    invariant every split in 0..split_count {
      if can_finish(numbered(split, quotas), plots_left, quotas) {
        is_tally_of(tallies[split], strip[..at], zones, numbered(split, quotas))
      }
    }

    prove strip[..at + 1] == strip[..at] + [plot]
    zone = zones[at]
    wheel = splits.wheel(quotas, zone)
    if plot != :unobserved { plots_left[zone] -= 1 }

    prove every split in 0..split_count {
      wheel.placed(split) == numbered(split, quotas)[zone]
        and if wheel.placed(split) > 0 {
          split >= wheel.step
            and numbered(split - wheel.step, quotas) == one_fewer_in(numbered(split, quotas), zone)
        }
    } by {
      splits.wheel_shows_its_zone(split, quotas, zone)
      if wheel.placed(split) > 0 { splits.a_step_back_is_one_fewer(split, quotas, zone) }
    }

    // A placement is dropped once its zone has too few plots left for it to be finished.
    least = wheel.quota - plots_left[zone]
    tallies = parallel.filled_by(split_count, split => {
      if wheel.placed(split) < least { Tally {} } else { next_tally(tallies, split, plot, wheel) }
    })
  }

  proof splits.the_last_is_full(quotas)
  finished = tallies[split_count - 1]
  prove every pairs: Int {
    with_pairs(strip, zones, quotas, pairs)
      == count_at(finished.closed, pairs) + count_at(finished.open, pairs)
  } by {
    open_or_closed(strip, zones, quotas, pairs)
  }

  merged(finished.closed, finished.open, extra_pairs: 0)
}
