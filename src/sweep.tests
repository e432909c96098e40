import ./field
import ./model
import ./strip
import ./survey
import ./zones

fn swept(surveyed: field.Field, direction: strip.Direction) -> List<Nat> {
  laid_out = strip.of(surveyed, direction)
  count_placements(laid_out.plots, laid_out.zones, surveyed.count_by_zone(:stressed))
}

fn counts(map: Str, direction: strip.Direction) -> List<Text> {
  swept(survey.parse(map), direction).map(count => count.decimal())
}

test "placements that can be counted by hand" {
  expect counts("##..", :along) == ["3", "3"]
  expect counts("##..", :across) == ["6"]
  expect counts("##?..", :along) == ["4", "2"]
  expect counts("##.\n#..", :along) == ["6", "12", "2"]
  expect counts("##.\n#..", :across) == ["8", "12"]
}

test "there's one placement if no plot is stressed, or all are" {
  expect counts("???", :along) == ["1"]
  expect counts("...", :along) == ["1"]
  expect counts("###", :along) == ["0", "0", "1"]
}

test "a pair counts even where a border runs through it" {
  zoned = zones.add(survey.parse("#.#."), "AABB")
  expect swept(zoned, :along).map(count => count.decimal()) == ["3", "1"]
}

fn check_against_trying(surveyed: field.Field, direction: strip.Direction) {
  tried = model.pairs_of_each_placement(surveyed, direction)
  most = tried.max() else panic("a field is one of its own placements")
  expect swept(surveyed, direction)
    == List.filled_by(most + 1, pairs => Nat.from_u64(u64(tried.count(made => made == pairs))))
}

test "the sweep agrees with trying every placement" (
  small: model.SmallField,
  direction: strip.Direction,
) {
  check_against_trying(small.field(), direction)
}

test "with zones, the sweep agrees with trying every placement that keeps them" (
  small: model.SmallField,
  drawn: model.SmallZones,
  direction: strip.Direction,
) {
  surveyed = small.field()
  check_against_trying(zones.add(surveyed, drawn.map_for(surveyed)), direction)
}

fn choose(from: Int, chosen: Int) -> Nat {
  if chosen > from { return Nat.zero() }
  var ways = Nat.from_u64(1)
  for taken in 0..chosen {
    product = ways.mul(Nat.from_u64(u64(from - taken)))
    ways = (product.div_rem(Nat.from_u64(u64(taken + 1))) else panic("it's above 0")).quotient
  }

  ways
}

// On an unbroken line, k of n plots fall into r runs in C(k - 1, r - 1) * C(n - k + 1, r) ways, and
// then make k - r pairs.
test "counts beyond 128 bits match the formula for runs in a line" {
  stressed = each(1, 50, 75, 149)
  quotas =
    List.filled_by(zone_count, zone => Size(if zone == field.no_zone { stressed } else { 0 }))
  expect count_placements(List.filled(150, Plot.healthy), List.filled(150, field.no_zone), quotas)
    == List.filled_by(stressed, pairs => {
      runs = stressed - pairs
      choose(stressed - 1, runs - 1).mul(choose(150 - stressed + 1, runs))
    })
}
