import ./field
import ./zones

// Returns the map's pairs along rows, and then across them.
fn pairs(map: Str) -> (Int, Int) {
  surveyed = field.parse(map)
  (count_pairs(of(surveyed, :along)), count_pairs(of(surveyed, :across)))
}

test "the two directions are counted apart" {
  expect pairs("###\n...") == (2, 0)
  expect pairs("#.\n#.\n#.") == (0, 2)
  expect pairs("###\n###") == (4, 3)
}

test "an unobserved plot isn't a link" { expect pairs("#?#\n???\n#?#") == (0, 0) }

test "diagonals, and the end of one line with the start of the next, aren't neighbors" {
  expect pairs(".#\n#.") == (0, 0)
  expect pairs("#.#\n...\n#.#") == (0, 0)
}

test "each plot's zone is laid out with it" {
  zoned = zones.add(field.parse("#.?\n.#."), "AB?\nCDE")
  expect zones_of(zoned, :along) == [1, 2, 0, 0, 3, 4, 5, 0]
  expect zones_of(zoned, :across) == [1, 3, 0, 2, 4, 0, 0, 5, 0]
  expect zones_of(field.parse("#.?\n.#."), :along) == List.filled(8, no_zone)
}
