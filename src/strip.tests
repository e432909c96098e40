import ./helpers { without }
import ./survey
import ./zones

// Returns the map's pairs along rows, and then across them.
fn pairs(map: Str) -> (Int, Int) {
  surveyed = survey.parse(map)
  (count_pairs(of(surveyed, :along).plots), count_pairs(of(surveyed, :across).plots))
}

test "the two directions are counted apart" {
  expect pairs("###\n...") == (2, 0)
  expect pairs("#.\n#.\n#.") == (0, 2)
  expect pairs("###\n###") == (4, 3)
}

test "an unobserved plot isn't a link" { expect pairs("#?#\n???\n#?#") == (0, 0) }

test "diagonals, and the end of one line with the start of the next, aren't neighbors" {
  expect pairs(".#\n#.") == (0, 0)
  expect pairs("#.#\n...\n#.#") == (0, 0)
}

test "each plot's zone is laid out with it" {
  zoned = zones.add(survey.parse("#.?\n.#."), "AB?\nCDE")
  expect of(zoned, :along).zones == [1, 2, 0, 0, 3, 4, 5, 0]
  expect of(zoned, :across).zones == [1, 3, 0, 2, 4, 0, 0, 5, 0]
  expect of(survey.parse("#.?\n.#."), :along).zones == List.filled(8, no_zone)
}

test "the rows on either side of skipped ones aren't neighbors" {
  rest = without(zones.add(survey.parse("##\n".repeat(5)), "AB\nHH\nHH\nCD\nEF"), "2-3")
  expect count_pairs(of(rest, :along).plots) == 3
  expect count_pairs(of(rest, :across).plots) == 2
  expect of(rest, :along).zones == [1, 2, 0, 3, 4, 0, 5, 6, 0]
  expect of(rest, :across).zones == [1, 0, 3, 5, 0, 2, 0, 4, 6, 0]
}
