import ./field
import ./model

test "stressed neighbors are linked, but not through an unobserved plot" {
  expect marked_map(field.parse("##?#\n#?.#\n.#.?")) == [
    "   1 2 3 4",
    "1  #-# ? #",
    "   |     |",
    "2  # ? . #",
    "          ",
    "3  . # . ?",
  ]
}

test "the plots stay lined up when the row numbers get longer" {
  lines = marked_map(field.parse("#.\n".repeat(10)))
  expect lines[..2] == ["    1 2", " 1  # ."]
  expect lines[18..] == ["    |  ", "10  # ."]
}

test "the map has one link for each pair" (small: model.SmallField) {
  surveyed = small.field()
  stressed = model.positions(surveyed, plot => plot == :stressed)
  drawn = marked_map(surveyed).join("\n")
  expect drawn.count("-") == model.pairs_among(stressed, :along)
  expect drawn.count("|") == model.pairs_among(stressed, :across)
}
