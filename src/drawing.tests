import ./field
import ./helpers { without }
import ./model
import ./survey

test "stressed neighbors are linked, but not through an unobserved plot" {
  expect marked_map(survey.parse("##?#\n#?.#\n.#.?")) == [
    "   1 2 3 4",
    "1  #-# ? #",
    "   |     |",
    "2  # ? . #",
    "          ",
    "3  . # . ?",
  ]
}

test "the plots stay lined up when the row numbers get longer" {
  lines = marked_map(survey.parse("#.\n".repeat(10)))
  expect lines[..2] == ["    1 2", " 1  # ."]
  expect lines[18..] == ["    |  ", "10  # ."]
}

test "the map has one link for each pair" (small: model.SmallField) {
  surveyed = small.field()
  stressed = model.positions(surveyed, plot => plot == :stressed)
  drawn = marked_map(surveyed).join("\n")
  expect drawn.count("-") == model.pairs_among(stressed, :along)
  expect drawn.count("|") == model.pairs_among(stressed, :across)
}

test "each plot and link stands under its column's number, and nothing else is drawn" (
  width: field.Width,
  plots: List<[Plot; 8]>,
) {
  if plots.is_empty() { return }
  rows = plots.map(row => copy row[..width])
  surveyed = Field { width, rows }
  lines = marked_map(surveyed)
  columns =
    List.filled_by(width, at => lines[0].bytes.find(u8('1' + at)) else panic("it's numbered"))
  stressed = model.positions(surveyed, plot => plot == :stressed)

  var expected = List.filled(2 * rows.size, List.filled(lines[0].size, u8(' ')))
  for column, over in columns { expected[0][over] = u8('1' + column) }
  for (row, column) in model.positions(surveyed, _ => true) {
    (down, over) = (2 * row + 1, columns[column])
    number = "{row + 1}  "
    for at, byte in number.bytes { expected[down][columns[0] - number.size + at] = byte }
    expected[down][over] = ".#?"[Int(rows[row][column])]
    if not stressed.has((row, column)) { continue }
    if stressed.has((row, column + 1)) { expected[down][over + 1] = '-' }
    if stressed.has((row + 1, column)) { expected[down + 1][over] = '|' }
  }

  expect lines == expected.map(line => line.utf8_lossy())
}

test "the zone map is numbered and spaced like the marked map, with nothing between its rows" {
  zoned = zones.add(survey.parse("##?\n".repeat(10)), "AZ?\n".repeat(9) + "BBC")
  lines = zone_map(zoned)
  expect lines[..3] == ["    1 2 3", " 1  A Z ?", " 2  A Z ?"]
  expect lines[9..] == [" 9  A Z ?", "10  B B C"]
}

test "zones never change the marked map" (small: model.SmallField, drawn: model.SmallZones) {
  surveyed = small.field()
  expect marked_map(zones.add(surveyed, drawn.map_for(surveyed))) == marked_map(surveyed)
}

test "skipped rows aren't drawn, and nothing is linked across them" {
  rest = without(zones.add(survey.parse("##\n".repeat(11)), "AB\n".repeat(11)), "1,3-8,11")
  expect marked_map(rest) == ["    1 2", " 2  #-#", "       ", " 9  #-#", "    | |", "10  #-#"]
  expect zone_map(rest) == ["    1 2", " 2  A B", " 9  A B", "10  A B"]
}

test "the row numbers are padded to the widest that's shown" {
  whole = survey.parse("#\n".repeat(100))
  expect marked_map(without(whole, "1-8,10-100")) == ["   1", "9  #"]
  expect marked_map(without(whole, "2-99")) == ["     1", "  1  #", "      ", "100  #"]
}
