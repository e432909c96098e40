test "each mark is read as its kind of plot" {
  expect parse(".#?\n##.\n").rows
    == [[:healthy, :stressed, :unobserved], [:stressed, :stressed, :healthy]]
}

test "spacing, line endings and blank lines around the map don't matter" {
  map = each(". #\n?\t. ", ".#\r\n?.\r\n", "\u{feff}.#\n?.", "\n \n.#\n?.\n\n")
  expect parse(map) == parse(".#\n?.\n")
}

test "a field is up to eight plots wide" {
  expect parse("#").width == 1
  expect parse("........").width == 8
  expect parse(".........") fails :too_wide(1, 9)
}

test "a malformed map is refused" {
  expect parse("") fails :no_plots
  expect parse(" \n\n") fails :no_plots
  expect parse("..\n.x") fails :unknown_mark(2, 'x')
  expect parse("..\r..") fails :unknown_mark(1, '\r')
  expect parse("\n..\n...") fails :uneven(3, 3, 2)
  expect parse("..\n.") fails :uneven(2, 1, 2)
  expect parse("##\n\n\n##") fails :blank_line(2)
}

test "any field reads back from its map" (width: Width, plots: List<[Plot; 8]>) {
  if plots.is_empty() { return }
  rows = plots.map(row => copy row[..width])
  map = rows.map(row => row.map(plot => "{plot.mark}").join("")).join("\n")
  expect parse(map) == Field { width, rows }
}
