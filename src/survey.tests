import ./field { Width }
import ./helpers { written_rows }

test "each mark is read as its kind of plot" {
  expect parse(".#?\n##.\n").rows
    == [[:healthy, :stressed, :unobserved], [:stressed, :stressed, :healthy]]
}

test "even spacing, line endings and blank lines around the map don't matter" {
  map = each(
    ". #\n? . ",
    ".\t#\n?\t. ",
    "\u{feff} .#\n ?.",
    ".#\r\n?.\r\n",
    "\u{feff}.#\n?.",
    "\n \n.#\n?.\n\n",
  )
  expect parse(map) == parse(".#\n?.\n")
}

test "a field is up to eight plots wide" {
  expect parse("#").width == 1
  expect parse("........").width == 8
  expect parse(".........") fails :too_wide(1, 9)
}

test "any field reads back from its map, however it's divided and indented" (
  width: Width,
  plots: List<[Plot; 8]>,
  indent: u8,
) {
  if plots.is_empty() { return }
  surveyed = Field { width, rows: plots.map(row => copy row[..width]) }
  for divider in ["", " ", "\t", "  \t "] {
    for margin in ["", " ".repeat(indent)] {
      map = written_rows(surveyed, divider).map(row => margin + row).join("\n")
      expect parse(map) == surveyed
    }
  }
}

// Writes a spreadsheet as its program exports it, with a tab between cells.
fn exported(sheet: [List<Plot?>], padding: Str) -> Text {
  lines = sheet.map(row => {
    row.map(cell => if cell is some(plot) { "{padding}{plot.mark}" } else { padding }).join("\t")
  })

  lines.join("\n")
}

// Returns the row, column and kind of each plot.
fn places(sheet: [List<Plot?>]) -> List<(Int, Int, Plot)> {
  var found = List<(Int, Int, Plot)>()
  for row, cells in sheet {
    for column, cell in cells {
      if cell is some(plot) { found.push((row, column, plot)) }
    }
  }

  found
}

// The plots fill a rectangle that starts in the first cell, so there's no reason to refuse them.
fn is_block(plots: [(Int, Int, Plot)]) -> Bool {
  (last_row, last_column, _) = plots.last() else return false
  plots.size == (last_row + 1) * (last_column + 1) and plots.all(plot => plot.1 <= last_column)
}

// A sheet of four rows and three columns, with a plot for each bit that's set.
fn sheet_of(choice: Int) -> List<List<Plot?>> {
  List.filled_by(4, row => List.filled_by(3, column => {
    is_filled = ((choice >> (3 * row + column)) & 1) == 1
    if is_filled { some(Plot.all[(row + column) % 3]) } else { none }
  }))
}

fn places_in(surveyed: Field) -> List<(Int, Int, Plot)> {
  places(surveyed.rows.map(row => row.map(plot => some(plot))))
}

test "a spreadsheet's plots keep their rows and columns, whichever cells are empty" {
  for choice in 0..1 << 12 {
    sheet = sheet_of(choice)
    written = places(sheet)
    for padding in ["", " "] {
      map = exported(sheet, padding)
      surveyed = parse(map) catch _ {
        expect (map, is_block(written)) == (map, false)
        continue
      }

      expect (map, places_in(surveyed)) == (map, written)
    }
  }
}

// Writes a sheet as it's typed by hand, with a space in place of each missing plot.
fn typed(sheet: [List<Plot?>], divider: Str) -> Text {
  lines = sheet.map(row => {
    row.map(cell => if cell is some(plot) { "{plot.mark}" } else { " " }).join(divider)
  })

  lines.join("\n")
}

test "a typed map's plots keep their neighbors, whichever plots are left blank" {
  divider = each(" ", "")
  for choice in 1..1 << 12 {
    sheet = sheet_of(choice)
    map = typed(sheet, divider)

    // Blank rows at the top have no tab, so like blank columns at the left, they're only a margin.
    plots = places(sheet)
    top = plots[0].0
    left = plots.map(plot => plot.1).min() else panic("the sheet has a plot")
    written = plots.map(((row, column, plot)) => (row - top, column - left, plot))
    surveyed = parse(map) catch _ {
      expect (map, is_block(written)) == (map, false)
      continue
    }

    // The one blank that can't be noticed: every row is like `# #`, which is two neighbors.
    looks_spaced = divider == "" and surveyed.width == 2 and written.all(plot => plot.1 != 1)
    expected = written.map(((row, column, plot)) => {
      (row, if looks_spaced { column / 2 } else { column }, plot)
    })

    expect (map, places_in(surveyed)) == (map, expected)
  }
}
