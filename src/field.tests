test "each mark is read as its kind of plot" {
  expect parse(".#?\n##.\n").rows
    == [[:healthy, :stressed, :unobserved], [:stressed, :stressed, :healthy]]
}

test "even spacing, line endings and blank lines around the map don't matter" {
  map = each(
    ". #\n? . ",
    ".\t#\n?\t. ",
    "\u{feff} .#\n ?.",
    ".#\r\n?.\r\n",
    "\u{feff}.#\n?.",
    "\n \n.#\n?.\n\n",
  )
  expect parse(map) == parse(".#\n?.\n")
}

test "a field is up to eight plots wide" {
  expect parse("#").width == 1
  expect parse("........").width == 8
  expect parse(".........") fails :too_wide(1, 9)
}

test "a malformed map is refused" {
  expect parse("") fails :no_plots
  expect parse(" \n\n") fails :no_plots
  expect parse("\t\t\n \t\n") fails :no_plots
  expect parse("\t\nx") fails :unknown_mark(2, 'x')
  expect parse("..\n.x") fails :unknown_mark(2, 'x')
  expect parse("..\r..") fails :unknown_mark(1, '\r')
  expect parse("#\t.\n\t#\t.") fails :empty_cell(2)
  expect parse("#\t.\t.\n#\t \t.") fails :empty_cell(2)
  expect parse("#\t.\n \t#\t.") fails :empty_cell(2)
  expect parse("#\n# #") fails :uneven(2, 2, 1)
  expect parse("\n..\n...") fails :uneven(3, 3, 2)
  expect parse("..\n.") fails :uneven(2, 1, 2)
  expect parse("##\n\n\n##") fails :blank_line(2)
}

test "an empty row above the map is named ahead of the faults in its rows' cells and spacing" {
  rows = each("#", "\t#\t.", ".........", "..\n.", "#\n\n#", "#  #", "#\nx")
  expect parse(" \n \t\n\n\t\n{rows}") fails :empty_row(2)
}

test "of two faults in a map, the one that's met first in reading its rows is named" {
  // In one row, and the blank lines above it:
  expect parse("\t\n\tx") fails :unknown_mark(2, 'x')
  expect parse("#\n\n\tx") fails :unknown_mark(3, 'x')
  expect parse("#\n\n\t#") fails :empty_cell(3)
  expect parse("\t.........") fails :empty_cell(1)
  expect parse("#\n\t\n\n.........") fails :blank_line(2)
  expect parse("#\n\n..") fails :blank_line(2)
  expect parse("#\n.........") fails :too_wide(2, 9)

  // In different rows, where spacing comes last:
  expect parse("#\n..\nx") fails :uneven(2, 2, 1)
  expect parse("#\n\n#\nx") fails :blank_line(2)
  expect parse("#  #\n...") fails :uneven(2, 3, 2)
  expect parse("#  #\n\n..") fails :blank_line(2)
}

test "any field reads back from its map, however it's divided and indented" (
  width: Width,
  plots: List<[Plot; 8]>,
  indent: u8,
) {
  if plots.is_empty() { return }
  rows = plots.map(row => copy row[..width])
  for divider in ["", " ", "\t", "  \t "] {
    for margin in ["", " ".repeat(indent)] {
      map = rows.map(row => margin + row.map(plot => "{plot.mark}").join(divider)).join("\n")
      expect parse(map) == Field { width, rows }
    }
  }
}

// A second reading of the rule for spacing, in the owner's terms. Returns the number of the first
// line that breaks it.
fn first_uneven_line(map: Str) -> Int? {
  var first_indent: Int? = none, first_way: Text? = none
  for index, line in map.replace("\r\n", "\n").split('\n').list() {
    blanks = line.split_in(ascii_set(".#?"))
    if blanks.size == 1 { continue }
    if first_indent is none { first_indent = blanks[0].size }
    if first_indent != blanks[0].size { return index + 1 }
    for between in blanks[1..blanks.size - 1] {
      way: Text = if between.has('\t') { between.replace(" ", "") } else { between }
      if first_way is none { first_way = way }
      if way is not "" | " " | "\t" or first_way != way { return index + 1 }
    }
  }

  none
}

// A second reading of the format, by text alone. Returns the rows' marks, or none for a bad map.
fn marks_by_row(map: Str) -> List<Text>? {
  if first_uneven_line(map) is not none { return none }
  packed = map.replace("\r\n", "\n").replace(" ", "")
  rows = packed.trim_chars("\n").split('\n').map(row => "{row}")
  is_valid = rows.all(row => row.size == rows[0].size and row.bytes.all(mark => ".#?".has(mark)))
  if is_valid and 1 <= rows[0].size <= 8 { rows } else { none }
}

fn parsed_marks(map: Str) -> List<Text>? {
  surveyed = parse(map) catch _ { return none }
  surveyed.rows.map(row => row.map(plot => "{plot.mark}").join(""))
}

test "every short text is read or refused as a second reading has it" {
  pieces = ["#", "?", "....", " ", "\n", "\r", "x"]
  for size in 0..=6 {
    for choice in 0..pieces.size.pow(size) {
      map = List.filled_by(size, at => pieces[choice / pieces.size.pow(at) % pieces.size]).join("")
      expect (map, parsed_marks(map)) == (map, marks_by_row(map))
    }
  }
}

// A second reading of the rule for empty rows. Returns the number of the first line that breaks it.
fn first_empty_row(map: Str) -> Int? {
  before_plots = map[..try map.find('#')]
  above_rows = before_plots[..try before_plots.find_last('\n')]
  above_rows[..try above_rows.find('\t')].count("\n") + 1
}

test "every short text is refused for an empty row just where a second reading finds one" {
  pieces = ["#", " ", "\t", "\n", "\r\n"]
  for size in 0..=7 {
    for choice in 0..pieces.size.pow(size) {
      map = List.filled_by(size, at => pieces[choice / pieces.size.pow(at) % pieces.size]).join("")
      named: Int? = {
        _ = parse(map)
        none
      } catch e {
        if e is :empty_row(line) { line } else { none }
      }

      expect (map, named) == (map, first_empty_row(map))
    }
  }
}

// Every way to write a row of this many plots, from a few indents, gaps and endings.
fn spellings(width: Int) -> List<Text> {
  var rows: List<Text> = ["#", " #", "  #"]
  for _ in 1..width {
    rows = rows.flat_map(row => ["", " ", "  ", "\t", " \t  "].map(gap => "{row}{gap}."))
  }

  rows.flat_map(row => ["", "  \t\t"].map(ending => "{row}{ending}"))
}

test "a map is refused at the first line that a second reading finds unevenly spaced" {
  rows = spellings(each(1..=3))
  for first in rows {
    for other in rows {
      map = "  \n{first}\n{first}\n{other}\r\n{first}\n{other}\n   \n"
      named: Int? = {
        _ = parse(map)
        none
      } catch :uneven_spacing(line) {
        line
      }

      expect (map, named) == (map, first_uneven_line(map))
    }
  }
}

// Writes a spreadsheet as its program exports it, with a tab between cells.
fn exported(sheet: [List<Plot?>], padding: Str) -> Text {
  lines = sheet.map(row => {
    row.map(cell => if cell is some(plot) { "{padding}{plot.mark}" } else { padding }).join("\t")
  })

  lines.join("\n")
}

// Returns the row, column and kind of each plot.
fn places(sheet: [List<Plot?>]) -> List<(Int, Int, Plot)> {
  var found = List<(Int, Int, Plot)>()
  for row, cells in sheet {
    for column, cell in cells {
      if cell is some(plot) { found.push((row, column, plot)) }
    }
  }

  found
}

// The plots fill a rectangle that starts in the first cell, so there's no reason to refuse them.
fn is_block(plots: [(Int, Int, Plot)]) -> Bool {
  (last_row, last_column, _) = plots.last() else return false
  plots.size == (last_row + 1) * (last_column + 1) and plots.all(plot => plot.1 <= last_column)
}

// A sheet of four rows and three columns, with a plot for each bit that's set.
fn sheet_of(choice: Int) -> List<List<Plot?>> {
  List.filled_by(4, row => List.filled_by(3, column => {
    is_filled = ((choice >> (3 * row + column)) & 1) == 1
    if is_filled { some(Plot.all[(row + column) % 3]) } else { none }
  }))
}

fn places_in(surveyed: Field) -> List<(Int, Int, Plot)> {
  places(surveyed.rows.map(row => row.map(plot => some(plot))))
}

test "a spreadsheet's plots keep their rows and columns, whichever cells are empty" {
  for choice in 0..1 << 12 {
    sheet = sheet_of(choice)
    written = places(sheet)
    for padding in ["", " "] {
      map = exported(sheet, padding)
      surveyed = parse(map) catch _ {
        expect (map, is_block(written)) == (map, false)
        continue
      }

      expect (map, places_in(surveyed)) == (map, written)
    }
  }
}

// Writes a sheet as it's typed by hand, with a space in place of each missing plot.
fn typed(sheet: [List<Plot?>], divider: Str) -> Text {
  lines = sheet.map(row => {
    row.map(cell => if cell is some(plot) { "{plot.mark}" } else { " " }).join(divider)
  })

  lines.join("\n")
}

test "a typed map's plots keep their neighbors, whichever plots are left blank" {
  divider = each(" ", "")
  for choice in 1..1 << 12 {
    sheet = sheet_of(choice)
    map = typed(sheet, divider)

    // Blank rows at the top have no tab, so like blank columns at the left, they're only a margin.
    plots = places(sheet)
    top = plots[0].0
    left = plots.map(plot => plot.1).min() else panic("the sheet has a plot")
    written = plots.map(((row, column, plot)) => (row - top, column - left, plot))
    surveyed = parse(map) catch _ {
      expect (map, is_block(written)) == (map, false)
      continue
    }

    // The one blank that can't be noticed: every row is like `# #`, which is two neighbors.
    looks_spaced = divider == "" and surveyed.width == 2 and written.all(plot => plot.1 != 1)
    expected = written.map(((row, column, plot)) => {
      (row, if looks_spaced { column / 2 } else { column }, plot)
    })

    expect (map, places_in(surveyed)) == (map, expected)
  }
}

// Returns the character that a reader can make out from the message's plain ASCII alone.
fn named_in(message: Str) -> Char? {
  if message.cut_text("(U+").1 is some(rest) {
    return Char.of(try u32.of(try rest.cut(')').0.parse_digits(16)))
  }

  quoted = try (try message.cut('\'').1).get(0)
  if quoted is '!'..='~' { Char(quoted) } else { none }
}

test "a refusal says which character is at fault, even one that can't be seen" (drawn: Char) {
  for mark in [drawn, '\r', '\'', '\u{7f}', '\u{a0}', '\u{200b}', '\u{feff}', '\u{10ffff}'] {
    if mark is '.' | '#' | '?' | ' ' | '\t' | '\n' { continue }
    message = {
      _ = parse("#{mark}#")
      "accepted"
    } catch e {
      e.message(:survey)
    }

    expect named_in(message) == mark
  }
}

test "a zone map has capital letters and ?, and none of a survey's other marks" {
  expect parse_grid("\n \nA ?\nM Z\n", :zones)
    == Grid { start: 2, width: 2, rows: [['A', '?'], ['M', 'Z']] }
  for mark in ['.', '#', 'a', 'z', '@', '[', '1', '\u{c4}', '\u{391}'] {
    expect parse_grid("AA\nA{mark}", :zones) fails :unknown_mark(2, _)
  }

  expect parse(".A") fails :unknown_mark(1, 'A')
}

// Returns the shape of the map, or its fault.
fn outcome(map: Str, kind: MapKind) -> Text {
  grid = parse_grid(map, kind) catch e { return e.message(:survey) }
  "{grid.rows.size} rows of {grid.width}, below {grid.start} lines"
}

test "every short zone map is read or refused just as a survey's map of that shape is" {
  pieces = ["#", "?", "####", " ", "\t", "\n", "\r"]
  for size in 0..=6 {
    for choice in 0..pieces.size.pow(size) {
      map = List.filled_by(size, at => pieces[choice / pieces.size.pow(at) % pieces.size]).join("")
      expect (map, outcome(map.replace("#", "K"), :zones)) == (map, outcome(map, :survey))
    }
  }
}
