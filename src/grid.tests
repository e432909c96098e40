import ./helpers { short_texts, written_rows }
import ./survey

test "a malformed map is refused" {
  expect survey.parse("") fails :no_plots
  expect survey.parse(" \n\n") fails :no_plots
  expect survey.parse("\t\t\n \t\n") fails :no_plots
  expect survey.parse("\t\nx") fails :unknown_mark(2, 'x')
  expect survey.parse("..\n.x") fails :unknown_mark(2, 'x')
  expect survey.parse("..\r..") fails :unknown_mark(1, '\r')
  expect survey.parse("#\t.\n\t#\t.") fails :empty_cell(2)
  expect survey.parse("#\t.\t.\n#\t \t.") fails :empty_cell(2)
  expect survey.parse("#\t.\n \t#\t.") fails :empty_cell(2)
  expect survey.parse("#\n# #") fails :uneven(2, 2, 1)
  expect survey.parse("\n..\n...") fails :uneven(3, 3, 2)
  expect survey.parse("..\n.") fails :uneven(2, 1, 2)
  expect survey.parse("##\n\n\n##") fails :blank_line(2)
}

test "an empty row above the map is named ahead of the faults in its rows' cells and spacing" {
  rows = each("#", "\t#\t.", ".........", "..\n.", "#\n\n#", "#  #", "#\nx")
  expect survey.parse(" \n \t\n\n\t\n{rows}") fails :empty_row(2)
}

test "of two faults in a map, the one that's met first in reading its rows is named" {
  // In one row, and the blank lines above it:
  expect survey.parse("\t\n\tx") fails :unknown_mark(2, 'x')
  expect survey.parse("#\n\n\tx") fails :unknown_mark(3, 'x')
  expect survey.parse("#\n\n\t#") fails :empty_cell(3)
  expect survey.parse("\t.........") fails :empty_cell(1)
  expect survey.parse("#\n\t\n\n.........") fails :blank_line(2)
  expect survey.parse("#\n\n..") fails :blank_line(2)
  expect survey.parse("#\n.........") fails :too_wide(2, 9)

  // In different rows, where spacing comes last:
  expect survey.parse("#\n..\nx") fails :uneven(2, 2, 1)
  expect survey.parse("#\n\n#\nx") fails :blank_line(2)
  expect survey.parse("#  #\n...") fails :uneven(2, 3, 2)
  expect survey.parse("#  #\n\n..") fails :blank_line(2)
}

// A second reading of the rule for spacing. Returns the number of the first line that breaks it.
fn first_uneven_line(map: Str) -> Int? {
  var first_indent: Int? = none, first_way: Text? = none
  for index, line in map.replace("\r\n", "\n").split('\n').list() {
    blanks = line.split_in(ascii_set(".#?"))
    if blanks.size == 1 { continue }
    if first_indent is none { first_indent = blanks[0].size }
    if first_indent != blanks[0].size { return index + 1 }
    for between in blanks[1..blanks.size - 1] {
      way: Text = if between.has('\t') { between.replace(" ", "") } else { between }
      if first_way is none { first_way = way }
      if way is not "" | " " | "\t" or first_way != way { return index + 1 }
    }
  }

  none
}

// A second reading of the format, by text alone. Returns the rows' marks, or none for a bad map.
fn marks_by_row(map: Str) -> List<Text>? {
  if first_uneven_line(map) is not none { return none }
  packed = map.replace("\r\n", "\n").replace(" ", "")
  rows = packed.trim_chars("\n").split('\n').map(row => "{row}")
  is_valid = rows.all(row => row.size == rows[0].size and row.bytes.all(mark => ".#?".has(mark)))
  if is_valid and 1 <= rows[0].size <= 8 { rows } else { none }
}

fn parsed_marks(map: Str) -> List<Text>? {
  surveyed = survey.parse(map) catch _ { return none }
  written_rows(surveyed)
}

test "every short text is read or refused as a second reading has it" {
  for map in short_texts(["#", "?", "....", " ", "\n", "\r", "x"], most: 6) {
    expect (map, parsed_marks(map)) == (map, marks_by_row(map))
  }
}

// A second reading of the rule for empty rows. Returns the number of the first line that breaks it.
fn first_empty_row(map: Str) -> Int? {
  before_plots = map[..try map.find('#')]
  above_rows = before_plots[..try before_plots.find_last('\n')]
  above_rows[..try above_rows.find('\t')].count("\n") + 1
}

test "every short text is refused for an empty row just where a second reading finds one" {
  for map in short_texts(["#", " ", "\t", "\n", "\r\n"], most: 7) {
    named: Int? = {
      _ = survey.parse(map)
      none
    } catch e {
      if e is :empty_row(line) { line } else { none }
    }

    expect (map, named) == (map, first_empty_row(map))
  }
}

// Every way to write a row of this many plots, from a few indents, dividers and endings.
fn spellings(width: Int) -> List<Text> {
  var rows: List<Text> = ["#", " #", "  #"]
  for _ in 1..width {
    rows = rows.flat_map(row => ["", " ", "  ", "\t", " \t  "].map(blank => "{row}{blank}."))
  }

  rows.flat_map(row => ["", "  \t\t"].map(ending => "{row}{ending}"))
}

test "a map is refused at the first line that a second reading finds unevenly spaced" {
  rows = spellings(each(1..=3))
  for first in rows {
    for other in rows {
      map = "  \n{first}\n{first}\n{other}\r\n{first}\n{other}\n   \n"
      named: Int? = {
        _ = survey.parse(map)
        none
      } catch :uneven_spacing(line) {
        line
      }

      expect (map, named) == (map, first_uneven_line(map))
    }
  }
}

// Returns the character that a reader can make out from the message's plain ASCII alone.
fn named_in(message: Str) -> Char? {
  if message.cut_text("(U+").1 is some(rest) {
    return Char.of(try u32.of(try rest.cut(')').0.parse_digits(16)))
  }

  quoted = try (try message.cut('\'').1).get(0)
  if quoted is '!'..='~' { Char(quoted) } else { none }
}

test "a refusal says which character is at fault, even one that can't be seen" (drawn: Char) {
  for mark in [drawn, '\r', '\'', '\u{7f}', '\u{a0}', '\u{200b}', '\u{feff}', '\u{10ffff}'] {
    if mark is '.' | '#' | '?' | ' ' | '\t' | '\n' { continue }
    message = {
      _ = survey.parse("#{mark}#")
      "accepted"
    } catch e {
      e.message(:survey)
    }

    expect named_in(message) == mark
  }
}

test "a zone map has capital letters and ?, and none of a survey's other marks" {
  expect parse("\n \nA ?\nM Z\n", :zones)
    == Grid { start: 2, width: 2, rows: [['A', '?'], ['M', 'Z']] }
  for mark in ['.', '#', 'a', 'z', '@', '[', '1', '\u{c4}', '\u{391}'] {
    expect parse("AA\nA{mark}", :zones) fails :unknown_mark(2, _)
  }

  expect survey.parse(".A") fails :unknown_mark(1, 'A')
}

// Returns the shape of the map, or its fault.
fn outcome(map: Str, kind: MapKind) -> Text {
  grid = parse(map, kind) catch e { return e.message(:survey) }
  "{grid.rows.size} rows of {grid.width}, below {grid.start} lines"
}

test "every short zone map is read or refused just as a survey's map of that shape is" {
  for map in short_texts(["#", "?", "####", " ", "\t", "\n", "\r"], most: 6) {
    expect (map, outcome(map.replace("#", "K"), :zones)) == (map, outcome(map, :survey))
  }
}
