// Reads the rows of marks that a survey's map and a zone map are both written as.
import ./field { Plot, Width, max_width }
import ./map_format {
  ends_empty_cell, has_empty_cell, has_only_marks, has_stray, has_tab, is_allowed,
  is_cell_blank_before, is_empty_row, is_one_block, is_row, is_true_of, is_well_formed, marks_of,
  marks_on, rows_on, sheet_rows_in,
}
import ./spacing

// The two kinds of map have the same rules for lines, cells and spacing, and differ in their marks.
pub table MapKind | advice: Str {
  survey          | "isn't a plot: write . for healthy, # for stressed or ? for unobserved"
  zones           | "isn't a zone: write a capital letter, A to Z, or ? for an unobserved plot"
}

fn MapKind.has_mark(self, mark: Char) -> Bool {
  match self {
    :survey => Plot.all.any(plot => plot.mark == mark)
    :zones => mark is 'A'..='Z' | '?'
  }
}

// A map's marks, and the number of blank lines above its first row.
pub data Grid { start: Size, width: Width, rows: List<List<Char>> }
  where every row in rows { row.size == width }

pub type MapError =
  | no_plots
  | unknown_mark(line: Int, mark: Char)
  | empty_row(line: Int)
  | empty_cell(line: Int)
  | too_wide(line: Int, plots: Int)
  | uneven(line: Int, plots: Int, width: Int)
  | blank_line(line: Int)
  | uneven_spacing(line: Int)

// Any character but plain ASCII gets its code too, since it may be invisible or look like another.
fn named(mark: Char) -> Text {
  if mark is '!'..='~' { "'{mark}'" } else { "'{mark}' (U+{Int(mark).hex(4).upper_ascii()})" }
}

pub fn MapError.message(self, kind: MapKind) -> Text {
  match self {
    :no_plots => "the map has no plots"
    :unknown_mark(line, mark) => "line {line}: {named(mark)} {kind.advice}"
    :empty_row(line) =>
      "line {line}: an empty row above the map: remove it, or write ? for each of its plots"
    :empty_cell(line) => "line {line}: an empty cell: remove the extra tab, or write ? for a gap"
    :too_wide(line, plots) => "line {line}: the row has {plots} plots, and the limit is {max_width}"
    :uneven(line, plots, width) =>
      "line {line}: the row has {plots.with_noun("plot", "plots")}, but the first has {width}"
    :blank_line(line) =>
      "line {line}: a blank line between rows: remove it, or write a row of ? for a gap"
    :uneven_spacing(line) => "line {line}: uneven spacing: indent all rows alike, divide all plots "
      + "alike (by nothing, one space or one tab), and write ? for a gap"
  }
}

fn parse_row(text: Str, line: Int, kind: MapKind) -> List<Char> {
  claim succeeds == has_only_marks(text, kind)
  claim if succeeds { result == marks_on(text) }
  claim if fails error {
    error is :unknown_mark(named, mark) and named == line and has_stray(text, mark, kind)
  }

  var row = List<Char>()
  for mark in text.chars {
    invariant row + marks_of(_rest.chars.remaining()) == marks_on(text)
    invariant has_only_marks(text, kind) == every later in _rest.chars { is_allowed(later, kind) }

    if mark is ' ' | '\t' { continue }
    if not kind.has_mark(mark) { fail MapError.unknown_mark(line, mark) }
    row.push(mark)
  }

  row
}

// Tabs divide a line into cells, as a spreadsheet writes it. An empty one may stand for a plot that
// wasn't observed, so closing it up could link plots that aren't neighbors.
fn skips_a_cell(text: [u8]) -> Bool {
  claim result == has_empty_cell(text)

  var is_cell_empty = true, has_skipped = false
  for at, byte in text {
    invariant is_cell_empty == is_cell_blank_before(text, at)
    invariant has_skipped == any tab in 0..at { ends_empty_cell(text, tab) }

    match byte {
      ' ' => {}
      '\t' => {
        if is_cell_empty { has_skipped = true }
        is_cell_empty = true
      }
      else => {
        if has_skipped { return true }
        is_cell_empty = false
      }
    }
  }

  false
}

// Reads a map that has a line for each row, and a mark for each plot.
pub fn parse(map: Str, kind: MapKind) -> Grid {
  claim succeeds == is_well_formed(map.lines(), kind)
  claim if succeeds { result.rows == rows_on(map.lines()) }
  claim if succeeds {
    result.start + result.rows.size <= map.lines().size and every at, row in result.rows {
      row == marks_on(map.lines()[result.start + at])
        and rows_on(map.lines()[..result.start + at]).size == at
    }
  }

  // Each row has the number that it had in the spreadsheet, so that the right ones are skipped.
  claim if succeeds {
    every at, line in map.lines() {
      if is_row(line) {
        result.rows.get(sheet_rows_in(map.lines()[..at])) is some(row) and row == marks_on(line)
      }
    }
  }

  claim if fails error { is_true_of(error, map.lines(), kind) }

  lines = map.lines()
  var rows = List<List<Char>>(), blank_line: Int? = none, start = 0
  for index, text in lines {
    invariant rows == rows_on(lines[..index])
    invariant if not rows.is_empty() {
      every at in start..=start + rows.size { sheet_rows_in(lines[..at]) == at - start }
    }

    invariant 0 <= start and start + rows.size <= index
    invariant (blank_line is none) == (start + rows.size == index)
    invariant if blank_line is some(blank) { blank == start + rows.size + 1 }
    invariant if rows.is_empty() { start == index }
    invariant if not rows.is_empty() {
      every at in 0..start { not has_tab(lines[at]) }
    }

    invariant every at in 0..index {
      marks_on(lines[at]).size == if start <= at < start + rows.size { rows[0].size } else { 0 }
    }

    line = index + 1
    row = parse_row(text, line, kind)

    // A blank line with a tab is a spreadsheet's row, so skipping it would renumber those below.
    is_first_row = rows.is_empty() and not row.is_empty()
    if is_first_row and lines[..index].find_where(above => above.has('\t')) is some(at) {
      prove is_empty_row(lines, at)
      fail MapError.empty_row(at + 1)
    }

    if skips_a_cell(text) { fail MapError.empty_cell(line) }
    if row.is_empty() {
      if not rows.is_empty() and blank_line is none { blank_line = line }
      if rows.is_empty() { start += 1 }
      continue
    }

    // A blank line may stand for a track, so skipping it could link plots that aren't neighbors.
    if blank_line is some(blank) {
      prove is_row(lines[start]) and not is_row(lines[blank - 1]) and not is_one_block(lines)
      fail MapError.blank_line(blank)
    }

    if row.size > max_width { fail MapError.too_wide(line, row.size) }
    if rows.first() is some(first) and row.size != first.size {
      fail MapError.uneven(line, row.size, first.size)
    }

    rows.push(row)
  }

  first = rows.first() else fail MapError.no_plots
  if spacing.find_uneven(lines) is some(index) { fail MapError.uneven_spacing(index + 1) }
  Grid { start, width: first.size, rows }
}
