// Reads the rows of marks that a survey's map and a zone map are both written as.
import ./field { Plot, Width, max_width }
import ./map_format {
  ends_empty_cell, has_empty_cell, has_only_marks, has_stray, has_tab, is_allowed,
  is_cell_blank_before, is_empty_row, is_first_fault, is_margin, is_one_block, is_row, is_true_of,
  is_well_formed, marks_of, marks_on, rank_of, rows_on, sheet_rows_in,
}
import ./spacing

part proofs/grid

// The two kinds of map have the same rules for lines, cells and spacing, and differ in their marks.
pub table MapKind | advice: Str {
  survey          | "isn't a plot: write . for healthy, # for stressed or ? for unobserved"
  zones           | "isn't a zone: write a capital letter, A to Z, or ? for an unobserved plot"
}

fn MapKind.has_mark(self, mark: Char) -> Bool {
  match self {
    :survey => Plot.all.any(plot => plot.mark == mark)
    :zones => mark is 'A'..='Z' | '?'
  }
}

// A map's marks, and the number of blank lines above its first row.
pub data Grid { start: Size, width: Width, rows: List<List<Char>> }
  where every row in rows { row.size == width }

pub type MapError =
  | no_plots
  | unknown_mark(line: Int, mark: Char)
  | empty_row(line: Int)
  | empty_cell(line: Int)
  | too_wide(line: Int, plots: Int)
  | uneven(line: Int, plots: Int, width: Int)
  | blank_line(line: Int)
  | uneven_spacing(line: Int)

// Any character but plain ASCII gets its code too, since it may be invisible or look like another.
fn named(mark: Char) -> Text {
  if mark is '!'..='~' { "'{mark}'" } else { "'{mark}' (U+{Int(mark).hex(4).upper_ascii()})" }
}

pub fn MapError.message(self, kind: MapKind) -> Text {
  match self {
    :no_plots => "the map has no plots"
    :unknown_mark(line, mark) => "line {line}: {named(mark)} {kind.advice}"
    :empty_row(line) =>
      "line {line}: an empty row above the map: remove it, or write ? for each of its plots"
    :empty_cell(line) => "line {line}: an empty cell: remove the extra tab, or write ? for a gap"
    :too_wide(line, plots) => "line {line}: the row has {plots} plots, and the limit is {max_width}"
    :uneven(line, plots, width) =>
      "line {line}: the row has {plots.with_noun("plot", "plots")}, but the first has {width}"
    :blank_line(line) =>
      "line {line}: a blank line between rows: remove it, or write a row of ? for a gap"
    :uneven_spacing(line) => "line {line}: uneven spacing: indent all rows alike, divide all plots "
      + "alike (by nothing, one space or one tab), and write ? for a gap"
  }
}

fn parse_marks(text: Str, line: Int, kind: MapKind) -> List<Char> {
  claim succeeds == has_only_marks(text, kind)
  claim if succeeds { result == marks_on(text) }
  claim if fails error {
    error is :unknown_mark(named, mark) and named == line and has_stray(text, mark, kind)
  }

  var row = List<Char>()
  row.reserve(min(text.trim().size, max_width))
  for mark in text.chars {
    invariant row + marks_of(_rest.chars.remaining()) == marks_on(text)
    invariant has_only_marks(text, kind) == every later in _rest.chars { is_allowed(later, kind) }

    if mark is ' ' | '\t' { continue }
    if not kind.has_mark(mark) { fail MapError.unknown_mark(line, mark) }
    row.push(mark)
  }

  row
}

// Tabs divide a line into cells, as a spreadsheet writes it. An empty one may stand for a plot that
// wasn't observed, so closing it up could link plots that aren't neighbors.
fn skips_a_cell(text: [u8]) -> Bool {
  claim result == has_empty_cell(text)

  var is_cell_empty = true, has_skipped = false
  for at, byte in text {
    invariant is_cell_empty == is_cell_blank_before(text, at)
    invariant has_skipped == any tab in 0..at { ends_empty_cell(text, tab) }

    match byte {
      ' ' => {}
      '\t' => {
        if is_cell_empty { has_skipped = true }
        is_cell_empty = true
      }
      else => {
        if has_skipped { return true }
        is_cell_empty = false
      }
    }
  }

  false
}

fn has_marks(text: Str) -> Bool {
  claim result == is_row(text)

  text.chars.any(mark => mark is not ' ' | '\t')
}

// Returns a line's marks, unless it has a fault that can be seen without the other lines.
fn parse_line(text: Str, line: Int, kind: MapKind) -> List<Char> {
  claim succeeds == is_clean(text, kind)
  claim if succeeds { result == marks_on(text) }
  claim if fails error { is_row(text) and is_first_fault_in(error, text, line, kind) }

  proof blank_line_is_clean(text, kind)
  marks = parse_marks(text, line, kind)
  if skips_a_cell(text) { fail MapError.empty_cell(line) }
  marks
}

// A blank line with a tab is a spreadsheet's row, so skipping it would renumber those below.
fn check_above_rows(lines: [Str], start: Size, kind: MapKind) {
  proved require start < lines.size and is_row(lines[start])
  proved require every at in 0..start { not is_row(lines[at]) }
  claim succeeds == is_margin(lines[..start])
  claim if fails error { is_refusal_of(error, lines, kind) }

  at = lines[..start].find_where(text => text.has('\t')) else return

  // If the first row has a stray character, the file may not be a map at all, so that comes first.
  _ = parse_marks(lines[start], start + 1, kind)
  fail MapError.empty_row(at + 1)
}

// Reads the rows from `start` to the next blank line, or the end of the map.
fn parse_rows(lines: [Str], start: Size, kind: MapKind) -> List<List<Char>> {
  proved require start < lines.size and is_row(lines[start]) and is_margin(lines[..start])
  claim if succeeds {
    are_rows_from(start, result, lines, kind)
      and result.size > 0
      and ends_block(start + result.size, lines)
  }

  claim if fails error { is_refusal_of(error, lines, kind) }

  var rows = List<List<Char>>()
  for at in start..lines.size {
    invariant start + rows.size == at and are_rows_from(start, rows, lines, kind)

    // This step spares the prover a long search.
    prove has_no_fault_above(at, lines, kind)
    line = at + 1
    row = parse_line(lines[at], line, kind)
    if row.is_empty() { break }
    if row.size > max_width { fail MapError.too_wide(line, row.size) }
    if rows.first() is some(first) and row.size != first.size {
      fail MapError.uneven(line, row.size, first.size)
    }

    rows.push(row)
  }

  rows
}

// A blank line may stand for a track, so skipping it could link plots that aren't neighbors.
fn check_below_rows(lines: [Str], end: Size, kind: MapKind) {
  proved require ends_block(end, lines) and has_no_fault_above(end, lines, kind)
  claim if succeeds {
    every at in end..lines.size { not is_row(lines[at]) and is_clean(lines[at], kind) }
  }

  claim if fails error { is_refusal_of(error, lines, kind) }

  for at in end..lines.size {
    if not parse_line(lines[at], at + 1, kind).is_empty() { fail MapError.blank_line(end + 1) }
  }
}

// The lines are a margin, then one for each of the grid's rows, and then blank ones.
pub spec fn Grid.is_placed_on(self, lines: [Str]) -> Bool {
  end = @start + @rows.size
  end <= lines.size
    and is_margin(lines[..@start])
    and (every at, row in @rows { row == marks_on(lines[@start + at]) })
    and every at in end..lines.size { not is_row(lines[at]) }
}

// Reads a map that has a line for each row, and a mark for each plot. If it has several faults, the
// first that's met in going down its rows is named. `map_format.rank_of` gives the exact order.
pub fn parse(map: Str, kind: MapKind) -> Grid {
  claim succeeds == is_well_formed(map.lines(), kind)
  claim if succeeds {
    result.rows == rows_on(map.lines()) and result.is_placed_on(map.lines())
  }

  claim if fails error { is_first_fault(error, map.lines(), kind) }

  lines = map.lines()
  start = lines.find_where(has_marks) else fail MapError.no_plots
  check_above_rows(lines, start, kind)
  prove every at in 0..start { is_clean(lines[at], kind) }
  rows = parse_rows(lines, start, kind)
  check_below_rows(lines, start + rows.size, kind)
  prove every at in 0..lines.size { is_clean(lines[at], kind) }
  if spacing.find_uneven(lines) is some(at) { fail MapError.uneven_spacing(at + 1) }
  grid = Grid { start, width: rows[0].size, rows }
  proof rows_down_to(lines.size, grid, lines)
  grid
}

// Each row has the number that it had in the spreadsheet, so that the right ones are skipped.
pub proof fn rows_keep_their_numbers(grid: Grid, lines: [Str]) {
  require grid.is_placed_on(lines)
  claim every at, line in lines {
    if is_row(line) {
      grid.rows.get(sheet_rows_in(lines[..at])) is some(row) and row == marks_on(line)
    }
  } by {
    rows_down_to(at, grid, lines)
  }
}
