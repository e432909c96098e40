// What a map says, and when it's well formed. These definitions never run. They spell out the marks
// and the widest row for themselves, so that a slip in the reader's table or limit is caught.
import ./field { Plot }
import ./grid { MapError, MapKind }
import ./spacing { Divider }
import ./zones { ZoneError }

pub spec fn is_allowed(mark: Char, kind: MapKind) -> Bool {
  match kind {
    :survey => mark is '.' | '#' | '?' | ' ' | '\t'
    :zones => mark is 'A'..='Z' | '?' | ' ' | '\t'
  }
}

pub spec fn plot_of_mark(mark: Char) -> Plot {
  match mark {
    '.' => :healthy
    '#' => :stressed
    else => :unobserved
  }
}

pub spec fn marks_of(written: [Char]) -> [Char] { written.filter(mark => mark is not ' ' | '\t') }

pub spec fn marks_on(line: Str) -> [Char] { marks_of(line.chars.remaining()) }

pub spec fn has_only_marks(line: Str, kind: MapKind) -> Bool {
  every mark in line.chars { is_allowed(mark, kind) }
}

pub spec fn is_row(line: Str) -> Bool { marks_on(line).size > 0 }

pub spec fn rows_on(lines: [Str]) -> [List<Char>] {
  lines.filter(line => is_row(line)).map(line => marks_on(line))
}

pub spec fn plots_on(lines: [Str]) -> [List<Plot>] {
  rows_on(lines).map(row => row.map(mark => plot_of_mark(mark)))
}

pub spec fn has_tab(line: Str) -> Bool { line.bytes.has('\t') }

// These lines may be passed over above a map, since none is a row, even an empty one.
pub spec fn is_margin(lines: [Str]) -> Bool {
  every line in lines { not is_row(line) and not has_tab(line) }
}

// The line has a tab, and is above the first row.
pub spec fn is_empty_row(lines: [Str], at: Int) -> Bool {
  0 <= at < lines.size and has_tab(lines[at]) and every above in 0..=at { not is_row(lines[above]) }
}

// How many of these lines are rows of a spreadsheet, where even an empty row has its tabs.
pub spec fn sheet_rows_in(lines: [Str]) -> Int {
  lines.count(line => is_row(line) or has_tab(line))
}

// The rows are of one width, and every line between two rows is a row.
pub spec fn is_one_block(lines: [Str]) -> Bool {
  every first in 0..lines.size, last in first..lines.size {
    if is_row(lines[first]) and is_row(lines[last]) {
      every at in first..=last { marks_on(lines[at]).size == marks_on(lines[first]).size }
    }
  }
}

// Only spaces lie between this place and the last tab before it, or the start of the line.
pub spec fn is_cell_blank_before(line: [u8], at: Int) -> Bool {
  at <= 0
    or at <= line.size
      and (line[at - 1] == '\t' or line[at - 1] == ' ' and is_cell_blank_before(line, at - 1))
}

pub spec fn ends_empty_cell(line: [u8], at: Int) -> Bool {
  line.get(at) is some('\t') and is_cell_blank_before(line, at)
}

// A cell is empty, and something is written further along the line.
pub spec fn has_empty_cell(line: [u8]) -> Bool {
  any mark in 0..line.size, tab in 0..mark {
    ends_empty_cell(line, tab) and line[mark] is not ' ' | '\t'
  }
}

pub spec fn is_written(line: [u8], at: Int) -> Bool {
  0 <= at < line.size and line[at] is not ' ' | '\t'
}

pub spec fn has_writing(line: [u8]) -> Bool {
  any at in 0..line.size { is_written(line, at) }
}

// The plot at `right` is the next one after the plot at `left`.
pub spec fn are_successive(line: [u8], left: Int, right: Int) -> Bool {
  left < right
    and is_written(line, left)
    and is_written(line, right)
    and every at in left + 1..right { not is_written(line, at) }
}

pub spec fn lies_between(divider: Divider, line: [u8], left: Int, right: Int) -> Bool {
  match divider {
    :nothing => right == left + 1
    :space => right == left + 2 and line.get(left + 1) is some(' ')
    :tab => 0 <= left < right <= line.size and line[left + 1..right].count_of('\t') == 1
  }
}

pub spec fn is_divided_by(line: [u8], divider: Divider) -> Bool {
  every right in 0..line.size, left in 0..right {
    if are_successive(line, left, right) { lies_between(divider, line, left, right) }
  }
}

pub spec fn indent_of(line: [u8]) -> Int { line.find_where(byte => byte != ' ') else line.size }

// One divider serves the whole map, and its rows all begin with the same number of spaces.
pub spec fn is_evenly_spaced(lines: [Str]) -> Bool {
  (any divider: Divider {
    every line in lines { is_divided_by(line, divider) }
  })
    and every line in lines, other in lines {
      if has_writing(line) and has_writing(other) { indent_of(line) == indent_of(other) }
    }
}

pub spec fn is_well_formed(lines: [Str], kind: MapKind) -> Bool {
  (any line in lines { is_row(line) })
    and (every line in lines { has_only_marks(line, kind) and marks_on(line).size <= 8 })
    and (every at in 0..lines.size { not is_empty_row(lines, at) })
    and (every line in lines { not has_empty_cell(line) })
    and is_one_block(lines)
    and is_evenly_spaced(lines)
}

pub spec fn has_stray(line: Str, mark: Char, kind: MapKind) -> Bool {
  line.chars.remaining().has(mark) and not is_allowed(mark, kind)
}

// The map really has this fault, on the line that the error names. Lines are numbered from 1.
pub spec fn is_true_of(error: MapError, lines: [Str], kind: MapKind) -> Bool {
  match error {
    :no_plots => not any text in lines { is_row(text) }
    :unknown_mark(line, mark) => lines.get(line - 1) is some(text) and has_stray(text, mark, kind)
    :empty_row(line) => is_empty_row(lines, line - 1)
      and (every above in 0..line - 1 { not has_tab(lines[above]) })
      and any below in line..lines.size { is_row(lines[below]) }
    :empty_cell(line) => lines.get(line - 1) is some(text) and has_empty_cell(text)
    :too_wide(line, plots) => lines.get(line - 1) is some(text) and marks_on(text).size == plots > 8
    :uneven(line, plots, width) => lines.get(line - 1) is some(text)
      and marks_on(text).size == plots > 0
      and rows_on(lines).first() is some(first)
      and first.size == width
      and plots != width
    :blank_line(line) => lines.get(line - 1) is some(text)
      and not is_row(text)
      and (any above in 0..line - 1 { is_row(lines[above]) })
      and any below in line..lines.size { is_row(lines[below]) }
    // The rows are of one width, so the first row shows how all the others should be divided.
    :uneven_spacing(line) => 1 <= line <= lines.size
      and is_one_block(lines)
      and is_evenly_spaced(lines[..line - 1])
      and not is_evenly_spaced(lines[..line])
      and not has_empty_cell(lines[line - 1])
  }
}

// The number of the first line that has a row, from this one down, or one past the last line.
pub spec fn next_row(lines: [Str], line: Int) -> Int {
  claim result >= line and (result > lines.size or line < 1 or is_row(lines[result - 1]))
  claim every at in 0..lines.size {
    if 1 <= line <= at + 1 < result { not is_row(lines[at]) }
  }

  decreases lines.size - line

  if lines.get(line - 1) is some(text) and not is_row(text) {
    next_row(lines, line + 1)
  } else {
    line
  }
}

// Faults are met row by row, and within a row in this order. One on a blank line is met at the row
// below it, and those of the whole map come last.
pub spec fn rank_of(error: MapError, lines: [Str]) -> (Int, Int) {
  match error {
    :unknown_mark(line, _) => (next_row(lines, line), 1)
    :empty_row(line) => (next_row(lines, line), 2)
    :empty_cell(line) => (next_row(lines, line), 3)
    :blank_line(line) => (next_row(lines, line), 4)
    :too_wide(line, _) => (next_row(lines, line), 5)
    :uneven(line, _, _) => (next_row(lines, line), 6)
    :no_plots | :uneven_spacing(_) => (lines.size + 1, 0)
  }
}

// The map has this fault, and none that's met before it.
pub spec fn is_first_fault(error: MapError, lines: [Str], kind: MapKind) -> Bool {
  is_true_of(error, lines, kind) and every other: MapError {
    if is_true_of(other, lines, kind) { rank_of(error, lines) <= rank_of(other, lines) }
  }
}

// ## The zone map

pub spec fn zone_of_mark(mark: Char) -> Int {
  if mark is 'A'..='Z' { Int(mark) - 64 } else { 0 }
}

pub spec fn zones_on(lines: [Str]) -> [List<Int>] {
  rows_on(lines).map(row => row.map(mark => zone_of_mark(mark)))
}

// The zone map has a mark for each plot and no more, and a letter for each observed one.
pub spec fn fits(lines: [Str], plots: [List<Plot>]) -> Bool {
  marks = rows_on(lines)
  is_well_formed(lines, :zones) and marks.size == plots.size and every row in 0..plots.size {
    marks[row].size == plots[row].size and every column in 0..plots[row].size {
      marks[row][column] != '?' or plots[row][column] == :unobserved
    }
  }
}

pub spec fn has_size<T: Exact>(rows: [List<T>], size: (Int, Int)) -> Bool {
  rows.size == size.0 and every row in rows { row.size == size.1 }
}

// The zone map really has this fault. Lines and columns are numbered from 1.
pub spec fn is_true_of_zones(error: ZoneError, lines: [Str], plots: [List<Plot>]) -> Bool {
  match error {
    :malformed(fault) => is_first_fault(fault, lines, :zones)
    :wrong_size(zoned, surveyed) =>
      has_size(rows_on(lines), zoned) and has_size(plots, surveyed) and zoned != surveyed
    :observed_without_zone(line, column) => lines.get(line - 1) is some(text)
      and marks_on(text).get(column - 1) is some('?')
      and plots.get(rows_on(lines[..line - 1]).size) is some(row)
      and row.get(column - 1) is some(:healthy | :stressed)
  }
}
