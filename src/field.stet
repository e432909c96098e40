// A surveyed field, and the map that the analyst writes it as.

const max_width = 8

pub table Plot | mark: Char {
  healthy      | '.'
  stressed     | '#'
  unobserved   | '?'
}

pub type Width = Int where 1 <= it <= max_width

pub data Field { width: Width, rows: List<List<Plot>> }
  where every row in rows { row.size == width }

// Returns how many of the field's plots are of this kind.
pub fn Field.count(self, kind: Plot) -> Int { @rows.sum(row => row.count(plot => plot == kind)) }

pub spec fn Field.is_stressed(self, row: Int, column: Int) -> Bool {
  0 <= row < @rows.size and 0 <= column < @width and @rows[row][column] == :stressed
}

pub type MapError =
  | no_plots
  | unknown_mark(line: Int, mark: Char)
  | too_wide(line: Int, plots: Int)
  | uneven(line: Int, plots: Int, width: Int)
  | blank_line(line: Int)

pub fn MapError.message(self) -> Text {
  match self {
    :no_plots => "the map has no plots"
    :unknown_mark(line, mark) =>
      "line {line}: '{mark}' isn't a plot: write . for healthy, # for stressed or ? for unobserved"
    :too_wide(line, plots) => "line {line}: the row has {plots} plots, and the limit is {max_width}"
    :uneven(line, plots, width) =>
      "line {line}: the row has {plots.with_noun("plot", "plots")}, but the first has {width}"
    :blank_line(line) =>
      "line {line}: a blank line between rows: remove it, or write a row of ? for a gap"
  }
}

fn parse_row(text: Str, line: Int) -> List<Plot> {
  var row = List<Plot>()
  for mark in text.chars {
    if mark is ' ' | '\t' { continue }
    plot =
      Plot.all.first_where(kind => kind.mark == mark) else fail MapError.unknown_mark(line, mark)
    row.push(plot)
  }

  row
}

// Reads a map that has a line for each row, and a mark for each plot.
pub fn parse(map: Str) -> Field {
  var rows = List<List<Plot>>(), blank_line: Int? = none
  for index, text in map.lines() {
    line = index + 1
    row = parse_row(text, line)
    if row.is_empty() {
      if not rows.is_empty() and blank_line is none { blank_line = line }
      continue
    }

    // A blank line may stand for a track, so skipping it could link plots that aren't neighbors.
    if blank_line is some(blank) { fail MapError.blank_line(blank) }
    if row.size > max_width { fail MapError.too_wide(line, row.size) }
    if rows.first() is some(first) and row.size != first.size {
      fail MapError.uneven(line, row.size, first.size)
    }

    rows.push(row)
  }

  first = rows.first() else fail MapError.no_plots
  Field { width: first.size, rows }
}
