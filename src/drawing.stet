// Draws a field with its rows and columns numbered, and a link between each stressed pair.
import ./field { Field, Plot }

pub const legend = "# stressed   . healthy   ? unobserved   - pair along a row   | pair across rows"

// What belongs at a place in the picture. Plots stand at even places, and links between them.
spec fn drawn_at(field: Field, down: Int, over: Int) -> u8 {
  row = down / 2
  column = over / 2
  is_stressed = field.is_stressed(row, column)
  match (down % 2, over % 2) {
    (0, 0) => if is_stressed { '#' } else if field.is_healthy(row, column) { '.' } else { '?' }
    (0, _) => if is_stressed and field.is_stressed(row, column + 1) { '-' } else { ' ' }
    (_, 0) => if is_stressed and field.is_stressed(row + 1, column) { '|' } else { ' ' }
    else => ' '
  }
}

spec fn is_picture_line(line: [u8], field: Field, down: Int) -> Bool {
  line.size == 2 * field.width - 1
    and every over, mark in line { mark == drawn_at(field, down, over) }
}

// Below the column numbers, the lines have a margin of one width and then the field's picture.
pub spec fn is_drawing_of(lines: [Text], field: Field) -> Bool {
  margin = signed_decimal(field.rows.size).size + 2
  lines.size == 2 * field.rows.size and every at in 1..lines.size {
    lines[at].size >= margin and is_picture_line(lines[at].bytes[margin..], field, at - 1)
  }
}

fn link(first: Plot, second: Plot, mark: Char) -> Char {
  if first == :stressed and second == :stressed { mark } else { ' ' }
}

fn row_with_links(field: Field, row: Size) -> Text {
  require row < field.rows.size
  claim is_picture_line(result, field, 2 * row)

  plots = field.rows[row]
  var line = ""
  for at, plot in plots {
    invariant line.size == max(2 * at - 1, 0)

    if at > 0 { line.push_char(link(plots[at - 1], plot, '-')) }
    line.push_char(plot.mark)
  }

  line
}

fn links_above(field: Field, row: Size) -> Text {
  require 0 < row < field.rows.size
  claim is_picture_line(result, field, 2 * row - 1)

  var line = ""
  for at, plot in field.rows[row] {
    invariant line.size == max(2 * at - 1, 0)

    if at > 0 { line.push(' ') }
    line.push_char(link(field.rows[row - 1][at], plot, '|'))
  }

  line
}

// Returns the lines of the marked map, which are all of one length.
pub fn marked_map(field: Field) -> List<Text> {
  claim if field.rows.size > 0 { is_drawing_of(result, field) }

  number_width = "{field.rows.size}".size
  margin = " ".repeat(number_width)
  column_numbers = List.filled_by(field.width, at => "{at + 1}").join(" ")
  var lines: List<Text> = ["{margin}  {column_numbers}"]
  for row in 0..field.rows.size {
    invariant lines.size == max(2 * row, 1)

    if row > 0 { lines.push("{margin}  {links_above(field, row)}") }
    number = "{row + 1}".pad_start(number_width)
    proof smaller_is_no_longer(row + 1, field.rows.size)
    prove number.size == number_width
    lines.push("{number}  {row_with_links(field, row)}")
  }

  lines
}

proof fn smaller_is_no_longer(smaller: Int, larger: Int) {
  require 0 <= smaller <= larger
  claim signed_decimal(smaller).size <= signed_decimal(larger).size

  if smaller >= 10 { smaller_is_no_longer(smaller / 10, larger / 10) }
}
