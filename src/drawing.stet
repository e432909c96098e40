// Draws a field with its rows and columns numbered, and a link between each stressed pair.
import ./field { Field, Plot }

pub const legend = "# stressed   . healthy   ? unobserved   - pair along a row   | pair across rows"

fn link(first: Plot, second: Plot, mark: Char) -> Char {
  if first == :stressed and second == :stressed { mark } else { ' ' }
}

fn row_with_links(row: [Plot]) -> Text {
  var line = ""
  for at, plot in row {
    if at > 0 { line.push_char(link(row[at - 1], plot, '-')) }
    line.push_char(plot.mark)
  }

  line
}

fn links_between(above: [Plot], below: [Plot]) -> Text {
  require above.size == below.size

  List.filled_by(above.size, at => "{link(above[at], below[at], '|')}").join(" ")
}

// Returns the lines of the marked map, which are all of one length.
pub fn marked_map(field: Field) -> List<Text> {
  number_width = "{field.rows.size}".size
  margin = " ".repeat(number_width)
  column_numbers = List.filled_by(field.width, at => "{at + 1}").join(" ")
  var lines: List<Text> = ["{margin}  {column_numbers}"]
  for at, row in field.rows {
    if at > 0 {
      lines.push("{margin}  {links_between(field.rows[at - 1], row)}")
    }

    number = "{at + 1}".pad_start(number_width)
    lines.push("{number}  {row_with_links(row)}")
  }

  lines
}
