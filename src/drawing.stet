// Draws a field with its rows and columns numbered: its plots, with a link between each stressed
// pair, or its zones.
import ./field { Field, Plot }
import ./zones

pub const legend = "# stressed   . healthy   ? unobserved   - pair along a row   | pair across rows"

// What belongs at a place in the picture. Plots stand at even places, and links between them.
spec fn drawn_at(field: Field, down: Int, over: Int) -> u8 {
  row = down / 2
  column = over / 2
  is_stressed = field.is_stressed(row, column)
  touches_next = field.row_number(row + 1) == field.row_number(row) + 1
  match (down % 2, over % 2) {
    (0, 0) => if is_stressed { '#' } else if field.is_healthy(row, column) { '.' } else { '?' }
    (0, _) => if is_stressed and field.is_stressed(row, column + 1) { '-' } else { ' ' }
    (_, 0) => if is_stressed and field.is_stressed(row + 1, column) and touches_next {
      '|'
    } else {
      ' '
    }
    else => ' '
  }
}

spec fn is_picture_line(line: [u8], field: Field, down: Int) -> Bool {
  line.size == 2 * field.width - 1
    and every over, mark in line { mark == drawn_at(field, down, over) }
}

// Each column's number, counted from 1, stands above its plots.
spec fn is_heading(line: [u8], field: Field) -> Bool {
  line.size == 2 * field.width - 1 and every over, mark in line {
    mark == if over % 2 == 0 { '1' + over / 2 } else { ' ' }
  }
}

// Each row's number on the whole map, counted from 1, stands to the left of its plots.
spec fn label_of(field: Field, at: Int) -> [u8] {
  if at % 2 == 1 { signed_decimal(field.row_number(at / 2)) } else { "" }
}

// The last row that's shown has the widest number.
spec fn label_width(field: Field) -> Int {
  signed_decimal(field.row_number(field.rows.size - 1)).size
}

spec fn is_drawn_line(line: [u8], field: Field, at: Int) -> Bool {
  width = label_width(field)
  start = width + 2
  line.size >= start
    and line[..start] == label_of(field, at).pad_start(width, ' ') + "  "
    and if at == 0 {
      is_heading(line[start..], field)
    } else {
      is_picture_line(line[start..], field, at - 1)
    }
}

// The lines have a margin of one width, and then the column numbers and the field's picture.
pub spec fn is_drawing_of(lines: [Text], field: Field) -> Bool {
  lines.size == 2 * field.rows.size and every at, line in lines { is_drawn_line(line, field, at) }
}

pub spec fn letter_of(zone: Int) -> u8 {
  if 1 <= zone <= 26 { u8(64 + zone) } else { '?' }
}

spec fn is_zone_line(line: [u8], field: Field, row: Int) -> Bool {
  line.size == 2 * field.width - 1 and every over, mark in line {
    mark == if over % 2 == 0 { letter_of(field.zone_of(row, over / 2)) } else { ' ' }
  }
}

// The zone map has the marked map's heading and margin, and no lines between its rows.
spec fn is_zone_map_line(line: [u8], field: Field, at: Int) -> Bool {
  if at == 0 { return is_drawn_line(line, field, 0) }
  width = label_width(field)
  start = width + 2
  line.size >= start
    and line[..start] == label_of(field, 2 * at - 1).pad_start(width, ' ') + "  "
    and is_zone_line(line[start..], field, at - 1)
}

pub spec fn is_zone_map_of(lines: [Text], field: Field) -> Bool {
  lines.size == field.rows.size + 1
    and every at, line in lines { is_zone_map_line(line, field, at) }
}

fn link(first: Plot, second: Plot, mark: Char) -> Char {
  if first == :stressed and second == :stressed { mark } else { ' ' }
}

fn row_with_links(field: Field, row: Size) -> Text {
  require row < field.rows.size
  claim is_picture_line(result, field, 2 * row)

  plots = field.rows[row]
  var line = ""
  for at, plot in plots {
    invariant line.size == max(2 * at - 1, 0)

    if at > 0 { line.push_char(link(plots[at - 1], plot, '-')) }
    line.push_char(plot.mark)
  }

  line
}

fn links_above(field: Field, row: Size) -> Text {
  require 0 < row < field.rows.size
  claim is_picture_line(result, field, 2 * row - 1)

  if field.follows_skipped_rows(row) { return " ".repeat(2 * field.width - 1) }
  var line = ""
  for at, plot in field.rows[row] {
    invariant line.size == max(2 * at - 1, 0)

    if at > 0 { line.push(' ') }
    line.push_char(link(field.rows[row - 1][at], plot, '|'))
  }

  line
}

fn column_numbers(field: Field) -> Text {
  claim is_heading(result, field)

  var line = ""
  for at in 0..field.width {
    invariant line.size == max(2 * at - 1, 0)

    if at > 0 { line.push(' ') }
    line.add("{at + 1}")
  }

  line
}

fn margin(field: Field, at: Size) -> Text {
  require at < 2 * field.rows.size
  spec width = label_width(field)
  claim result == label_of(field, at).pad_start(width, ' ') + "  " and result.size == width + 2

  last = field.row_number_at(field.rows.size - 1)
  number_width = "{last}".size
  if at % 2 == 0 { return " ".repeat(number_width + 2) }
  number = "{field.row_number_at(at / 2)}".pad_start(number_width)
  proof smaller_is_no_longer(field.row_number(at / 2), last)
  prove number.size == number_width
  "{number}  "
}

fn drawn_line(field: Field, at: Size) -> Text {
  require at < 2 * field.rows.size
  claim is_drawn_line(result, field, at)

  picture = if at == 0 {
    column_numbers(field)
  } else if at % 2 == 0 {
    links_above(field, at / 2)
  } else {
    row_with_links(field, at / 2)
  }

  margin(field, at) + picture
}

// Returns the lines of the marked map, which are all of one length.
pub fn marked_map(field: Field) -> List<Text> {
  claim is_drawing_of(result, field)

  List.filled_by(2 * field.rows.size, at => drawn_line(field, at))
}

pub proof fn zones_never_change_the_marked_map(field: Field, other: Field) {
  require other.width == field.width, other.rows == field.rows, other.skipped == field.skipped
  claim marked_map(other) == marked_map(field)
}

fn row_of_zones(field: Field, row: Size) -> Text {
  require row < field.rows.size
  claim is_zone_line(result, field, row)

  var line = ""
  for at in 0..field.width {
    invariant line.size == max(2 * at - 1, 0)

    if at > 0 { line.push(' ') }
    line.push_char(zones.mark_of(field.zone_at(row, at)))
  }

  line
}

fn zone_map_line(field: Field, at: Size) -> Text {
  require at <= field.rows.size
  claim is_zone_map_line(result, field, at)

  if at == 0 {
    drawn_line(field, 0)
  } else {
    margin(field, 2 * at - 1) + row_of_zones(field, at - 1)
  }
}

// Returns the lines of the zone map, which are all of one length.
pub fn zone_map(field: Field) -> List<Text> {
  claim is_zone_map_of(result, field)

  List.filled_by(field.rows.size + 1, at => zone_map_line(field, at))
}

proof fn smaller_is_no_longer(smaller: Int, larger: Int) {
  require 0 <= smaller <= larger
  claim signed_decimal(smaller).size <= signed_decimal(larger).size

  if smaller >= 10 { smaller_is_no_longer(smaller / 10, larger / 10) }
}
