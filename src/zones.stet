// Reads the map of the zones that were known before the survey, and fits it to the field.
import ./field { Field, Zone, no_zone }
import ./grid { MapError }
import ./map_format { fits, is_true_of_zones, zone_of_mark, zones_on }
import ./splits

const max_splits = 20_000

// A size is a number of rows and a number of columns.
pub type ZoneError =
  | malformed(MapError)
  | wrong_size(zoned: (Int, Int), surveyed: (Int, Int))
  | observed_without_zone(line: Int, column: Int)

fn in_words(size: (Int, Int)) -> Text {
  "{size.0.with_noun("row", "rows")} by {size.1.with_noun("column", "columns")}"
}

pub fn ZoneError.message(self) -> Text {
  match self {
    :malformed(fault) => fault.message(:zones)
    :wrong_size(zoned, surveyed) =>
      "the zone map is {in_words(zoned)}, but the field is {in_words(surveyed)}"
    :observed_without_zone(line, column) =>
      "line {line}: the plot in column {column} was observed, so it needs a letter and not ?"
  }
}

fn zone_marked(mark: Char) -> Zone {
  claim result == zone_of_mark(mark)

  if mark is 'A'..='Z' { Int(mark) - 'A' + 1 } else { no_zone }
}

pub fn mark_of(zone: Zone) -> Char {
  claim zone_of_mark(result) == zone and result is 'A'..='Z' | '?'

  if zone == no_zone { '?' } else { Char(u8('A' + zone - 1)) }
}

// Returns the field with the zones that this map gives it.
pub fn add(take surveyed: Field, map: Str) -> Field {
  claim succeeds == fits(map.lines(), surveyed.rows)
  claim if succeeds {
    result.rows == surveyed.rows and result.zones is some(zoned) and zoned == zones_on(map.lines())
  }

  claim if succeeds { result.skipped == surveyed.skipped }
  claim if fails error { is_true_of_zones(error, map.lines(), surveyed.rows) }

  letters = grid.parse(map, :zones) catch e { fail ZoneError.malformed(e) }
  if letters.rows.size != surveyed.rows.size or letters.width != surveyed.width {
    fail ZoneError.wrong_size(
      (letters.rows.size, letters.width),
      (surveyed.rows.size, surveyed.width),
    )
  }

  for row, marks in letters.rows {
    for column, mark in marks {
      if mark == '?' and surveyed.rows[row][column] != :unobserved {
        proof grid.rows_down_to(letters.start + row, letters, map.lines())
        fail ZoneError.observed_without_zone(letters.start + row + 1, column + 1)
      }
    }
  }

  Field { ..surveyed, zones: letters.rows.map(marks => marks.map(mark => zone_marked(mark))) }
}

// The sweep's time and memory grow with the number of splits.
pub fn are_too_much(zoned: Field) -> Bool {
  claim result == (splits.count_for(zoned.by_zone(:stressed)) > 20_000)

  count = splits.count(zoned.count_by_zone(:stressed)) else return true
  count > max_splits
}

pub fn too_much_message() -> Text {
  "too much to count: adding one to each zone's number of stressed plots and multiplying "
    + "those gives over {max_splits.with_commas()}, so try merging zones"
}
