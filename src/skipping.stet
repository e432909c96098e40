// Drops the rows that a list names from a field and its zones.
import big { Nat }
import ./field { Field, Skipped }
import ./row_list { RowList }

pub type SkipError = no_such_row(row: Nat, height: Int) | no_row_left

pub fn SkipError.message(self) -> Text {
  match self {
    :no_such_row(row, height) =>
      "--skip-rows names row {row}, but the map has {height.with_noun("row", "rows")}"
    :no_row_left => "--skip-rows leaves no row of the map"
  }
}

spec fn kept_by(list: RowList, height: Int) -> [Int] {
  range_list(1, height + 1).filter(row => not list.names(row))
}

// The map has each row that the list names, and at least one more.
pub spec fn can_skip(list: RowList, height: Int) -> Bool {
  list.is_within(height) and any row in 1..height + 1 { not list.names(row) }
}

spec fn are_rows_of<T: Exact>(some_rows: [T], all_rows: [T], numbers: [Int]) -> Bool {
  some_rows.size == numbers.size
    and every at, number in numbers { all_rows.get(number - 1) == some(some_rows[at]) }
}

// The field has just the rows that the list doesn't name, with their numbers, plots and zones.
pub spec fn is_rest_of(rest: Field, whole: Field, list: RowList) -> Bool {
  numbers = kept_by(list, whole.rows.size)
  rest.skipped is some(skipped)
    and skipped.list == list.written
    and skipped.kept == numbers
    and rest.width == whole.width
    and are_rows_of(rest.rows, whole.rows, numbers)
    and if whole.zones is some(zoned) {
      rest.zones is some(kept_zones) and are_rows_of(kept_zones, zoned, numbers)
    } else {
      rest.zones is none
    }
}

// Returns the field that remains without the list's rows.
pub fn drop_rows(whole: Field, list: RowList) -> Field {
  require whole.skipped is none
  claim succeeds == can_skip(list, whole.rows.size)
  claim if succeeds { is_rest_of(result, whole, list) and result.rows.size > 0 }

  height = whole.rows.size
  kept = list.others(height) catch e { fail SkipError.no_such_row(e.row, height) }
  if kept.is_empty() { fail SkipError.no_row_left }
  Field {
    width: whole.width,
    rows: kept.map(number => whole.rows[number - 1]),
    zones: whole.zones.map(zoned => kept.map(number => zoned[number - 1])),
    skipped: Skipped { list: list.written, kept },
  }
}
