// Drops the rows that a list names from a field and its zones.
import big { Nat }
import ./field { Field, Skipped }
import ./report
import ./row_list { RowList }
import ./strip
import ./threshold { Threshold }

pub type SkipError = no_such_row(row: Nat, height: Int) | no_row_left

pub fn SkipError.message(self) -> Text {
  match self {
    :no_such_row(row, height) =>
      "--skip-rows names row {row}, but the map has {height.with_noun("row", "rows")}"
    :no_row_left => "--skip-rows leaves no row of the map"
  }
}

spec fn kept_by(list: RowList, height: Int) -> [Int] {
  range_list(1, height + 1).filter(row => not list.names(row))
}

// The map has each row that the list names, and at least one more.
pub spec fn can_skip(list: RowList, height: Int) -> Bool {
  list.is_within(height) and any row in 1..height + 1 { not list.names(row) }
}

spec fn are_rows_of<T: Exact>(some_rows: [T], all_rows: [T], numbers: [Int]) -> Bool {
  some_rows.size == numbers.size
    and every at, number in numbers { all_rows.get(number - 1) == some(some_rows[at]) }
}

// The field has just the rows that the list doesn't name, with their numbers, plots and zones.
pub spec fn is_rest_of(rest: Field, whole: Field, list: RowList) -> Bool {
  numbers = kept_by(list, whole.rows.size)
  rest.skipped is some(skipped)
    and skipped.list == list.written
    and skipped.kept == numbers
    and rest.width == whole.width
    and are_rows_of(rest.rows, whole.rows, numbers)
    and if whole.zones is some(zoned) {
      rest.zones is some(kept_zones) and are_rows_of(kept_zones, zoned, numbers)
    } else {
      rest.zones is none
    }
}

// Returns the field that remains without the list's rows.
pub fn drop_rows(whole: Field, list: RowList) -> Field {
  require whole.skipped is none
  claim succeeds == can_skip(list, whole.rows.size)
  claim if succeeds { is_rest_of(result, whole, list) and result.rows.size > 0 }

  height = whole.rows.size
  kept = list.others(height) catch e { fail SkipError.no_such_row(e.row, height) }
  if kept.is_empty() { fail SkipError.no_row_left }
  Field {
    width: whole.width,
    rows: kept.map(number => whole.rows[number - 1]),
    zones: whole.zones.map(zoned => kept.map(number => zoned[number - 1])),
    skipped: Skipped { list: list.written, kept },
  }
}

// The two fields have the same plots and zones in each row that the list doesn't name.
spec fn differ_only_in(list: RowList, whole: Field, other: Field) -> Bool {
  other.width == whole.width
    and other.rows.size == whole.rows.size
    and (other.zones is none) == (whole.zones is none)
    and every row in 0..whole.rows.size {
      list.names(row + 1)
        or other.rows[row] == whole.rows[row]
          and if whole.zones is some(zoned) and other.zones is some(others) {
            others[row] == zoned[row]
          }
    }
}

pub proof fn skipped_rows_never_change_the_report(
  whole: Field,
  other: Field,
  rest: Field,
  other_rest: Field,
  list: RowList,
  threshold: Threshold,
  with_counts: Bool,
) {
  require differ_only_in(list, whole, other)
  require is_rest_of(rest, whole, list), is_rest_of(other_rest, other, list)
  claim other_rest == rest
  claim report.of(other_rest, threshold, with_counts) == report.of(rest, threshold, with_counts)
}

// Both plots are stressed on the whole map, and neither is skipped. The row is counted from 1.
spec fn pairs_upward(whole: Field, list: RowList, row: Int, column: Int) -> Bool {
  whole.is_stressed(row - 1, column)
    and whole.is_stressed(row - 2, column)
    and not list.names(row)
    and not list.names(row - 1)
}

// Dropping rows makes up no pair, and none is lost unless one of its plots is skipped.
pub proof fn pairs_are_the_whole_maps(
  whole: Field,
  rest: Field,
  list: RowList,
  row: Int,
  column: Int,
) {
  require is_rest_of(rest, whole, list), 0 <= row < rest.rows.size
  claim strip.pairs_with_above(rest, row, column)
    == pairs_upward(whole, list, rest.row_number(row), column)

  kept_rows_leave_none_out(list, whole.rows.size)
}

proof fn kept_rows_leave_none_out(list: RowList, height: Int) {
  spec kept = kept_by(list, height)
  claim every number in kept { 1 <= number <= height and not list.names(number) }
  claim every at in 1..kept.size { kept[at - 1] < kept[at] }
  claim every at in 0..kept.size, row in 1..kept[at] {
    list.names(row) or at > 0 and row <= kept[at - 1]
  }

  claim every row in 1..height + 1 {
    list.names(row) or kept.size > 0 and row <= kept[kept.size - 1]
  }

  if height > 0 { kept_rows_leave_none_out(list, height - 1) }
}
