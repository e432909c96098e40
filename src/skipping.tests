import ./helpers { SkipCase, skip_case, without }
import ./model
import ./survey
import ./zones

test "the other rows keep their plots, zones and numbers" {
  whole = zones.add(survey.parse("##\n#.\n??\n.?\n.."), "HH\nAB\n??\nC?\nHH")
  expected = zones.add(survey.parse("#.\n.?"), "AB\nC?")
  expect without(whole, "5,1,3")
    == Field { ..expected, skipped: Skipped { list: "5,1,3", kept: [2, 4] } }
}

test "a row follows skipped ones only where they lay between it and another" {
  rest = without(survey.parse(".\n".repeat(8)), "1,4-5,8")
  expect List.filled_by(4, row => (rest.row_number_at(row), rest.follows_skipped_rows(row)))
    == [(2, false), (3, false), (6, true), (7, false)]
}

test "a row that the map doesn't have is refused, and so is a list that leaves none" {
  whole = survey.parse("\n##.\n.#.\n...\n")
  expect without(whole, each("4", "3-4", "1-4")) fails :no_such_row(_, 3)
  expect without(whole, each("1-3", "1,2-3", "3,2,1,1")) fails :no_row_left
}

test "nothing is left of what the skipped rows had" (
  small: model.SmallField,
  drawn: model.SmallZones,
  skips: model.SmallSkips,
) {
  SkipCase { whole, list, rest } = skip_case(small, drawn, skips) else return
  var rows = copy whole.rows, zoned = copy (whole.zones else panic("the field has zones"))
  for row in 0..rows.size {
    if not skips.is_skipped[row] { continue }
    rows[row] = List.filled(whole.width, :stressed)
    zoned[row] = List.filled(whole.width, 8)
  }

  expect drop_rows(Field { ..whole, rows, zones: zoned }, list) == rest
}
