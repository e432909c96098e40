// What the tests of several modules share. These call the program to set a test up, so they're kept
// apart from model.tests, which works out the answers.
import ./field { Field }
import ./model { SmallField, SmallSkips, SmallZones }
import ./row_list { RowList }
import ./skipping
import ./threshold { Threshold }
import ./zones

pub fn valid_threshold(written: Str) -> Threshold {
  Threshold.read(written) else panic("the test's threshold is valid")
}

pub fn valid_list(written: Str) -> RowList {
  RowList.read(written) else panic("the test's list is valid")
}

// Returns the field that remains without the rows in this list.
pub fn without(whole: Field, list: Str) -> Field { skipping.drop_rows(whole, valid_list(list)) }

// Returns each of the field's rows as it's written on a map.
pub fn written_rows(surveyed: Field, divider: Str = "") -> List<Text> {
  surveyed.rows.map(row => row.map(plot => "{plot.mark}").join(divider))
}

// Returns every text that's made of up to `most` of these pieces, which may repeat.
pub fn short_texts(pieces: [Str], most: Size) -> List<Text> {
  if most == 0 { return [""] }
  longer = short_texts(pieces, most - 1).flat_map(text => pieces.map(piece => "{text}{piece}"))
  [""] + longer
}

expect short_texts(["a", "b"], most: 2) == ["", "a", "b", "aa", "ab", "ba", "bb"]

// A small field, which may have zones, before and after some of its rows are skipped.
pub data SkipCase { whole: Field, list: RowList, rest: Field }

// Returns none if `skips` has none of the field's rows, or all of them.
pub fn skip_case(small: SmallField, drawn: SmallZones?, skips: SmallSkips) -> SkipCase? {
  var whole = small.field()
  if drawn is some(letters) { whole = zones.add(whole, letters.map_for(whole)) }
  list = try skips.list_for(whole)
  SkipCase { whole, list, rest: skipping.drop_rows(whole, list) }
}
