import ./model
import ./survey

fn refusal(map: Str, zones: Str) -> Text {
  surveyed = survey.parse(map)
  _ = add(surveyed, zones) catch e { return e.message() }
  "accepted"
}

test "each plot gets its letter's zone, however the two maps are spaced" {
  zones = each("AZ?\nBAC", "\u{feff}\n  A Z ? \r\n  B A C\n\n", "A\tZ\t?\t\nB \t A\tC")
  surveyed = survey.parse("# . ?\n. # ?")
  expect add(surveyed, zones) == Field { ..surveyed, zones: [[1, 26, no_zone], [2, 1, 3]] }
}

test "a malformed zone map is refused, with its line" {
  (zones, message) = each(
    ("", "the map has no plots"),
    (
      "\nAA\nAa",
      "line 3: 'a' isn't a zone: write a capital letter, A to Z, or ? for an unobserved",
    ),
    ("A\tA\n\tA\tA", "line 2: an empty cell"),
    ("AAAAAAAAA", "line 1: the row has 9 plots, and the limit is 8"),
    ("AA\nA", "line 2: the row has 1 plot, but the first has 2"),
    ("AA\n\nAA", "line 2: a blank line between rows"),
    ("AA\nA A", "line 2: uneven spacing"),
  )
  expect refusal("#.\n..", zones).starts_with(message)
}

test "a zone map of another size is refused, with both sizes" {
  (zones, size) = each(
    ("AA\nAB\nBB", "3 rows by 2 columns"),
    ("AAA", "1 row by 3 columns"),
    ("AAA\nAAA\n???", "3 rows by 3 columns"),
    ("A\nB", "2 rows by 1 column"),
    ("AAA?\nBBB?", "2 rows by 4 columns"),
  )
  expect refusal("##.\n#..", zones)
    == "the zone map is {size}, but the field is 2 rows by 3 columns"
}

test "? is refused just for an observed plot, by its line in the file" (small: model.SmallField) {
  surveyed = small.field()
  for (row, column) in model.positions(surveyed, _ => true) {
    var marks = List.filled(surveyed.rows.size, List.filled(surveyed.width, "A"))
    marks[row][column] = "?"
    map = "\n \n" + marks.map(line => line.join("")).join("\n")
    if surveyed.rows[row][column] == :unobserved {
      expect add(surveyed, map).rows == surveyed.rows
    } else {
      expect add(surveyed, map) fails error and error == :observed_without_zone(row + 3, column + 1)
    }
  }
}

// A field of one column, in which the zones have these numbers of stressed plots.
fn with_stressed(quotas: [Int]) -> Field {
  var map = "", zones = ""
  for at, quota in quotas {
    map.add("#\n".repeat(quota) + ".\n?\n")
    zones.add("{Char(u8('A' + at))}\n".repeat(quota + 2))
  }

  add(survey.parse(map), zones)
}

test "zones are too much just when their product is over 20,000" {
  expect not are_too_much(with_stressed([99, 0, 199]))
  expect not are_too_much(with_stressed([19_999]))
  expect not are_too_much(with_stressed(List.filled(26, 0)))
  expect are_too_much(with_stressed([2, 58, 112]))  // 20,001
  expect are_too_much(with_stressed([20_000]))
}

test "a product that would wrap round to 0 is still too much" {
  expect are_too_much(with_stressed(List.filled(26, 7)))
}
