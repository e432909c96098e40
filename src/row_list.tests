import ./helpers { valid_list }

test "a list has rows and ranges, which include both ends" {
  expect valid_list("1,11-12").others(12) == [2, 3, 4, 5, 6, 7, 8, 9, 10]
  expect valid_list("3-3").others(4) == [1, 2, 4]
  expect valid_list("1-4").others(4) == []
}

test "items may come in any order, and may overlap" {
  expect valid_list("5,1-2,2").others(5) == [3, 4]
  expect valid_list(each("2-6,3-4", "3-4,2-6", "2-6,2-3", "4-6,2-5,2-5")).others(7) == [1, 7]
}

test "a list is shown as it was written" {
  expect "{valid_list("05,1-002,2")}" == "05,1-002,2"
  expect valid_list("05,1-002,2").others(5) == [3, 4]
}

test "a list that's empty or malformed is refused" {
  expect RowList.read(each("", ",", "1,", ",1", "1,,2", "-", "1-", "-1", "1--2", "1-2-3")) is none
  expect RowList.read(each("1, 2", " 1", "1\n", "+1", "1-+2", "1.0", "1_0", "a", "1–2", "٣"))
    is none
}

test "a 0 or a backward range is refused" {
  expect RowList.read(each("0", "00", "0-2", "1,0", "3-2", "10-9", "2-0")) is none
  expect RowList.read("100000000000000000001-100000000000000000000") is none
}

test "a row that the map doesn't have is named, however large it is" {
  row = each("4", "9223372036854775808", "18446744073709551617", "1" + "0".repeat(40))
  _ = valid_list(each("{row}", "1,2-{row},5")).others(3) catch e {
    expect "{e.row}" == row
    return
  }

  panic("the list was accepted")
}

type SmallRow = Int where 1 <= it <= 20

test "the others are the rows that are in no range" (ends: List<(SmallRow, SmallRow)>) {
  if ends.is_empty() { return }
  ranges = ends.map(((one, other)) => (min(one, other), max(one, other)))
  written =
    ranges.map(((low, high)) => if low == high { "{low}" } else { "{low}-{high}" }).join(",")
  expected = List
    .filled_by(20, at => Size(at + 1))
    .filter(row => not ranges.any(((low, high)) => low <= row <= high))
  expect valid_list(written).others(20) == expected
}
