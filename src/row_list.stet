// A list of rows as it's written after --skip-rows, such as 1,11-12.
import big { Nat }
import system

// A number of any size is well formed, even if no map could have that row.
data Span { first: Nat, last: Nat }

pub type RowList { pub readonly written: Text, spans: List<Span> }
  claim is_list(@written)

  // The rows that are skipped are the ones that were written, and that the report shows.
  claim @spans.size == items_of(@written).size
    and every at, span in @spans { span.is_of(items_of(@written)[at]) }

// The list names this row, and the map is shorter.
pub data NoSuchRow { row: Nat }

spec fn items_of(list: [u8]) -> [List<u8>] { list.parts(',') }

// An item is two numbers with a hyphen between them, or one that stands for both.
spec fn ends_of(item: [u8]) -> ([u8], [u8]) {
  if item.find('-') is some(at) { (item[..at], item[at + 1..]) } else { (item, item) }
}

spec fn first_of(item: [u8]) -> Int { value_of_digits(ends_of(item).0, 10) }

spec fn last_of(item: [u8]) -> Int { value_of_digits(ends_of(item).1, 10) }

spec fn is_number(text: [u8]) -> Bool {
  text.size > 0 and every byte in text { '0' <= byte <= '9' }
}

spec fn is_item(item: [u8]) -> Bool {
  is_number(ends_of(item).0) and is_number(ends_of(item).1) and 1 <= first_of(item) <= last_of(item)
}

spec fn is_list(list: [u8]) -> Bool {
  items_of(list).size > 0 and every item in items_of(list) { is_item(item) }
}

spec fn Span.is_of(self, item: [u8]) -> Bool {
  @first.value() == first_of(item) and @last.value() == last_of(item)
}

// Rows are numbered from 1.
pub spec fn RowList.names(self, row: Int) -> Bool {
  any item in items_of(@written) { first_of(item) <= row <= last_of(item) }
}

pub spec fn RowList.is_within(self, height: Int) -> Bool {
  every item in items_of(@written) { last_of(item) <= height }
}

fn read_span(item: Str) -> Span? {
  claim (result is not none) == is_item(item)
  claim if result is some(span) { span.is_of(item) }

  (before, after) = item.cut('-')
  first = try Nat.parse_decimal(before, system.no_limit)
  last = try Nat.parse_decimal(after else before, system.no_limit)
  if first.is_zero() or first.compare(last) > 0 { return none }
  Span { first, last }
}

pub RowList is Shown, FromText {
  misfit = "must list rows from 1 up, or ranges from low to high, written like 1,11-12"

  fn text(self) -> Text {
    claim result == @written

    @written
  }

  fn read(written: Str) -> RowList? {
    claim (result is not none) == is_list(written)
    claim if result is some(list) { list.written == written }

    items = written.split(',').list()
    var spans = List<Span>()
    for item in items { spans.push(try read_span(item)) }
    RowList { written, spans }
  }
}

// Returns the row as a Size, if a map of this height has it.
fn within_height(row: Nat, height: Size) -> Size {
  claim succeeds == (row.value() <= height)
  claim if succeeds { result == row.value() }
  claim if fails error { error.row.value() == row.value() }

  if row.to_u64() is some(number) and number <= u64(height) { return Size(number) }
  fail NoSuchRow { row }
}

// Returns the numbers from 1 to `height` that the list doesn't name, in order.
pub fn RowList.others(self, height: Size) -> List<Size> {
  claim succeeds == @is_within(height)
  claim if succeeds {
    result == range_list(1, height + 1).filter(row => not @names(row))
  }

  claim if fails error { error.row.value() > height and @names(error.row.value()) }

  // Each span is noted only at its first row, so that many long ones cost no more than short ones.
  var last_from = List.filled(height + 1, Size(0))
  for done, span in @spans {
    invariant every earlier in @spans[..done] {
      earlier.last.value() <= height and earlier.last.value() <= last_from[earlier.first.value()]
    }

    invariant every start, end in last_from {
      end == 0 or any earlier in @spans {
        earlier.first.value() == start and earlier.last.value() == end
      }
    }

    last = within_height(span.last, height)
    first = within_height(span.first, height)
    last_from[first] = max(last_from[first], last)
  }

  var others = List<Size>(), named_up_to = 0
  for row in 1..height + 1 {
    // A row is named just when some span that starts at or above it reaches it.
    invariant others == range_list(1, row).filter(above => not @names(above))
    invariant every start in 0..row { last_from[start] <= named_up_to }
    invariant any start in 0..row { last_from[start] == named_up_to }

    named_up_to = max(named_up_to, last_from[row])
    prove @names(row) == (row <= named_up_to)
    if row > named_up_to { others.push(row) }
  }

  others
}
