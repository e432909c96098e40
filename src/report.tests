import ./field { Plot }
import ./helpers { SkipCase, skip_case, valid_threshold, written_rows }
import ./model
import ./survey

fn report(map: Str, written: Str, with_counts: Bool = false) -> Text {
  of(survey.parse(map), valid_threshold(written), with_counts)
}

test "the verdicts stand beside the map, and the exact odds below it" {
  expect report("###\n.?.\n...", "0.05") == """
       1 2 3    Plots: 5 healthy, 3 stressed, 1 unobserved
    1  #-#-#    Threshold: 0.05 for each direction

    2  . ? .    Along rows: CLUSTERED
                  Stressed pairs: 2
    3  . . .      Chance of 2 or more: just under 0.03572

                Across rows: no clustering shown
                  Stressed pairs: 0
                  Chance of 0 or more: 1

    # stressed   . healthy   ? unobserved   - pair along a row   | pair across rows

    Exact odds, among all placements of the stressed plots on the observed ones:
      Along rows, 2 or more pairs: 2 in 56
      Across rows, 0 or more pairs: 56 in 56

    """
}

test "a map that's longer than the verdicts is drawn to its end" {
  text = report("#...\n".repeat(8), "1/1000")
  expect text.contains("Along rows: no clustering shown\n")
  expect text.contains("Across rows: CLUSTERED\n")
  expect text.contains("\n   |\n8  # . . .\n\n")
  expect text.contains("Across rows, 7 or more pairs: 4 in 10,518,300\n")
}

test "the counts follow the report, with their total and the field's own row marked" {
  map = "###\n.?.\n..."
  tables = """
    Along rows:
    Pairs  Placements
        0          34
        1          20
        2           2  <- this field
    Total          56

    Across rows:
    Pairs  Placements
        0          34  <- this field
        1          20
        2           2
    Total          56
    """
  expect report(map, "0.05", with_counts: true) == "{report(map, "0.05")}\n{tables}\n"
}

test "each direction's table has its own counts, and its own row marked" {
  map = "##..\n.#..\n.#?.\n....\n...."
  tables = """
    Along rows:
    Pairs  Placements
        0       2,302
        1       1,384  <- this field
        2         186
        3           4
    Total       3,876

    Across rows:
    Pairs  Placements
        0       2,192
        1       1,470
        2         208  <- this field
        3           6
    Total       3,876
    """
  expect report(map, "0.05", with_counts: true) == "{report(map, "0.05")}\n{tables}\n"
}

// Returns the lines that follow the first one that ends with `heading`.
fn lines_after(text: Str, heading: Str) -> List<Str> {
  (text.cut_text("{heading}\n").1 else panic("the report has no \"{heading}\"")).lines()
}

// Checks all that the report says of one direction against trying every placement.
fn check_direction(text: Str, surveyed: Field, direction: Direction, limit: (Int, Int)) {
  name = if direction == :along { "Along rows" } else { "Across rows" }
  pairs = model.pairs_among(model.positions(surveyed, plot => plot == :stressed), direction)
  tried = model.pairs_of_each_placement(surveyed, direction)
  tail = tried.count(made => made >= pairs)

  verdict = if tail * limit.1 <= limit.0 * tried.size { "CLUSTERED" } else { "no clustering shown" }
  short = chance.describe(Nat.from_u64(u64(tail)), Nat.from_u64(u64(tried.size)))
  expect text.count("{name}: ") == 1
  beside = lines_after(text, "{name}: {verdict}")
  expect beside[0].ends_with("  Stressed pairs: {pairs}")
  expect beside[1].ends_with("  Chance of {pairs} or more: {short}")
  expect text.contains("\n  {name}, {pairs} or more pairs: {tail} in {tried.size}\n")

  var rows: List<Text> = ["Pairs Placements"]
  for listed in 0..=(tried.max() else panic("a field is one of its own placements")) {
    note = if listed == pairs { " <- this field" } else { "" }
    rows.push("{listed} {tried.count(made => made == listed)}{note}")
  }

  rows.push("Total {tried.size}")
  shown = lines_after(text, "\n{name}:").first_items(rows.size)
  expect shown.map(line => line.words().list().join(" ")) == rows
}

test "each verdict, chance and table is its own direction's" (small: model.SmallField) {
  surveyed = small.field()
  map = written_rows(surveyed).join("\n")
  for limit in [(1, 20), (1, 5), (1, 2), (99, 100)] {
    text = report(map, "{limit.0}/{limit.1}", with_counts: true)
    for direction in Direction.all { check_direction(text, surveyed, direction, limit) }
  }
}

test "the report agrees with trying every placement, for every field of two rows of three" {
  marks = List.filled_by(6, _ => each(".", "#", "?")).join("")
  map = "{marks[..3]}\n{marks[3..]}"
  text = report(map, "1/3", with_counts: true)
  for direction in Direction.all { check_direction(text, survey.parse(map), direction, (1, 3)) }
}

fn zoned_report(map: Str, zone_map: Str, written: Str) -> Text {
  of(zones.add(survey.parse(map), zone_map), valid_threshold(written), with_counts: true)
}

test "with zones, the report agrees with trying every placement, and each letter has its line" (
  small: model.SmallField,
  drawn: model.SmallZones,
) {
  surveyed = small.field()
  map = written_rows(surveyed).join("\n")
  zone_map = drawn.map_for(surveyed)
  text = zoned_report(map, zone_map, "1/3")
  for direction in Direction.all {
    check_direction(text, zones.add(surveyed, zone_map), direction, (1, 3))
  }

  var expected = List<Text>()
  for letter in "ABCMZ".bytes {
    marks = marks_under(map, zone_map, letter)
    if marks.is_empty() { continue }
    observed = "{marks.count(".")} healthy, {marks.count("#")} stressed"
    expected.push("{Char(letter)}: {observed}, {marks.count("?")} unobserved")
  }

  expect text.lines().filter_map(line => line.cut_text("    Zone ").1.map(rest => "{rest}"))
    == expected
  expect text.lines()[2].ends_with("    Zones: {expected.size}")
}

// Returns the marks of the plots that have this letter. The two maps have to be spaced alike.
fn marks_under(map: Str, zone_map: Str, letter: u8) -> Text {
  var marks = ""
  for at, mark in map.bytes {
    if zone_map[at] == letter { marks.push_char(Char(mark)) }
  }

  marks
}

test "a field with nothing observed may have no zones at all" {
  text = zoned_report("??", "??", "0.05")
  expect text.contains("    Zones: 0\n")
  expect text.contains(
    "across rows\n\n   1 2\n1  ? ?\n\nExact odds, among all placements that keep"
  )
}

test "with rows skipped, the report agrees with trying every placement, and omits their plots" (
  small: model.SmallField,
  drawn: model.SmallZones?,
  skips: model.SmallSkips,
) {
  SkipCase { whole, list, rest } = skip_case(small, drawn, skips) else return
  text = of(rest, valid_threshold("1/3"), with_counts: true)
  for direction in Direction.all {
    check_direction(text, skips.blanked(whole), direction, (1, 3))
  }

  counts = Plot.all.map(kind => {
    model.positions(whole, plot => plot == kind).count(((row, _)) => not skips.is_skipped[row])
  })

  plots = "{counts[0]} healthy, {counts[1]} stressed, {counts[2]} unobserved"
  expect text.lines()[0].ends_with("    Plots: {plots}")
  expect text.lines()[if drawn is none { 2 } else { 3 }].ends_with("    Skipped rows: {list}")
}
