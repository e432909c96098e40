// These tests run the real main on a simulated machine.
import server/scenarios { CommandResult, run_command, start_command, write_file }

// ## Running the command

const small_map = "###\n.?.\n...\n"
const below_headland = "#\t#\t#\t#\n.\t.\t.\t.\n.\t.\t.\t.\n.\t.\t.\t.\n"

fn with_tool(scene: fn()) {
  scenarios.run(main, autostart: false, files: [("map", small_map)], scene)
}

fn run_zoned(options: Str, map: Str, zone_map: Str) -> CommandResult {
  write_file("map", map)
  write_file("zones", zone_map)
  run_command("{options} --zones zones map")
}

// ## What it's expected to answer

// A whole report is too long to read inside a test, so each has a file.
const expected_reports: [(Str, Str)] = embed "expected/"

fn printing(name: Str) -> CommandResult {
  (_, stdout) = expected_reports.first_where(file => file.0 == name) else panic("{name} is missing")
  CommandResult { stdout }
}

fn refusal(exit_code: u8, message: Str) -> CommandResult {
  CommandResult { exit_code, stderr: "patches: {message}\n" }
}

fn spacing_refusal(line: Int) -> CommandResult {
  refusal(
    1,
    "line {line}: uneven spacing: indent all rows alike, divide all plots alike "
      + "(by nothing, one space or one tab), and write ? for a gap",
  )
}

fn empty_row(line: Int) -> Text {
  "line {line}: an empty row above the map: remove it, or write ? for each of its plots"
}

const list_advice = ", and --skip-rows takes one list with no spaces, such as 1,11-12"

fn miscount(how: Str, advice: Str) -> CommandResult {
  refusal(2, "too {how} arguments for MAP: expected 1{advice} (see --help)")
}

// ## The command line

test "no odds are shown until a valid threshold is chosen" with scenarios {
  with_tool(() => {
    expect run_command("map") == refusal(2, "--threshold is needed (see --help)")
    expect run_command("-t 5 map") == refusal(
      2,
      "--threshold must be above 0 and below 1, written like 0.05 or 1/20 (see --help)",
    )
  })
}

test "the threshold that's shown is the one that decides, even if two are given" with scenarios {
  with_tool(() => {
    expect run_command("-t 0.5 -t 0.01 map") == run_command("-t 0.01 map")
    expect run_command("-t 0.01 -t .50 map").stdout.contains("Threshold: .50 for each direction\n")
  })
}

test "the last zone file is used, and an earlier one isn't read" with scenarios {
  with_tool(() => {
    expected = run_zoned("-t 0.05", small_map, "AAB\nAAB\nAAB")
    expect expected.exit_code == 0
    expect run_command("-t 0.05 --zones lost --zones zones map") == expected
    expect run_command("-t 0.05 --zones - --zones zones -", input: small_map) == expected
  })
}

test "the last list is used, and its items may overlap and come in any order" with scenarios {
  with_tool(() => {
    map = "# ? #\n# # #\n# # .\n# . .\n? . #\n"
    earlier = each("9", "x")
    expect run_command("-t 1/2 --counts --skip-rows {earlier} --skip-rows 5,1-2,2 -", input: map)
      == printing("overlapping-list.txt")
  })
}

test "a list that's empty or malformed is refused before the map is read" with scenarios {
  with_tool(() => {
    list = each("3-2", "", "0", "1,", "-1", "1-2-3", "x")
    expect run_command("-t 0.05 --skip-rows={list} {each("map", "lost")}") == refusal(
      2,
      "--skip-rows must list rows from 1 up, or ranges from low to high, "
        + "written like 1,11-12 (see --help)",
    )
  })
}

test "a second map is refused" with scenarios {
  with_tool(() => {
    write_file("map", "##\n..\n")
    expect run_command("-t 0.05 map map") == miscount("many", "")
  })
}

test "a list that has a space or is left out gets a message about --skip-rows" with scenarios {
  with_tool(() => {
    write_file("map", "##.\n.#.\n...\n...\n")
    expect run_command("-t 0.05 --skip-rows 1, 4 map") == miscount("many", list_advice)
    expect run_command("-t 0.05 --skip-rows map") == miscount("few", list_advice)
  })
}

test "a wrong number of arguments names --skip-rows just when that was given" with scenarios {
  with_tool(() => {
    // The last two only look like the option: one is a zone file, and the other an argument.
    (words, arguments, is_given) = each(
      ("--skip-rows 1", 0, true),
      ("--skip-rows=1", 0, true),
      ("--skip-rows=", 0, true),
      ("--skip-rows 1 , 3", 2, true),
      ("--skip-rows=1 - 3", 2, true),
      ("--skip-rows 1 --counts --skip-rows 2, 3", 1, true),
      ("--skip-rows 1 --", 0, true),
      ("--counts", 0, false),
      ("--zones=--skip-rows", 0, false),
      ("-- --skip-rows", 1, false),
    )
    before = each(0..=2)
    after = each(0..=2)
    total = before + arguments + after
    if total == 1 { return }
    expect run_command("-t 0.05 {"map ".repeat(before)}{words}{" map".repeat(after)}")
      == miscount(if total == 0 { "few" } else { "many" }, if is_given { list_advice } else { "" })
  })
}

test "the help says that MAP may be -" with scenarios {
  with_tool(() => {
    expect run_command("--help").stdout.contains(
      " a line for each row: . healthy, # stressed, ? unobserved (- for standard input)\n"
    )
  })
}

test "the help offers - for just the arguments and options that read standard input"
    with scenarios {
  with_tool(() => {
    entries = run_command("--help").stdout
      .lines()
      .filter(line => line.starts_with("  "))
      .map(line => "{line}")
    expect not entries.is_empty()
    for entry in entries {
      name = entry.words().first() else panic("an entry begins with its name")
      words: Text = if name.starts_with("-") { "{name.trim_suffix(",")} - map" } else { "-" }
      was_read = run_command("-t 0.05 {words}", input: "x").stderr.contains("line 1: 'x'")
      expect (entry, entry.contains("(- for standard input")) == (entry, was_read)
    }
  })
}

// ## Files and streams

test "a map is read from a file or from standard input" with scenarios {
  with_tool(() => {
    from_file = run_command("--threshold 0.05 map")
    expect from_file.exit_code == 0 and from_file.stderr == ""
    expect from_file.stdout.contains("Along rows, 2 or more pairs: 2 in 56\n")
    expect run_command("-t 0.05 -", input: small_map) == from_file
  })
}

test "the zones can come from standard input, and needn't touch or be observed" with scenarios {
  with_tool(() => {
    write_file("map", ". # . .\n. # . ?\n. # ? .\n? . . .\n")
    zone_map = "A\tA\tA\tA\nB\tB\tB\t?\nA\tA\tA\tA\nC\tB\tB\tB\n"
    expect run_command("--threshold 1/63 --zones - map", input: zone_map)
      == printing("scattered-zones.txt")
  })
}

test "a file that's missing or isn't text is refused" with scenarios {
  with_tool(() => {
    expect run_command("-t 0.05 lost") == refusal(2, "\"lost\": no such file or folder")
    write_file("photo", [0xff, 0xd8])
    expect run_command("-t 0.05 photo") == refusal(1, "the map isn't UTF-8 text")
  })
}

test "a zone file that's missing, isn't text or shares standard input is refused" with scenarios {
  with_tool(() => {
    expect run_command("-t 0.05 --zones lost map")
      == refusal(2, "zones: \"lost\": no such file or folder")
    write_file("photo", [0xff, 0xd8])
    expect run_command("-t 0.05 --zones photo map") == refusal(1, "zones: the map isn't UTF-8 text")
    expect run_command("-t 0.05 --zones - -", input: small_map)
      == refusal(2, "the map and --zones can't both be standard input (see --help)")
  })
}

test "a reader that goes away ends the tool with 141" with scenarios {
  with_tool(() => {
    process = start_command("-t 0.05 map")
    process.close_output()
    expect process.wait_for_exit(1m) == 141
  })
}

// ## Maps that are accepted

test "an evenly spaced map gets the same report as when it's packed" with scenarios {
  with_tool(() => {
    (map, packed, odds) = each(
      ("\n   # # # .  \r\n   . . ? .\r\n   . . . .\t\r\n \r\n", "###.\n..?.\n....", "4 in 165"),
      (" #\t #\t.\t\t\n . \t? \t .\n .\t.\t#\n", "##.\n.?.\n..#", "22 in 56"),
    )
    spaced = run_command("-t 0.05 -", input: map)
    expect spaced.exit_code == 0 and spaced.stdout.contains(" or more pairs: {odds}\n  Across")
    expect spaced == run_command("-t 0.05 -", input: packed)
  })
}

test "blank lines are ignored above the map if they have no tab, and below it" with scenarios {
  with_tool(() => {
    write_file("map", "\n  \n#\t#\t#\n#\t#\t.\n.\t.\t.\n.\t?\t.\n\t\t\n\t\t\n")
    expect run_command("-t 0.05 --skip-rows 1 map") == printing("blank-lines-around.txt")
  })
}

test "a headland that's written with ? is skipped, and the patch below it is found" with scenarios {
  with_tool(() => {
    write_file("map", "?\t?\t?\t?\n{below_headland}")
    expect run_command("-t 0.05 --skip-rows 1 map") == printing("unobserved-headland.txt")
  })
}

// ## Maps that are refused

test "a malformed map is refused, with its line" with scenarios {
  with_tool(() => {
    (map, message) = each(
      ("", "the map has no plots"),
      (".x", "line 1: 'x' isn't a plot: write . for healthy, # for stressed or ? for unobserved"),
      (".........", "line 1: the row has 9 plots, and the limit is 8"),
      ("..\n.", "line 2: the row has 1 plot, but the first has 2"),
      (".\n\n.", "line 2: a blank line between rows: remove it, or write a row of ? for a gap"),
    )
    expect run_command("-t 0.05 -", input: map) == refusal(1, message)
  })
}

test "a character that looks like a space is named by its code" with scenarios {
  with_tool(() => {
    expect run_command("-t 0.05 -", input: "#\u{a0}#") == refusal(
      1,
      "line 1: '\u{a0}' (U+00A0) isn't a plot: "
        + "write . for healthy, # for stressed or ? for unobserved",
    )
  })
}

test "a spreadsheet's empty first row is refused, whether or not rows are skipped" with scenarios {
  with_tool(() => {
    write_file("map", "\t\t\t\n{below_headland}")
    expect run_command("-t 0.05 {each("--skip-rows 1 map", "map")}") == refusal(1, empty_row(1))
  })
}

test "the first line with a tab above the map is the one that's named" with scenarios {
  with_tool(() => {
    write_file("map", "\u{feff}\r\n \t \r\n\t\r\n#\t#\r\n.\t.\r\n")
    expect run_command("-t 0.05 map") == refusal(1, empty_row(2))
  })
}

test "a spreadsheet's empty column isn't closed up to make a patch" with scenarios {
  with_tool(() => {
    map = "#\t\t#\n".repeat(3) + ".\t\t.\n".repeat(3)
    expect run_command("-t 0.05 -", input: map)
      == refusal(1, "line 1: an empty cell: remove the extra tab, or write ? for a gap")
  })
}

test "a track that's left blank isn't closed up to make a patch" with scenarios {
  with_tool(() => {
    map = "#   #\n".repeat(3) + ".   .\n".repeat(3)
    expect run_command("-t 0.05 -", input: map) == spacing_refusal(1)

    marked = run_command("-t 0.05 -", input: map.replace("   ", " ? "))
    expect marked.exit_code == 0
    expect marked.stdout.contains("Along rows, 0 or more pairs: 924 in 924\n")
    expect marked.stdout.contains("Across rows, 4 or more pairs: 72 in 924\n")
  })
}

test "a map that isn't evenly spaced is refused, with the first line that isn't" with scenarios {
  with_tool(() => {
    (map, line) = each(
      ("# # .\n  # # .\n. . .\n", 2),
      (" #\n #\n#\n", 3),
      ("## ##\n## ##\n.. ..\n.. ..\n", 1),
      (".... ....", 1),
      ("\n# . #\n. . #\n#.#\n", 4),
      ("##\t.\n.\t##\n", 1),
      (". #\n?\t. ", 2),
    )
    expect run_command("-t 0.05 -", input: map) == spacing_refusal(line)
  })
}

// ## Zones and rows that are refused

test "a zone map that doesn't fit is refused" with scenarios {
  with_tool(() => {
    (zone_map, message) = each(
      (
        "A A A\nB ? B\n",
        "line 2: the plot in column 2 was observed, so it needs a letter and not ?",
      ),
      (
        "A A\nA B\nB B\n",
        "the zone map is 3 rows by 2 columns, but the field is 2 rows by 3 columns",
      ),
      ("AAA\nBB\n", "line 2: the row has 2 plots, but the first has 3"),
      ("", "the map has no plots"),
    )
    expect run_zoned("-t 0.05", "# # .\n# . .\n", zone_map) == refusal(1, "zones: {message}")
  })
}

test "every refusal of a malformed zone map begins with the word zones" with scenarios {
  with_tool(() => {
    zone_map = each("AA\nAa", "A\tA\n\tA\tA", "AA\nAAAAAAAAA", "AA\n\nAA", "AA\nA A")
    expect run_zoned("-t 0.05", "#.\n..", zone_map).stderr.starts_with("patches: zones: line 2: ")
  })
}

test "a zone map's empty first row is refused" with scenarios {
  with_tool(() => {
    expect run_zoned("-t 0.05", "##.\n#..\n", "\t\t\nA\tA\tA\nB\tB\tB\n")
      == refusal(1, "zones: {empty_row(1)}")
  })
}

test "zones that are too much to count are refused" with scenarios {
  with_tool(() => {
    map = "#.#.#.#.\n#.#.#.#.\n#.#.#.#.\n#.#.#...\n"
    expect run_zoned("-t 0.05", map, "AABBCCDD\nEEFFGGHH\nIIJJKKLL\nMMNNOOOO\n") == refusal(
      1,
      "zones: too much to count: adding one to each zone's number of stressed plots and "
        + "multiplying those gives over 20,000, so try merging zones",
    )
  })
}

test "a row that the map doesn't have is refused, and so is a list that leaves none"
    with scenarios {
  with_tool(() => {
    expect run_command("-t 0.05 --skip-rows 3-4 -", input: "\n##.\n.#.\n...\n")
      == refusal(2, "--skip-rows names row 4, but the map has 3 rows")
    expect run_command("-t 0.05 --skip-rows 1,2-3 -", input: "##.\n.#.\n...\n")
      == refusal(2, "--skip-rows leaves no row of the map")
  })
}

// ## Which of two faults is named

test "a missing zone file is named ahead of a malformed map" with scenarios {
  with_tool(() => {
    write_file("map", "#x\n..\n")
    expect run_command("-t 0.05 --zones lost map")
      == refusal(2, "zones: \"lost\": no such file or folder")
  })
}

test "a stray character in the first row is named ahead of an empty row above it" with scenarios {
  with_tool(() => {
    expect run_command("-t 0.05 -", input: "\t\n#\u{a0}#\n..\n") == refusal(
      1,
      "line 2: '\u{a0}' (U+00A0) isn't a plot: "
        + "write . for healthy, # for stressed or ? for unobserved",
    )
  })
}

test "a blank line is named ahead of a wide row below it and uneven spacing above" with scenarios {
  with_tool(() => {
    expect run_command("-t 0.05 -", input: "#  #\n. .\n\n\n.........\n")
      == refusal(1, "line 3: a blank line between rows: remove it, or write a row of ? for a gap")
  })
}

test "if both maps are malformed, the field's gets the message that it would alone" with scenarios {
  with_tool(() => {
    expect run_zoned("-t 0.05", "..\n.", "x")
      == refusal(1, "line 2: the row has 1 plot, but the first has 2")
  })
}

test "both files are checked whole, and ahead of the rows that the list names" with scenarios {
  with_tool(() => {
    options = "-t 0.05 --skip-rows {each("1", "4", "1-3", "1-99999999999999999999")}"
    expect run_command("{options} -", input: "#x.\n.#.\n...\n") == refusal(
      1,
      "line 1: 'x' isn't a plot: write . for healthy, # for stressed or ? for unobserved",
    )
    expect run_zoned(options, small_map, "A?A\nAAA\nAAA") == refusal(
      1,
      "zones: line 1: the plot in column 2 was observed, so it needs a letter and not ?",
    )
    expect run_zoned(options, small_map, "AAA\nAAA") == refusal(
      1,
      "zones: the zone map is 2 rows by 3 columns, but the field is 3 rows by 3 columns",
    )
  })
}

// ## The report

test "the threshold decides the verdict" with scenarios {
  with_tool(() => {
    expect run_command("-t 1/28 map").stdout.contains("Along rows: CLUSTERED\n")
    expect run_command("-t 0.0357 map").stdout.contains("Along rows: no clustering shown\n")
  })
}

test "the exact chance decides, and not the short one that's rounded up" with scenarios {
  with_tool(() => {
    expect run_command("-t 5% -t 0.035715 map") == printing("threshold-below-short-chance.txt")
  })
}

test "a solid patch is clustered in both directions, with a tiny chance" with scenarios {
  with_tool(() => {
    write_file("map", "........\n.####...\n.####...\n.####.?.\n" + "........\n".repeat(3))
    expect run_command("-t .001 map") == printing("solid-patch.txt")
  })
}

test "the counts are listed on request" with scenarios {
  with_tool(() => {
    expect not run_command("-t 0.05 map").stdout.contains("Total")
    expect run_command("-t 0.05 --counts map").stdout.ends_with("Total          56\n")
  })
}

// ## The report with zones

test "with zones, the odds and the counts keep each zone's stressed plots" with scenarios {
  with_tool(() => {
    map = "# # .\n# . .\n"
    zone_map = "A A A\nB B B\n"
    expect run_zoned("--threshold 0.05 --counts", map, zone_map)
      == printing("zones-with-counts.txt")
  })
}

test "a wet end isn't taken for patches" with scenarios {
  with_tool(() => {
    map = ". . . . # # # .\n. . . . . # # #\n# # . . . # . .\n. # . . . # # .\n"
      + ". . . . . . . .\n. . . . . . # .\n. . . . . . . .\n. . . . . . . .\n"
      + ". . . . . . . .\n. . . . . . . .\n. # . . . . . .\n. . . . . . . .\n"
    zone_map = "WWWWWWWW\n".repeat(4) + "DDDDDDDD\n".repeat(8)
    expect run_zoned("--threshold 0.05", map, zone_map) == printing("wet-end.txt")
  })
}

test "a single zone gives the odds that no zones do" with scenarios {
  with_tool(() => {
    map = "###.\n..?.\n....\n"
    zone_map = "ZZZZ\nZZZZ\nZZZZ\n"
    expect run_zoned("--threshold 0.05", map, zone_map) == printing("single-zone.txt")
  })
}

test "zones at the limit of 20,000 are counted, and their lines may outrun the map" with scenarios {
  with_tool(() => {
    map = "##.#.#..\n##..##..\n.###.#..\n#.#.#.#.\n#.#..##.\n...#....\n"
    zone_map = "AAAAAAAA\nBBBBBBBB\nCCCCCCCC\nDDDDDDDD\nEEFFGGHH\nIIIIIIII\n"
    expect run_zoned("--threshold 0.05", map, zone_map) == printing("zones-at-limit.txt")
  })
}

test "a field with nothing observed may have a zone map with no letter" with scenarios {
  with_tool(() => {
    expect run_zoned("-t 0.99", "??\n??\n", "??\n??\n") == printing("nothing-observed.txt")
  })
}

// ## The report with rows skipped

test "the headlands are left out of the report" with scenarios {
  with_tool(() => {
    map = "######..\n#...#...\n........\n..#..?..\n......#.\n........\n"
      + ".##.....\n........\n.....#..\n#.......\n.#####..\n..######\n"
    write_file("map", map)
    expect run_command("-t 0.05 --skip-rows 1,11-12 map") == printing("headlands.txt")
  })
}

test "a tramline isn't closed up to make a patch" with scenarios {
  with_tool(() => {
    report = run_command("-t 0.05 --skip-rows 2 -", input: "###...\n######\n###...\n").stdout
    expect report.contains("\n1  #-#-# . . .    Threshold: 0.05 for each direction\n")
    expect report.contains("\n                  Skipped rows: 2\n3  #-#-# . . .\n")
    expect report.contains("Across rows: no clustering shown\n")
    expect report.ends_with("Across rows, 0 or more pairs: 924 in 924\n")
  })
}

test "the rows on either side of a skipped one aren't neighbors in any placement" with scenarios {
  with_tool(() => {
    write_file("map", "##\n..\n##\n..\n")
    expect run_command("-t 0.2 --counts --skip-rows 2 map") == printing("rows-beside-skipped.txt")
  })
}

test "maps that differ only in their skipped rows get the same report" with scenarios {
  with_tool(() => {
    options = "-t 0.05 --counts --skip-rows 3"
    expected = run_zoned(options, "##.\n#?.\n...\n#..", "AAB\nAAB\nAAB\nAAB")
    (row, letters) = each(("###", "AAB"), ("???", "???"), ("#?.", "XYZ"))
    expect expected.exit_code == 0
    expect run_zoned(options, "##.\n#?.\n{row}\n#..", "AAB\nAAB\n{letters}\nAAB") == expected
  })
}

test "zones and counts go by the rows on either side of a tramline" with scenarios {
  with_tool(() => {
    map = "#.#\n##.\n###\n#?.\n.#.\n..#\n"
    expect run_zoned("-t 0.25 --counts --skip-rows 3", map, "AAB\nAAB\nTTT\nA?B\nABB\nBBB\n")
      == printing("zones-and-tramline.txt")
  })
}

test "a letter that's only in skipped rows isn't a zone" with scenarios {
  with_tool(() => {
    map = "####\n##..\n.#.?\n...#\n#.##\n"
    zone_map = "HHHH\nWWWW\nWWDD\nDDDD\nDDDD\n"
    expect run_zoned("-t 0.1 --skip-rows 1,5", map, zone_map)
      == printing("zone-only-in-skipped-rows.txt")
  })
}

test "the limit of 20,000 goes by the stressed plots that remain" with scenarios {
  with_tool(() => {
    map = "########\n########\n........\n........\n........\n"
      + "........\n........\n........\n##......\n#.......\n"
    zone_map = "ABCDEFGH\nIJKLMNOP\nZZZZZZZZ\nZZZZZZZZ\nZZZZZZZZ\n"
      + "ZZZZZZZZ\nZZZZZZZZ\nZZZZZZZZ\nZZZZZZZZ\nZZZZZZZZ\n"
    expect run_zoned("-t 0.05 --skip-rows 1-7,10", map, zone_map)
      == printing("limit-after-skipping.txt")
    expect run_zoned("-t 0.05 --skip-rows 3-7,10", map, zone_map).stderr
      .contains("too much to count")
    expect run_zoned("-t 0.05 --skip-rows 11", map, zone_map).exit_code == 2
  })
}
