// These tests run the real main on a simulated machine.
import server/scenarios { CommandResult, run_command, start_command, write_file }

const small_map = "###\n.?.\n...\n"

// A whole report is too long to read inside a test, so each has a file.
const expected_reports: [(Str, Str)] = embed "expected/"

fn printing(name: Str) -> CommandResult {
  (_, stdout) = expected_reports.first_where(file => file.0 == name) else panic("{name} is missing")
  CommandResult { stdout }
}

fn with_tool(scene: fn()) {
  scenarios.run(main, autostart: false, files: [("map", small_map)], scene)
}

fn refusal(exit_code: u8, message: Str) -> CommandResult {
  CommandResult { exit_code, stderr: "patches: {message}\n" }
}

fn spacing_refusal(line: Int) -> CommandResult {
  refusal(
    1,
    "line {line}: uneven spacing: indent all rows alike, divide all plots alike "
      + "(by nothing, one space or one tab), and write ? for a gap",
  )
}

test "a map is read from a file or from standard input" with scenarios {
  with_tool(() => {
    from_file = run_command("--threshold 0.05 map")
    expect from_file.exit_code == 0 and from_file.stderr == ""
    expect from_file.stdout.contains("Along rows, 2 or more pairs: 2 in 56\n")
    expect run_command("-t 0.05 -", input: small_map) == from_file
  })
}

test "the threshold decides the verdict" with scenarios {
  with_tool(() => {
    expect run_command("-t 1/28 map").stdout.contains("Along rows: CLUSTERED\n")
    expect run_command("-t 0.0357 map").stdout.contains("Along rows: no clustering shown\n")
  })
}

test "a solid patch is clustered in both directions, with a tiny chance" with scenarios {
  with_tool(() => {
    write_file("map", "........\n.####...\n.####...\n.####.?.\n" + "........\n".repeat(3))
    expect run_command("-t .001 map") == printing("solid-patch.txt")
  })
}

test "the exact chance decides, and not the short one that's rounded up" with scenarios {
  with_tool(() => {
    expect run_command("-t 5% -t 0.035715 map") == printing("threshold-below-short-chance.txt")
  })
}

test "the counts are listed on request" with scenarios {
  with_tool(() => {
    expect not run_command("-t 0.05 map").stdout.contains("Total")
    expect run_command("-t 0.05 --counts map").stdout.ends_with("Total          56\n")
  })
}

test "no odds are shown until a valid threshold is chosen" with scenarios {
  with_tool(() => {
    expect run_command("map") == refusal(2, "--threshold is needed (see --help)")
    expect run_command("-t 5 map") == refusal(
      2,
      "--threshold must be above 0 and below 1, written like 0.05 or 1/20 (see --help)",
    )
  })
}

test "the threshold that's shown is the one that decides, even if two are given" with scenarios {
  with_tool(() => {
    expect run_command("-t 0.5 -t 0.01 map") == run_command("-t 0.01 map")
    expect run_command("-t 0.01 -t .50 map").stdout.contains("Threshold: .50 for each direction\n")
  })
}

test "a malformed map is refused, with its line" with scenarios {
  with_tool(() => {
    (map, message) = each(
      ("", "the map has no plots"),
      (".x", "line 1: 'x' isn't a plot: write . for healthy, # for stressed or ? for unobserved"),
      (".........", "line 1: the row has 9 plots, and the limit is 8"),
      ("..\n.", "line 2: the row has 1 plot, but the first has 2"),
      (".\n\n.", "line 2: a blank line between rows: remove it, or write a row of ? for a gap"),
    )
    expect run_command("-t 0.05 -", input: map) == refusal(1, message)
  })
}

test "a spreadsheet's empty column isn't closed up to make a patch" with scenarios {
  with_tool(() => {
    map = "#\t\t#\n".repeat(3) + ".\t\t.\n".repeat(3)
    expect run_command("-t 0.05 -", input: map)
      == refusal(1, "line 1: an empty cell: remove the extra tab, or write ? for a gap")
  })
}

test "a track that's left blank isn't closed up to make a patch" with scenarios {
  with_tool(() => {
    map = "#   #\n".repeat(3) + ".   .\n".repeat(3)
    expect run_command("-t 0.05 -", input: map) == spacing_refusal(1)

    marked = run_command("-t 0.05 -", input: map.replace("   ", " ? "))
    expect marked.exit_code == 0
    expect marked.stdout.contains("Along rows, 0 or more pairs: 924 in 924\n")
    expect marked.stdout.contains("Across rows, 4 or more pairs: 72 in 924\n")
  })
}

test "a map that isn't evenly spaced is refused, with the first line that isn't" with scenarios {
  with_tool(() => {
    (map, line) = each(
      ("# # .\n  # # .\n. . .\n", 2),
      (" #\n #\n#\n", 3),
      ("## ##\n## ##\n.. ..\n.. ..\n", 1),
      (".... ....", 1),
      ("\n# . #\n. . #\n#.#\n", 4),
      ("##\t.\n.\t##\n", 1),
      (". #\n?\t. ", 2),
    )
    expect run_command("-t 0.05 -", input: map) == spacing_refusal(line)
  })
}

test "an evenly spaced map gets the same report as when it's packed" with scenarios {
  with_tool(() => {
    (map, packed, odds) = each(
      ("\n   # # # .  \r\n   . . ? .\r\n   . . . .\t\r\n \r\n", "###.\n..?.\n....", "4 in 165"),
      (" #\t #\t.\t\t\n . \t? \t .\n .\t.\t#\n", "##.\n.?.\n..#", "22 in 56"),
    )
    spaced = run_command("-t 0.05 -", input: map)
    expect spaced.exit_code == 0 and spaced.stdout.contains(" or more pairs: {odds}\n  Across")
    expect spaced == run_command("-t 0.05 -", input: packed)
  })
}

test "a character that looks like a space is named by its code" with scenarios {
  with_tool(() => {
    expect run_command("-t 0.05 -", input: "#\u{a0}#") == refusal(
      1,
      "line 1: '\u{a0}' (U+00A0) isn't a plot: "
        + "write . for healthy, # for stressed or ? for unobserved",
    )
  })
}

test "a stray character in the first row is named ahead of an empty row above it" with scenarios {
  with_tool(() => {
    expect run_command("-t 0.05 -", input: "\t\n#\u{a0}#\n..\n") == refusal(
      1,
      "line 2: '\u{a0}' (U+00A0) isn't a plot: "
        + "write . for healthy, # for stressed or ? for unobserved",
    )
  })
}

test "a blank line is named ahead of a wide row below it and uneven spacing above" with scenarios {
  with_tool(() => {
    expect run_command("-t 0.05 -", input: "#  #\n. .\n\n\n.........\n")
      == refusal(1, "line 3: a blank line between rows: remove it, or write a row of ? for a gap")
  })
}

test "a file that's missing or isn't text is refused" with scenarios {
  with_tool(() => {
    expect run_command("-t 0.05 lost") == refusal(2, "\"lost\": no such file or folder")
    write_file("photo", [0xff, 0xd8])
    expect run_command("-t 0.05 photo") == refusal(1, "the map isn't UTF-8 text")
  })
}

test "a reader that goes away ends the tool with 141" with scenarios {
  with_tool(() => {
    process = start_command("-t 0.05 map")
    process.close_output()
    expect process.wait_for_exit(1m) == 141
  })
}

// ## Zones

fn run_zoned(options: Str, map: Str, zone_map: Str) -> CommandResult {
  write_file("map", map)
  write_file("zones", zone_map)
  run_command("{options} --zones zones map")
}

test "with zones, the odds and the counts keep each zone's stressed plots" with scenarios {
  with_tool(() => {
    map = "# # .\n# . .\n"
    zone_map = "A A A\nB B B\n"
    stdout = """
         1 2 3    Plots: 3 healthy, 3 stressed, 0 unobserved
      1  #-# .    Threshold: 0.05 for each direction
         |        Zones: 2
      2  # . .
                  Along rows: no clustering shown
                    Stressed pairs: 1
                    Chance of 1 or more: just under 0.6667

                  Across rows: no clustering shown
                    Stressed pairs: 1
                    Chance of 1 or more: just under 0.6667

      # stressed   . healthy   ? unobserved   - pair along a row   | pair across rows

         1 2 3    Zone A: 1 healthy, 2 stressed, 0 unobserved
      1  A A A    Zone B: 2 healthy, 1 stressed, 0 unobserved
      2  B B B

      Exact odds, among all placements that keep each zone's number of stressed plots:
        Along rows, 1 or more pairs: 6 in 9
        Across rows, 1 or more pairs: 6 in 9

      Along rows:
      Pairs  Placements
          0           3
          1           6  <- this field
      Total           9

      Across rows:
      Pairs  Placements
          0           3
          1           6  <- this field
      Total           9

      """
    expect run_zoned("--threshold 0.05 --counts", map, zone_map) == CommandResult { stdout }
  })
}

test "a wet end isn't taken for patches" with scenarios {
  with_tool(() => {
    map = ". . . . # # # .\n. . . . . # # #\n# # . . . # . .\n. # . . . # # .\n"
      + ". . . . . . . .\n. . . . . . # .\n. . . . . . . .\n. . . . . . . .\n"
      + ". . . . . . . .\n. . . . . . . .\n. # . . . . . .\n. . . . . . . .\n"
    zone_map = "WWWWWWWW\n".repeat(4) + "DDDDDDDD\n".repeat(8)
    stdout = """
          1 2 3 4 5 6 7 8    Plots: 82 healthy, 14 stressed, 0 unobserved
       1  . . . . #-#-# .    Threshold: 0.05 for each direction
                    | |      Zones: 2
       2  . . . . . #-#-#
                    |        Along rows: no clustering shown
       3  #-# . . . # . .      Stressed pairs: 6
            |       |          Chance of 6 or more: just under 0.09115
       4  . # . . . #-# .
                             Across rows: no clustering shown
       5  . . . . . . . .      Stressed pairs: 5
                               Chance of 5 or more: just under 0.1765
       6  . . . . . . # .

       7  . . . . . . . .

       8  . . . . . . . .

       9  . . . . . . . .

      10  . . . . . . . .

      11  . # . . . . . .

      12  . . . . . . . .

      # stressed   . healthy   ? unobserved   - pair along a row   | pair across rows

          1 2 3 4 5 6 7 8    Zone D: 62 healthy, 2 stressed, 0 unobserved
       1  W W W W W W W W    Zone W: 20 healthy, 12 stressed, 0 unobserved
       2  W W W W W W W W
       3  W W W W W W W W
       4  W W W W W W W W
       5  D D D D D D D D
       6  D D D D D D D D
       7  D D D D D D D D
       8  D D D D D D D D
       9  D D D D D D D D
      10  D D D D D D D D
      11  D D D D D D D D
      12  D D D D D D D D

      Exact odds, among all placements that keep each zone's number of stressed plots:
        Along rows, 6 or more pairs: 41,489,943,264 in 455,198,365,440
        Across rows, 5 or more pairs: 80,337,448,072 in 455,198,365,440

      """
    expect run_zoned("--threshold 0.05", map, zone_map) == CommandResult { stdout }
  })
}

test "the zones can come from standard input, and needn't touch or be observed" with scenarios {
  with_tool(() => {
    write_file("map", ". # . .\n. # . ?\n. # ? .\n? . . .\n")
    zone_map = "A\tA\tA\tA\nB\tB\tB\t?\nA\tA\tA\tA\nC\tB\tB\tB\n"
    stdout = """
         1 2 3 4    Plots: 10 healthy, 3 stressed, 3 unobserved
      1  . # . .    Threshold: 1/63 for each direction
           |        Zones: 3
      2  . # . ?
           |        Along rows: no clustering shown
      3  . # ? .      Stressed pairs: 0
                      Chance of 0 or more: 1
      4  ? . . .
                    Across rows: CLUSTERED
                      Stressed pairs: 2
                      Chance of 2 or more: just under 0.01588

      # stressed   . healthy   ? unobserved   - pair along a row   | pair across rows

         1 2 3 4    Zone A: 5 healthy, 2 stressed, 1 unobserved
      1  A A A A    Zone B: 5 healthy, 1 stressed, 0 unobserved
      2  B B B ?    Zone C: 0 healthy, 0 stressed, 1 unobserved
      3  A A A A
      4  C B B B

      Exact odds, among all placements that keep each zone's number of stressed plots:
        Along rows, 0 or more pairs: 126 in 126
        Across rows, 2 or more pairs: 2 in 126

      """
    expect run_command("--threshold 1/63 --zones - map", input: zone_map)
      == CommandResult { stdout }
  })
}

test "a single zone gives the odds that no zones do" with scenarios {
  with_tool(() => {
    map = "###.\n..?.\n....\n"
    zone_map = "ZZZZ\nZZZZ\nZZZZ\n"
    stdout = """
         1 2 3 4    Plots: 8 healthy, 3 stressed, 1 unobserved
      1  #-#-# .    Threshold: 0.05 for each direction
                    Zones: 1
      2  . . ? .
                    Along rows: CLUSTERED
      3  . . . .      Stressed pairs: 2
                      Chance of 2 or more: just under 0.02425

                    Across rows: no clustering shown
                      Stressed pairs: 0
                      Chance of 0 or more: 1

      # stressed   . healthy   ? unobserved   - pair along a row   | pair across rows

         1 2 3 4    Zone Z: 8 healthy, 3 stressed, 1 unobserved
      1  Z Z Z Z
      2  Z Z Z Z
      3  Z Z Z Z

      Exact odds, among all placements that keep each zone's number of stressed plots:
        Along rows, 2 or more pairs: 4 in 165
        Across rows, 0 or more pairs: 165 in 165

      """
    expect run_zoned("--threshold 0.05", map, zone_map) == CommandResult { stdout }
  })
}

test "zones at the limit of 20,000 are counted, and their lines may outrun the map" with scenarios {
  with_tool(() => {
    map = "##.#.#..\n##..##..\n.###.#..\n#.#.#.#.\n#.#..##.\n...#....\n"
    zone_map = "AAAAAAAA\nBBBBBBBB\nCCCCCCCC\nDDDDDDDD\nEEFFGGHH\nIIIIIIII\n"
    stdout = """
         1 2 3 4 5 6 7 8    Plots: 27 healthy, 21 stressed, 0 unobserved
      1  #-# . # . # . .    Threshold: 0.05 for each direction
         | |       |        Zones: 9
      2  #-# . . #-# . .
           |       |        Along rows: no clustering shown
      3  . #-#-# . # . .      Stressed pairs: 6
             |                Chance of 6 or more: just under 0.79
      4  # . # . # . # .
         |   |       |      Across rows: no clustering shown
      5  # . # . . #-# .      Stressed pairs: 9
                              Chance of 9 or more: 0.5
      6  . . . # . . . .

      # stressed   . healthy   ? unobserved   - pair along a row   | pair across rows

         1 2 3 4 5 6 7 8    Zone A: 4 healthy, 4 stressed, 0 unobserved
      1  A A A A A A A A    Zone B: 4 healthy, 4 stressed, 0 unobserved
      2  B B B B B B B B    Zone C: 4 healthy, 4 stressed, 0 unobserved
      3  C C C C C C C C    Zone D: 4 healthy, 4 stressed, 0 unobserved
      4  D D D D D D D D    Zone E: 1 healthy, 1 stressed, 0 unobserved
      5  E E F F G G H H    Zone F: 1 healthy, 1 stressed, 0 unobserved
      6  I I I I I I I I    Zone G: 1 healthy, 1 stressed, 0 unobserved
                            Zone H: 1 healthy, 1 stressed, 0 unobserved
                            Zone I: 7 healthy, 1 stressed, 0 unobserved

      Exact odds, among all placements that keep each zone's number of stressed plots:
        Along rows, 6 or more pairs: 2,427,880,000 in 3,073,280,000
        Across rows, 9 or more pairs: 1,536,640,000 in 3,073,280,000

      """
    expect run_zoned("--threshold 0.05", map, zone_map) == CommandResult { stdout }
  })
}

test "a field with nothing observed may have a zone map with no letter" with scenarios {
  with_tool(() => {
    expect run_zoned("-t 0.99", "??\n??\n", "??\n??\n") == printing("nothing-observed.txt")
  })
}

test "zones that are too much to count are refused" with scenarios {
  with_tool(() => {
    map = "#.#.#.#.\n#.#.#.#.\n#.#.#.#.\n#.#.#...\n"
    expect run_zoned("-t 0.05", map, "AABBCCDD\nEEFFGGHH\nIIJJKKLL\nMMNNOOOO\n") == refusal(
      1,
      "zones: too much to count: adding one to each zone's number of stressed plots and "
        + "multiplying those gives over 20,000, so try merging zones",
    )
  })
}

test "a zone map that doesn't fit is refused" with scenarios {
  with_tool(() => {
    (zone_map, message) = each(
      (
        "A A A\nB ? B\n",
        "line 2: the plot in column 2 was observed, so it needs a letter and not ?",
      ),
      (
        "A A\nA B\nB B\n",
        "the zone map is 3 rows by 2 columns, but the field is 2 rows by 3 columns",
      ),
      ("AAA\nBB\n", "line 2: the row has 2 plots, but the first has 3"),
      ("", "the map has no plots"),
    )
    expect run_zoned("-t 0.05", "# # .\n# . .\n", zone_map) == refusal(1, "zones: {message}")
  })
}

test "if both maps are malformed, the field's gets the message that it would alone" with scenarios {
  with_tool(() => {
    expect run_zoned("-t 0.05", "..\n.", "x")
      == refusal(1, "line 2: the row has 1 plot, but the first has 2")
  })
}

test "a zone file that's missing, isn't text or shares standard input is refused" with scenarios {
  with_tool(() => {
    expect run_command("-t 0.05 --zones lost map")
      == refusal(2, "zones: \"lost\": no such file or folder")
    write_file("photo", [0xff, 0xd8])
    expect run_command("-t 0.05 --zones photo map") == refusal(1, "zones: the map isn't UTF-8 text")
    expect run_command("-t 0.05 --zones - -", input: small_map)
      == refusal(2, "the map and --zones can't both be standard input (see --help)")
  })
}

test "a missing zone file is named ahead of a malformed map" with scenarios {
  with_tool(() => {
    write_file("map", "#x\n..\n")
    expect run_command("-t 0.05 --zones lost map")
      == refusal(2, "zones: \"lost\": no such file or folder")
  })
}

test "the last zone file is used, and an earlier one isn't read" with scenarios {
  with_tool(() => {
    expected = run_zoned("-t 0.05", small_map, "AAB\nAAB\nAAB")
    expect expected.exit_code == 0
    expect run_command("-t 0.05 --zones lost --zones zones map") == expected
    expect run_command("-t 0.05 --zones - --zones zones -", input: small_map) == expected
  })
}

// ## Skipped rows

test "the headlands are left out of the report" with scenarios {
  with_tool(() => {
    map = "######..\n#...#...\n........\n..#..?..\n......#.\n........\n"
      + ".##.....\n........\n.....#..\n#.......\n.#####..\n..######\n"
    write_file("map", map)
    stdout = """
          1 2 3 4 5 6 7 8    Plots: 63 healthy, 8 stressed, 1 unobserved
       2  # . . . # . . .    Threshold: 0.05 for each direction
                             Skipped rows: 1,11-12
       3  . . . . . . . .
                             Along rows: no clustering shown
       4  . . # . . ? . .      Stressed pairs: 1
                               Chance of 1 or more: just under 0.53
       5  . . . . . . # .
                             Across rows: no clustering shown
       6  . . . . . . . .      Stressed pairs: 0
                               Chance of 0 or more: 1
       7  . #-# . . . . .

       8  . . . . . . . .

       9  . . . . . # . .

      10  # . . . . . . .

      # stressed   . healthy   ? unobserved   - pair along a row   | pair across rows

      Exact odds, among all placements of the stressed plots on the observed ones:
        Along rows, 1 or more pairs: 5,637,975,286 in 10,639,125,640
        Across rows, 0 or more pairs: 10,639,125,640 in 10,639,125,640

      """
    expect run_command("-t 0.05 --skip-rows 1,11-12 map") == CommandResult { stdout }
  })
}

test "the last list is used, and its items may overlap and come in any order" with scenarios {
  with_tool(() => {
    map = "# ? #\n# # #\n# # .\n# . .\n? . #\n"
    stdout = """
         1 2 3    Plots: 3 healthy, 3 stressed, 0 unobserved
      3  #-# .    Threshold: 1/2 for each direction
         |        Skipped rows: 5,1-2,2
      4  # . .
                  Along rows: no clustering shown
                    Stressed pairs: 1
                    Chance of 1 or more: 0.7

                  Across rows: no clustering shown
                    Stressed pairs: 1
                    Chance of 1 or more: 0.6

      # stressed   . healthy   ? unobserved   - pair along a row   | pair across rows

      Exact odds, among all placements of the stressed plots on the observed ones:
        Along rows, 1 or more pairs: 14 in 20
        Across rows, 1 or more pairs: 12 in 20

      Along rows:
      Pairs  Placements
          0           6
          1          12  <- this field
          2           2
      Total          20

      Across rows:
      Pairs  Placements
          0           8
          1          12  <- this field
      Total          20

      """
    earlier = each("9", "x")
    expect run_command("-t 1/2 --counts --skip-rows {earlier} --skip-rows 5,1-2,2 -", input: map)
      == CommandResult { stdout }
  })
}

test "a letter that's only in skipped rows isn't a zone" with scenarios {
  with_tool(() => {
    map = "####\n##..\n.#.?\n...#\n#.##\n"
    zone_map = "HHHH\nWWWW\nWWDD\nDDDD\nDDDD\n"
    stdout = """
         1 2 3 4    Plots: 7 healthy, 4 stressed, 1 unobserved
      2  #-# . .    Threshold: 0.1 for each direction
           |        Zones: 2
      3  . # . ?    Skipped rows: 1,5

      4  . . . #    Along rows: no clustering shown
                      Stressed pairs: 1
                      Chance of 1 or more: 0.73

                    Across rows: no clustering shown
                      Stressed pairs: 1
                      Chance of 1 or more: 0.58

      # stressed   . healthy   ? unobserved   - pair along a row   | pair across rows

         1 2 3 4    Zone D: 4 healthy, 1 stressed, 1 unobserved
      2  W W W W    Zone W: 3 healthy, 3 stressed, 0 unobserved
      3  W W D D
      4  D D D D

      Exact odds, among all placements that keep each zone's number of stressed plots:
        Along rows, 1 or more pairs: 73 in 100
        Across rows, 1 or more pairs: 58 in 100

      """
    expect run_zoned("-t 0.1 --skip-rows 1,5", map, zone_map) == CommandResult { stdout }
  })
}

test "the limit of 20,000 goes by the stressed plots that remain" with scenarios {
  with_tool(() => {
    map = "########\n########\n........\n........\n........\n"
      + "........\n........\n........\n##......\n#.......\n"
    zone_map = "ABCDEFGH\nIJKLMNOP\nZZZZZZZZ\nZZZZZZZZ\nZZZZZZZZ\n"
      + "ZZZZZZZZ\nZZZZZZZZ\nZZZZZZZZ\nZZZZZZZZ\nZZZZZZZZ\n"
    stdout = """
         1 2 3 4 5 6 7 8    Plots: 14 healthy, 2 stressed, 0 unobserved
      8  . . . . . . . .    Threshold: 0.05 for each direction
                            Zones: 1
      9  #-# . . . . . .    Skipped rows: 1-7,10

                            Along rows: no clustering shown
                              Stressed pairs: 1
                              Chance of 1 or more: just under 0.1167

                            Across rows: no clustering shown
                              Stressed pairs: 0
                              Chance of 0 or more: 1

      # stressed   . healthy   ? unobserved   - pair along a row   | pair across rows

         1 2 3 4 5 6 7 8    Zone Z: 14 healthy, 2 stressed, 0 unobserved
      8  Z Z Z Z Z Z Z Z
      9  Z Z Z Z Z Z Z Z

      Exact odds, among all placements that keep each zone's number of stressed plots:
        Along rows, 1 or more pairs: 14 in 120
        Across rows, 0 or more pairs: 120 in 120

      """
    expect run_zoned("-t 0.05 --skip-rows 1-7,10", map, zone_map) == CommandResult { stdout }
    expect run_zoned("-t 0.05 --skip-rows 3-7,10", map, zone_map).stderr
      .contains("too much to count")
    expect run_zoned("-t 0.05 --skip-rows 11", map, zone_map).exit_code == 2
  })
}

test "a tramline isn't closed up to make a patch" with scenarios {
  with_tool(() => {
    report = run_command("-t 0.05 --skip-rows 2 -", input: "###...\n######\n###...\n").stdout
    expect report.contains("\n1  #-#-# . . .    Threshold: 0.05 for each direction\n")
    expect report.contains("\n                  Skipped rows: 2\n3  #-#-# . . .\n")
    expect report.contains("Across rows: no clustering shown\n")
    expect report.ends_with("Across rows, 0 or more pairs: 924 in 924\n")
  })
}

test "the rows on either side of a skipped one aren't neighbors in any placement" with scenarios {
  with_tool(() => {
    write_file("map", "##\n..\n##\n..\n")
    stdout = """
         1 2    Plots: 2 healthy, 4 stressed, 0 unobserved
      1  #-#    Threshold: 0.2 for each direction
                Skipped rows: 2
      3  #-#
                Along rows: CLUSTERED
      4  . .      Stressed pairs: 2
                  Chance of 2 or more: 0.2

                Across rows: no clustering shown
                  Stressed pairs: 0
                  Chance of 0 or more: 1

      # stressed   . healthy   ? unobserved   - pair along a row   | pair across rows

      Exact odds, among all placements of the stressed plots on the observed ones:
        Along rows, 2 or more pairs: 3 in 15
        Across rows, 0 or more pairs: 15 in 15

      Along rows:
      Pairs  Placements
          0           0
          1          12
          2           3  <- this field
      Total          15

      Across rows:
      Pairs  Placements
          0           4  <- this field
          1          10
          2           1
      Total          15

      """
    expect run_command("-t 0.2 --counts --skip-rows 2 map") == CommandResult { stdout }
  })
}

test "zones and counts go by the rows on either side of a tramline" with scenarios {
  with_tool(() => {
    map = "#.#\n##.\n###\n#?.\n.#.\n..#\n"
    expect run_zoned("-t 0.25 --counts --skip-rows 3", map, "AAB\nAAB\nTTT\nA?B\nABB\nBBB\n")
      == printing("zones-and-tramline.txt")
  })
}

test "a list that's empty or malformed is refused before the map is read" with scenarios {
  with_tool(() => {
    list = each("3-2", "", "0", "1,", "-1", "1-2-3", "x")
    expect run_command("-t 0.05 --skip-rows={list} {each("map", "lost")}") == refusal(
      2,
      "--skip-rows must list rows from 1 up, or ranges from low to high, "
        + "written like 1,11-12 (see --help)",
    )
  })
}

test "a row that the map doesn't have is refused, and so is a list that leaves none"
    with scenarios {
  with_tool(() => {
    expect run_command("-t 0.05 --skip-rows 3-4 -", input: "\n##.\n.#.\n...\n")
      == refusal(2, "--skip-rows names row 4, but the map has 3 rows")
    expect run_command("-t 0.05 --skip-rows 1,2-3 -", input: "##.\n.#.\n...\n")
      == refusal(2, "--skip-rows leaves no row of the map")
  })
}

test "both files are checked whole, and ahead of the rows that the list names" with scenarios {
  with_tool(() => {
    options = "-t 0.05 --skip-rows {each("1", "4", "1-3", "1-99999999999999999999")}"
    expect run_command("{options} -", input: "#x.\n.#.\n...\n") == refusal(
      1,
      "line 1: 'x' isn't a plot: write . for healthy, # for stressed or ? for unobserved",
    )
    expect run_zoned(options, small_map, "A?A\nAAA\nAAA") == refusal(
      1,
      "zones: line 1: the plot in column 2 was observed, so it needs a letter and not ?",
    )
    expect run_zoned(options, small_map, "AAA\nAAA") == refusal(
      1,
      "zones: the zone map is 2 rows by 3 columns, but the field is 3 rows by 3 columns",
    )
  })
}

test "maps that differ only in their skipped rows get the same report" with scenarios {
  with_tool(() => {
    options = "-t 0.05 --counts --skip-rows 3"
    expected = run_zoned(options, "##.\n#?.\n...\n#..", "AAB\nAAB\nAAB\nAAB")
    (row, letters) = each(("###", "AAB"), ("???", "???"), ("#?.", "XYZ"))
    expect expected.exit_code == 0
    expect run_zoned(options, "##.\n#?.\n{row}\n#..", "AAB\nAAB\n{letters}\nAAB") == expected
  })
}

// ## An empty first row

fn empty_row(line: Int) -> Text {
  "line {line}: an empty row above the map: remove it, or write ? for each of its plots"
}

const below_headland = "#\t#\t#\t#\n.\t.\t.\t.\n.\t.\t.\t.\n.\t.\t.\t.\n"

test "a spreadsheet's empty first row is refused, whether or not rows are skipped" with scenarios {
  with_tool(() => {
    write_file("map", "\t\t\t\n{below_headland}")
    expect run_command("-t 0.05 {each("--skip-rows 1 map", "map")}") == refusal(1, empty_row(1))
  })
}

test "a headland that's written with ? is skipped, and the patch below it is found" with scenarios {
  with_tool(() => {
    write_file("map", "?\t?\t?\t?\n{below_headland}")
    stdout = """
         1 2 3 4    Plots: 12 healthy, 4 stressed, 0 unobserved
      2  #-#-#-#    Threshold: 0.05 for each direction
                    Skipped rows: 1
      3  . . . .
                    Along rows: CLUSTERED
      4  . . . .      Stressed pairs: 3
                      Chance of 3 or more: just under 0.002198
      5  . . . .
                    Across rows: no clustering shown
                      Stressed pairs: 0
                      Chance of 0 or more: 1

      # stressed   . healthy   ? unobserved   - pair along a row   | pair across rows

      Exact odds, among all placements of the stressed plots on the observed ones:
        Along rows, 3 or more pairs: 4 in 1,820
        Across rows, 0 or more pairs: 1,820 in 1,820

      """
    expect run_command("-t 0.05 --skip-rows 1 map") == CommandResult { stdout }
  })
}

test "the first line with a tab above the map is the one that's named" with scenarios {
  with_tool(() => {
    write_file("map", "\u{feff}\r\n \t \r\n\t\r\n#\t#\r\n.\t.\r\n")
    expect run_command("-t 0.05 map") == refusal(1, empty_row(2))
  })
}

test "a zone map's empty first row is refused too" with scenarios {
  with_tool(() => {
    expect run_zoned("-t 0.05", "##.\n#..\n", "\t\t\nA\tA\tA\nB\tB\tB\n")
      == refusal(1, "zones: {empty_row(1)}")
  })
}

test "blank lines are ignored above the map if they have no tab, and below it" with scenarios {
  with_tool(() => {
    write_file("map", "\n  \n#\t#\t#\n#\t#\t.\n.\t.\t.\n.\t?\t.\n\t\t\n\t\t\n")
    stdout = """
         1 2 3    Plots: 6 healthy, 2 stressed, 1 unobserved
      2  #-# .    Threshold: 0.05 for each direction
                  Skipped rows: 1
      3  . . .
                  Along rows: no clustering shown
      4  . ? .      Stressed pairs: 1
                    Chance of 1 or more: just under 0.1429

                  Across rows: no clustering shown
                    Stressed pairs: 0
                    Chance of 0 or more: 1

      # stressed   . healthy   ? unobserved   - pair along a row   | pair across rows

      Exact odds, among all placements of the stressed plots on the observed ones:
        Along rows, 1 or more pairs: 4 in 28
        Across rows, 0 or more pairs: 28 in 28

      """
    expect run_command("-t 0.05 --skip-rows 1 map") == CommandResult { stdout }
  })
}

// ## The command line

const list_advice = ", and --skip-rows takes one list with no spaces, such as 1,11-12"

fn miscount(how: Str, advice: Str) -> CommandResult {
  refusal(2, "too {how} arguments for MAP: expected 1{advice} (see --help)")
}

test "a second map is refused" with scenarios {
  with_tool(() => {
    write_file("map", "##\n..\n")
    expect run_command("-t 0.05 map map") == miscount("many", "")
  })
}

test "a list that has a space or is left out gets a message about --skip-rows" with scenarios {
  with_tool(() => {
    write_file("map", "##.\n.#.\n...\n...\n")
    expect run_command("-t 0.05 --skip-rows 1, 4 map") == miscount("many", list_advice)
    expect run_command("-t 0.05 --skip-rows map") == miscount("few", list_advice)
  })
}

test "a wrong number of arguments names --skip-rows just when that was given" with scenarios {
  with_tool(() => {
    // The last two only look like the option: one is a zone file, and the other an argument.
    (words, arguments, is_given) = each(
      ("--skip-rows 1", 0, true),
      ("--skip-rows=1", 0, true),
      ("--skip-rows=", 0, true),
      ("--skip-rows 1 , 3", 2, true),
      ("--skip-rows=1 - 3", 2, true),
      ("--skip-rows 1 --counts --skip-rows 2, 3", 1, true),
      ("--skip-rows 1 --", 0, true),
      ("--counts", 0, false),
      ("--zones=--skip-rows", 0, false),
      ("-- --skip-rows", 1, false),
    )
    before = each(0..=2)
    after = each(0..=2)
    total = before + arguments + after
    if total == 1 { return }
    expect run_command("-t 0.05 {"map ".repeat(before)}{words}{" map".repeat(after)}")
      == miscount(if total == 0 { "few" } else { "many" }, if is_given { list_advice } else { "" })
  })
}

test "the help says that MAP may be -" with scenarios {
  with_tool(() => {
    expect run_command("--help").stdout.contains(
      " a line for each row: . healthy, # stressed, ? unobserved (- for standard input)\n"
    )
  })
}

test "the help offers - for just the arguments and options that read standard input"
    with scenarios {
  with_tool(() => {
    entries = run_command("--help").stdout
      .lines()
      .filter(line => line.starts_with("  "))
      .map(line => "{line}")
    expect not entries.is_empty()
    for entry in entries {
      name = entry.words().first() else panic("an entry begins with its name")
      words: Text = if name.starts_with("-") { "{name.trim_suffix(",")} - map" } else { "-" }
      was_read = run_command("-t 0.05 {words}", input: "x").stderr.contains("line 1: 'x'")
      expect (entry, entry.contains("(- for standard input")) == (entry, was_read)
    }
  })
}
