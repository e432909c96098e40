// These tests run the real main on a simulated machine.
import server/scenarios { CommandResult, run_command, start_command, write_file }

const small_map = "###\n.?.\n...\n"

fn with_tool(scene: fn()) {
  scenarios.run(main, autostart: false, files: [("map", small_map)], scene)
}

fn refusal(exit_code: u8, message: Str) -> CommandResult {
  CommandResult { exit_code, stderr: "patches: {message}\n" }
}

fn spacing_refusal(line: Int) -> CommandResult {
  refusal(
    1,
    "line {line}: uneven spacing: indent all rows alike, divide all plots alike "
      + "(by nothing, one space or one tab), and write ? for a gap",
  )
}

test "a map is read from a file or from standard input" with scenarios {
  with_tool(() => {
    from_file = run_command("--threshold 0.05 map")
    expect from_file.exit_code == 0 and from_file.stderr == ""
    expect from_file.stdout.contains("Along rows, 2 or more pairs: 2 in 56\n")
    expect run_command("-t 0.05 -", input: small_map) == from_file
  })
}

test "the threshold decides the verdict" with scenarios {
  with_tool(() => {
    expect run_command("-t 1/28 map").stdout.contains("Along rows: CLUSTERED\n")
    expect run_command("-t 0.0357 map").stdout.contains("Along rows: no clustering shown\n")
  })
}

test "the counts are listed on request" with scenarios {
  with_tool(() => {
    expect not run_command("-t 0.05 map").stdout.contains("Total")
    expect run_command("-t 0.05 --counts map").stdout.ends_with("Total          56\n")
  })
}

test "no odds are shown until a valid threshold is chosen" with scenarios {
  with_tool(() => {
    expect run_command("map") == refusal(2, "--threshold is needed (see --help)")
    expect run_command("-t 5 map") == refusal(
      2,
      "--threshold must be above 0 and below 1, written like 0.05 or 1/20 (see --help)",
    )
  })
}

test "the threshold that's shown is the one that decides, even if two are given" with scenarios {
  with_tool(() => {
    expect run_command("-t 0.5 -t 0.01 map") == run_command("-t 0.01 map")
    expect run_command("-t 0.01 -t .50 map").stdout.contains("Threshold: .50 for each direction\n")
  })
}

test "a malformed map is refused, with its line" with scenarios {
  with_tool(() => {
    (map, message) = each(
      ("", "the map has no plots"),
      (".x", "line 1: 'x' isn't a plot: write . for healthy, # for stressed or ? for unobserved"),
      (".........", "line 1: the row has 9 plots, and the limit is 8"),
      ("..\n.", "line 2: the row has 1 plot, but the first has 2"),
      (".\n\n.", "line 2: a blank line between rows: remove it, or write a row of ? for a gap"),
    )
    expect run_command("-t 0.05 -", input: map) == refusal(1, message)
  })
}

test "a spreadsheet's empty column isn't closed up to make a patch" with scenarios {
  with_tool(() => {
    map = "#\t\t#\n".repeat(3) + ".\t\t.\n".repeat(3)
    expect run_command("-t 0.05 -", input: map)
      == refusal(1, "line 1: an empty cell: remove the extra tab, or write ? for a gap")
  })
}

test "a track that's left blank isn't closed up to make a patch" with scenarios {
  with_tool(() => {
    map = "#   #\n".repeat(3) + ".   .\n".repeat(3)
    expect run_command("-t 0.05 -", input: map) == spacing_refusal(1)

    marked = run_command("-t 0.05 -", input: map.replace("   ", " ? "))
    expect marked.exit_code == 0
    expect marked.stdout.contains("Along rows, 0 or more pairs: 924 in 924\n")
    expect marked.stdout.contains("Across rows, 4 or more pairs: 72 in 924\n")
  })
}

test "a map that isn't evenly spaced is refused, with the first line that isn't" with scenarios {
  with_tool(() => {
    (map, line) = each(
      ("# # .\n  # # .\n. . .\n", 2),
      (" #\n #\n#\n", 3),
      ("## ##\n## ##\n.. ..\n.. ..\n", 1),
      (".... ....", 1),
      ("\n# . #\n. . #\n#.#\n", 4),
      ("##\t.\n.\t##\n", 1),
      (". #\n?\t. ", 2),
    )
    expect run_command("-t 0.05 -", input: map) == spacing_refusal(line)
  })
}

test "an evenly spaced map gets the same report as when it's packed" with scenarios {
  with_tool(() => {
    (map, packed, odds) = each(
      ("\n   # # # .  \r\n   . . ? .\r\n   . . . .\t\r\n \r\n", "###.\n..?.\n....", "4 in 165"),
      (" #\t #\t.\t\t\n . \t? \t .\n .\t.\t#\n", "##.\n.?.\n..#", "22 in 56"),
    )
    spaced = run_command("-t 0.05 -", input: map)
    expect spaced.exit_code == 0 and spaced.stdout.contains(" or more pairs: {odds}\n  Across")
    expect spaced == run_command("-t 0.05 -", input: packed)
  })
}

test "a character that looks like a space is named by its code" with scenarios {
  with_tool(() => {
    expect run_command("-t 0.05 -", input: "#\u{a0}#") == refusal(
      1,
      "line 1: '\u{a0}' (U+00A0) isn't a plot: "
        + "write . for healthy, # for stressed or ? for unobserved",
    )
  })
}

test "a file that's missing or isn't text is refused" with scenarios {
  with_tool(() => {
    expect run_command("-t 0.05 lost") == refusal(2, "\"lost\": no such file or folder")
    write_file("photo", [0xff, 0xd8])
    expect run_command("-t 0.05 photo") == refusal(1, "the map isn't UTF-8 text")
  })
}

test "a reader that goes away ends the tool with 141" with scenarios {
  with_tool(() => {
    process = start_command("-t 0.05 map")
    process.close_output()
    expect process.wait_for_exit(1m) == 141
  })
}
