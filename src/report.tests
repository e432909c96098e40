import ./field

fn report(map: Str, written: Str, with_counts: Bool = false) -> Text {
  threshold = Threshold.read(written) else panic("the test's threshold is valid")
  of(field.parse(map), threshold, with_counts)
}

test "the verdicts stand beside the map, and the exact odds below it" {
  expect report("###\n.?.\n...", "0.05") == """
       1 2 3    Plots: 5 healthy, 3 stressed, 1 unobserved
    1  #-#-#    Threshold: 0.05 for each direction

    2  . ? .    Along rows: CLUSTERED
                  Stressed pairs: 2
    3  . . .      Chance of 2 or more: just under 0.03572

                Across rows: no clustering shown
                  Stressed pairs: 0
                  Chance of 0 or more: 1

    # stressed   . healthy   ? unobserved   - pair along a row   | pair across rows

    Exact odds, among all placements of the stressed plots on the observed ones:
      Along rows, 2 or more pairs: 2 in 56
      Across rows, 0 or more pairs: 56 in 56

    """
}

test "a map that's longer than the verdicts is drawn to its end" {
  text = report("#...\n".repeat(8), "1/1000")
  expect text.contains("Along rows: no clustering shown\n")
  expect text.contains("Across rows: CLUSTERED\n")
  expect text.contains("\n   |\n8  # . . .\n\n")
  expect text.contains("Across rows, 7 or more pairs: 4 in 10,518,300\n")
}

test "the counts follow the report, with their total and the field's own row marked" {
  map = "###\n.?.\n..."
  tables = """
    Along rows:
    Pairs  Placements
        0          34
        1          20
        2           2  <- this field
    Total          56

    Across rows:
    Pairs  Placements
        0          34  <- this field
        1          20
        2           2
    Total          56
    """
  expect report(map, "0.05", with_counts: true) == "{report(map, "0.05")}\n{tables}\n"
}
