# Patches or Scattered Plants

`patches` decides whether the stressed plots on a drone map are really clustered. It counts every way to place the same number of stressed plots on the observed ones, and reports the exact chance of making at least as many neighboring pairs as the map has, along rows and across them.

## Running it

Build it with `stet build -o patches`. Choose a threshold before you look at the odds, and run:

```
$ ./patches --threshold 0.05 examples/survey.txt
   1 2 3 4 5 6 7 8    Plots: 33 healthy, 12 stressed, 3 unobserved
1  . . . . . . . .    Threshold: 0.05 for each direction

2  . #-#-#-# . . .    Along rows: CLUSTERED
                        Stressed pairs: 6
3  . . . . . . ? .      Chance of 6 or more: just under 0.00759

4  . . . ? #-#-# .    Across rows: no clustering shown
               |        Stressed pairs: 1
5  # . . . . . # .      Chance of 1 or more: just under 0.9497

6  . . #-# ? # . .

# stressed   . healthy   ? unobserved   - pair along a row   | pair across rows

Exact odds, among all placements of the stressed plots on the observed ones:
  Along rows, 6 or more pairs: 218,287,431 in 28,760,021,745
  Across rows, 1 or more pairs: 27,312,868,033 in 28,760,021,745
```

- **The map** has a line for each row, with up to eight plots: `.` is healthy, `#` stressed and `?` unobserved. A byte order mark at the start is ignored. Give `-` as the file to read standard input.
- **The spacing** has to be even, or the map is refused. Divide all its plots in the same way: by nothing, by one space, or by one tab, as in a spreadsheet's export. Begin every row with the same number of spaces. Write `?` for a gap, and don't leave a blank or an empty cell. `# #` is always two neighbors, so a blank that leaves a map evenly spaced can't be noticed.
- **The threshold** is a decimal or a fraction between 0 and 1, such as `0.05` or `1/60`. It has no default. Each direction is held to it separately, so halve it for one limit on both.
- **`--counts`** also lists how many placements make each number of pairs.
- **The exit code** is 0 for a report, whatever its verdicts, 1 for a malformed map, 2 for a bad option or an unreadable file, and 3 if the report couldn't be written. If its reader closes the pipe early, as `head` does, it ends quietly with 141.

"No clustering shown" means that chance could explain the map, and not that the plots are known to be scattered.

A field can be any length, but the time grows with about the square of its plots times the square of its stressed plots. On four cores, 8 × 100 plots with 120 stressed take half a second, 8 × 250 with 200 take 3 seconds, and 8 × 500 with 400 take 40 seconds and 60 MB. A heavily stressed field is much slower: 8 × 250 with 1,000 take a minute and 270 MB.

## What's proved

These hold for every map and threshold, whenever the run finishes. The proofs go from the map's bytes and the threshold's text to the bytes that are printed.

**Reading** (src/threshold.stet, and src/field.stet and src/spacing.stet in the terms of src/map_format.stet)
- The threshold is exactly the number that was written. Every decimal or fraction between 0 and 1 that's written like `0.05`, `.05` or `1/20` is accepted, and nothing else.
- A map is accepted just when it's well formed: it has only the three marks, spaces and tabs, and at least one row, its rows have the same number of plots and at most eight, no blank line comes between them, no empty cell comes before a plot, and it's evenly spaced. The field then has just the plots that were written, each in its place.
- When a map is refused for one of those, it has that fault, on the line that was found. For spacing, that's the first line that breaks the rule.
- The rows of an accepted map line up as they were typed: if two rows have no tabs, neither has a blank before or between its plots where the other has a plot.

**The odds** (src/odds.stet and src/strip.stet, in the terms of src/placements.stet)
- The pairs found are the stressed plots that are side by side in a row, or one above the other in a column. Nothing links through an unobserved plot or around an edge.
- Each count, and the tail, is what listing every placement on the observed plots would give. That list has each placement once, and never makes an unobserved plot healthy or stressed.
- Each placement on the grid is counted once, with the pairs that it makes on the grid.
- The counts total exactly the number of ways to choose the stressed plots from the observed ones.
- Clustering is declared when the exact tail chance is at or below the threshold, and only then.
- It's never declared in a direction that has no pairs. If the stressed plots are placed at random, the chance of a false alarm in one direction is at most the threshold.

**The report** (src/report.stet in the terms of src/report_format.stet, src/chance.stet and src/drawing.stet)
- Each verdict, number of pairs, chance, line of exact odds and table belongs to the direction that it's printed under. The numbers of plots are the field's, and the threshold is shown as it was written.
- A table has every number of pairs from 0 to the most that a placement makes, with the field's own row marked.
- A short chance without "just under" is exact. With those words it's above the exact chance, by less than a thousandth of it.
- The marked map has each plot in its place, under its column's number and beside its row's, and a link between two plots just when they're stressed neighbors.

**The command** (src/main.stet)
- Once a well-formed map has been read, the command prints that report and exits with 0, unless writing fails. For any other map, it prints nothing to standard output and exits with 1.

## What's only tested

- Splitting the command line into options and reading the file or standard input, which Stet's libraries do, and the exit code 2 when either fails.
- The exit code when writing fails. The command is proved to return 3, but a closed pipe ends the run first, with 141.
- The wording of the error messages, including how a fault's line and numbers are written into them.
- The legend's words, and that the tables' columns line up.
- That a short chance is the least four-digit number that isn't below the exact one, has no trailing zeros, and has an exponent only below 0.000001.
- That a run finishes and doesn't crash. Indexes, overflow and the helpers' `require` lines are checked at run time where the compiler can't prove them, so a slip there would stop the run, and not give a wrong number.

The proofs rely on what Stet's libraries claim, as of big numbers and of splitting text into lines. In case a claim itself is wrong, the tests compare the odds and the printed report with trying every placement on small fields, and with a second method on large ones, and compare the map's reader with a second one on short texts. They also check that the plots of a spreadsheet or a typed map keep their places, whichever are left blank, and that a field reads the same however it's evenly divided and indented.
