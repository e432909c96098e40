# Patches or Scattered Plants

`patches` decides whether the stressed plots on a drone map are really clustered. It counts every way to place the same number of stressed plots on the observed ones, and reports the exact chance of making at least as many neighboring pairs as the map has, along rows and across them.

## Running it

Build it with `stet build -o patches`. Choose a threshold before you look at the odds, and run:

```
$ ./patches --threshold 0.05 examples/survey.txt
   1 2 3 4 5 6 7 8    Plots: 33 healthy, 12 stressed, 3 unobserved
1  . . . . . . . .    Threshold: 0.05 for each direction

2  . #-#-#-# . . .    Along rows: CLUSTERED
                        Stressed pairs: 6
3  . . . . . . ? .      Chance of 6 or more: just under 0.00759

4  . . . ? #-#-# .    Across rows: no clustering shown
               |        Stressed pairs: 1
5  # . . . . . # .      Chance of 1 or more: just under 0.9497

6  . . #-# ? # . .

# stressed   . healthy   ? unobserved   - pair along a row   | pair across rows

Exact odds, among all placements of the stressed plots on the observed ones:
  Along rows, 6 or more pairs: 218,287,431 in 28,760,021,745
  Across rows, 1 or more pairs: 27,312,868,033 in 28,760,021,745
```

- **The map** has a line for each row, with up to eight plots: `.` is healthy, `#` stressed and `?` unobserved. A byte order mark at the start is ignored. Give `-` as the file to read standard input.
- **The spacing** has to be even, or the map is refused. Divide all its plots in the same way: by nothing, by one space, or by one tab, as in a spreadsheet's export. Begin every row with the same number of spaces. Write `?` for a gap, and don't leave a blank or an empty cell. `# #` is always two neighbors, so a blank that leaves a map evenly spaced can't be noticed.
- **An empty first row** of a spreadsheet is refused, since dropping it would renumber the rows below: no line above the first row may have a tab. Lines there that are empty or have only spaces are ignored, and so are all blank lines after the last row. An empty row that leaves no tab can't be noticed, so write `?` for each plot of a headland that wasn't surveyed.
- **The threshold** is a decimal or a fraction between 0 and 1, such as `0.05` or `1/60`. It has no default. Each direction is held to it separately, so halve it for one limit on both.
- **`--counts`** also lists how many placements make each number of pairs.
- **The exit code** is 0 for a report, whatever its verdicts, 1 for a malformed map or refused zones, 2 for a bad option, rows that can't be skipped or an unreadable file, and 3 if the report couldn't be written. If its reader closes the pipe early, as `head` does, it ends quietly with 141.

"No clustering shown" means that chance could explain the map, and not that the plots are known to be scattered.

A field can be any length, but the time grows with about the square of its plots times the square of its stressed plots. On four cores, 8 × 100 plots with 120 stressed take half a second, 8 × 250 with 200 take 3 seconds, and 8 × 500 with 400 take 40 seconds and 60 MB. A heavily stressed field is much slower: 8 × 250 with 1,000 take a minute and 270 MB.

## Allowing for zones

A wet end, or strips of two varieties, can make one part of a field more stressed than the rest, and that alone looks like patches. `--zones FILE` asks whether there are patches beyond what such zones explain. It counts only the placements that keep each zone's number of stressed plots, on that zone's observed plots.

**Draw the zones from what was known before the survey, and never around the stressed plots.** A zone that's drawn around a patch explains it away, and the odds then mean nothing.

Without its zones, this field is called clustered in both directions. With them:

```
$ ./patches --threshold 0.05 --zones examples/wet-end-zones.txt examples/wet-end.txt
    1 2 3 4 5 6 7 8    Plots: 82 healthy, 14 stressed, 0 unobserved
 1  . . . . #-#-# .    Threshold: 0.05 for each direction
              | |      Zones: 2
 2  . . . . . #-#-#
              |        Along rows: no clustering shown
 3  #-# . . . # . .      Stressed pairs: 6
      |       |          Chance of 6 or more: just under 0.09115
 4  . # . . . #-# .
                       Across rows: no clustering shown
 5  . . . . . . . .      Stressed pairs: 5
                         Chance of 5 or more: just under 0.1765
 6  . . . . . . # .

 7  . . . . . . . .

 8  . . . . . . . .

 9  . . . . . . . .

10  . . . . . . . .

11  . # . . . . . .

12  . . . . . . . .

# stressed   . healthy   ? unobserved   - pair along a row   | pair across rows

    1 2 3 4 5 6 7 8    Zone D: 62 healthy, 2 stressed, 0 unobserved
 1  W W W W W W W W    Zone W: 20 healthy, 12 stressed, 0 unobserved
 2  W W W W W W W W
 3  W W W W W W W W
 4  W W W W W W W W
 5  D D D D D D D D
 6  D D D D D D D D
 7  D D D D D D D D
 8  D D D D D D D D
 9  D D D D D D D D
10  D D D D D D D D
11  D D D D D D D D
12  D D D D D D D D

Exact odds, among all placements that keep each zone's number of stressed plots:
  Along rows, 6 or more pairs: 41,489,943,264 in 455,198,365,440
  Across rows, 5 or more pairs: 80,337,448,072 in 455,198,365,440
```

- **The zone map** has a capital letter, A to Z, for each plot of the field. Plots with the same letter are one zone, whether or not they touch. An unobserved plot may have a letter, or `?` for no zone. The file follows the map's rules for lines, cells and spacing, but needn't be spaced as the map is. Give `-` to read it from standard input, unless the map is read from there.
- **Pairs** are the same as without zones, so two stressed neighbors are a pair even where a border runs between them. There are still just two tests, each of the whole field.
- **It's refused** if it's malformed, has another size than the field, or gives `?` for an observed plot.
- **The limit is 20,000.** Add one to each zone's number of stressed plots, and multiply those: four zones of ten make 11 × 11 × 11 × 11 = 14,641. Zones that make more than 20,000 are refused at once, so merge some.

The time grows with that product, with the field's length and with its stressed plots. On four cores, 8 × 40 plots with four zones of ten stressed take 2 to 5 seconds in bands or strips, and 3 to 11 seconds and 70 MB if the zones are mixed all over the field. Those mixed zones take 20 to 30 seconds on 8 × 200. Near the limit, 8 × 100 with two zones of 140 take 40 seconds and 900 MB.

**The limit of 20,000 bounds neither time nor memory, and nothing is printed until the count ends.** Both of these are within the limit, and a longer field can take more still. On four cores:

| Field | Zones | With zones | Without |
|-|-|-|-|
| 8 × 250 | two halves, with 99 and 199 stressed | 183 s, 1.3 GB | 9 s, 28 MB |
| 8 × 150 | the first 20 rows with 30 stressed, the rest with 600 | 94 s, 1.7 GB | 12 s, 76 MB |

## Skipping rows

Wheels stress the headlands, and any row that a tramline runs through, so those rows say nothing about patches. `--skip-rows LIST` leaves them out, and reports on the field that remains.

**Choose the rows before the survey, and never by how they look on the map.** Skipping a row because of its plots can make a patch or hide one, and the odds then mean nothing.

```
$ ./patches --threshold 0.05 --skip-rows 1,4 examples/survey.txt
   1 2 3 4 5 6 7 8    Plots: 21 healthy, 9 stressed, 2 unobserved
2  . #-#-#-# . . .    Threshold: 0.05 for each direction
                      Skipped rows: 1,4
3  . . . . . . ? .
                      Along rows: no clustering shown
5  # . . . . . # .      Stressed pairs: 4
                        Chance of 4 or more: just under 0.08345
6  . . #-# ? # . .
                      Across rows: no clustering shown
                        Stressed pairs: 0
                        Chance of 0 or more: 1

# stressed   . healthy   ? unobserved   - pair along a row   | pair across rows

Exact odds, among all placements of the stressed plots on the observed ones:
  Along rows, 4 or more pairs: 1,193,791 in 14,307,150
  Across rows, 0 or more pairs: 14,307,150 in 14,307,150
```

- **The list** has row numbers or ranges, divided by commas, with no spaces, such as `1,11-12`. Rows count from 1, as on the marked map, and a range includes both ends. Items may come in any order, and may overlap.
- **Skipped plots** aren't drawn, or counted anywhere, even as unobserved. The other rows keep their numbers.
- **The rows on either side of a skipped one aren't neighbors.** Above, no plot of row 3 can pair with one of row 5.
- **Both files still cover the whole field,** and are checked whole. The same rows are then dropped from the zone map. A letter that's only in skipped rows isn't a zone, and the limit of 20,000 goes by the stressed plots that remain.
- **It's refused,** with exit code 2, if the list is empty or malformed, has a 0 or a backward range, names a row that the map doesn't have, or leaves no row.

## What's proved

These hold for every map, zone map, threshold and list of rows, whenever the run finishes. The proofs go from the maps' bytes and the text of the threshold and the list to the bytes that are printed. With `--skip-rows`, the field in the odds and the report is the one that remains.

**Reading** (src/threshold.stet, and src/field.stet, src/spacing.stet and src/zones.stet in the terms of src/map_format.stet)
- The threshold is exactly the number that was written. Every decimal or fraction between 0 and 1 that's written like `0.05`, `.05` or `1/20` is accepted, and nothing else.
- A map is accepted just when it's well formed: it has only the three marks, spaces and tabs, and at least one row, its rows have the same number of plots and at most eight, no blank line comes between them, no line above the first has a tab, no empty cell comes before a plot, and it's evenly spaced. The field then has just the plots that were written, each in its place.
- When a map is refused for one of those, it has that fault, on the line that was found. For spacing, or a tab above the first row, that's the first line that breaks the rule.
- No line with a tab is passed over in numbering the rows of an accepted map or zone map. Each row's number counts every line down to it that has a plot or a tab.
- The rows of an accepted map line up as they were typed: if two rows have no tabs, neither has a blank before or between its plots where the other has a plot.
- A zone map fits just when it's well formed in the same way, with capital letters and `?` for its marks, has the field's rows and columns, and has a letter for each observed plot. Each plot then has the zone that was written for it. Otherwise it's refused, and it really has the fault that was found: on that line, or with those two sizes.

**Skipping rows** (src/row_list.stet and src/skipping.stet)
- A list is accepted just when it's numbers or ranges divided by commas, with no 0 and no backward range. It can be used on a map just when the map has each row that it names, and at least one more.
- The field that remains has just the rows that the list doesn't name, in order, each with its own number, plots and zones.
- If two accepted maps, with their zones, differ only in their skipped rows, the same field remains, and it gets the same report.
- Two plots that remain are a pair across rows just when they were one on the whole map. So skipping never makes a pair.

**The odds** (src/odds.stet and src/strip.stet, in the terms of src/placements.stet)
- The pairs found are the stressed plots that are side by side in a row, or one above the other in a column. Nothing links through an unobserved plot, across a skipped row or around an edge.
- Each count, and the tail, is what you'd get by listing every placement on the observed plots, and keeping those that have each zone's number of stressed plots. That list has each placement once, and never makes an unobserved plot healthy or stressed.
- Each placement on the grid is counted once, with the pairs that it makes on the grid, if it keeps each zone's number on the grid. No other is counted.
- The counts total exactly the number of ways to choose the stressed plots from the observed ones. With zones, that's the product of each zone's ways.
- Zones never change the pairs found or the marked map. A single zone rules out no placement, so it gives the same odds as none.
- Clustering is declared when the exact tail chance is at or below the threshold, and only then.
- It's never declared in a direction that has no pairs.
- If the stressed plots are placed at random, within their zones if there are any, the chance of a false alarm is at most the threshold. That's for each direction by itself, and for a threshold, zones and skipped rows that were chosen before the survey.

**The report** (src/report.stet in the terms of src/report_format.stet, src/chance.stet and src/drawing.stet)
- Each verdict, number of pairs, chance, line of exact odds and table belongs to the direction that it's printed under. The numbers of plots are the field's, and the threshold and any skipped rows are shown as they were written.
- A table has every number of pairs from 0 to the most that a placement makes, with the field's own row marked.
- A short chance without "just under" is exact. With those words it's above the exact chance, by less than a thousandth of it.
- The marked map has each plot in its place, under its column's number and beside its row's, and a link between two plots just when they're stressed neighbors.
- The zone map is drawn with each plot's letter in its place. Beside it, each letter that it has gets one line, in alphabetical order, with that zone's numbers of plots, and `Zones:` counts those letters.

**The command** (src/main.stet)
- Once the files have been read, the command refuses just these: a malformed map, a zone map that doesn't fit, a list of rows that can't be used on the map, and zones that are over the limit of 20,000 in the rows that remain.
- A refusal prints nothing to standard output.
- Otherwise it prints the report and exits with 0, unless writing fails.

## What's only tested

- Splitting the command line into options, and reading the files or standard input, which Stet's libraries do. The same goes for stopping when either fails, as for a malformed list of rows, or when `-` is given for both files.
- That a refusal or a failed write exits with the code that's given above, and never with 0. The proofs tell a bad map, a list that can't be used and a failed write apart, but don't fix their numbers.
- The help and the error messages. A fault that's found in a map is proved to be real, but not that the message tells of it, gives its line and numbers, or puts the map's fault ahead of the zone map's.
- The legend's words, and that the tables' columns line up.
- That a short chance is the least four-digit number that isn't below the exact one, has no trailing zeros, and has an exponent only below 0.000001.
- That 40 rows with four zones of ten take under a minute.
- That a run finishes and doesn't crash. Indexes, overflow and the helpers' `require` lines are checked at run time where the compiler can't prove them, so a slip there would stop the run, and not give a wrong number.

The proofs rely on what Stet's libraries claim, as of big numbers and of splitting text into lines. In case a claim itself is wrong, the tests compare the odds and the printed report with trying every placement on small fields, and with a second method on large ones, with zones and without, and with rows skipped, and compare the map's reader with a second one on short texts. They also check that the plots of a spreadsheet or a typed map keep their places, whichever are left blank, and that a field reads the same however it's evenly divided and indented.
