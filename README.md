# Patches or Scattered Plants

A drone survey marks some plots of a narrow field as stressed. `patches` tells you whether they form real patches, or could just be scattered by chance.

It counts the pairs of stressed plots that share a side, once along the rows and once across them. Then it counts every way to place the same number of stressed plots on the plots that were observed, and reports the exact chance of making at least that many pairs. A direction is called clustered if that chance is at or below your threshold.

## Running it

Build it with `stet build -o patches`. **Choose the threshold before you look at the odds,** and run:

```
$ ./patches --threshold 0.05 examples/survey.txt
   1 2 3 4 5 6 7 8    Plots: 33 healthy, 12 stressed, 3 unobserved
1  . . . . . . . .    Threshold: 0.05 for each direction

2  . #-#-#-# . . .    Along rows: CLUSTERED
                        Stressed pairs: 6
3  . . . . . . ? .      Chance of 6 or more: just under 0.00759

4  . . . ? #-#-# .    Across rows: no clustering shown
               |        Stressed pairs: 1
5  # . . . . . # .      Chance of 1 or more: just under 0.9497

6  . . #-# ? # . .

# stressed   . healthy   ? unobserved   - pair along a row   | pair across rows

Exact odds, among all placements of the stressed plots on the observed ones:
  Along rows, 6 or more pairs: 218,287,431 in 28,760,021,745
  Across rows, 1 or more pairs: 27,312,868,033 in 28,760,021,745
```

Here, chance alone would make six or more pairs along the rows less than once in a hundred times, so the rows are clustered. "No clustering shown" means that chance could explain the map, and not that the plots are known to be scattered.

The threshold is a decimal or a fraction between 0 and 1, such as `0.05` or `1/60`, and it has no default. Each direction is held to it separately, so halve it if you want one limit on both. Add `--counts` to list how many placements make each number of pairs.

The exit code is 0 for a report, whatever its verdicts. It's 1 for a malformed map or refused zones, 2 for a bad option, rows that can't be skipped or an unreadable file, and 3 if the report couldn't be written.

## Writing the map

The map is a text file with a line for each row, whichever way the crop's rows run. Write `.` for a healthy plot, `#` for a stressed one and `?` for one that wasn't observed. Every row has the same number of plots, up to eight. Give `-` as the file to read standard input.

Divide all the plots in the same way: by nothing, by one space, or by one tab, as a spreadsheet does. Indent all the rows alike. Write `?` wherever there's a gap, since a map with uneven spacing, an empty cell, a blank line between rows or an empty first row is refused.

Two kinds of gap can't be noticed. One is a blank that leaves the map evenly spaced, because `# #` is always two neighbors. The other is an empty first row that has no tab in it, so write `?` for each plot of a headland that wasn't surveyed.

## Allowing for zones

A wet end, or strips of two varieties, can make one part of a field more stressed than the rest, and that alone looks like patches. `--zones FILE` asks whether there are patches beyond what such zones explain. It counts only the placements that keep each zone's number of stressed plots.

**Draw the zones from what was known before the survey, and never around the stressed plots.** A zone that's drawn around a patch explains it away, and the odds then mean nothing.

The zone file is written like the map, with a capital letter, A to Z, for each plot. Plots with the same letter are one zone, whether or not they touch, and an unobserved plot may have `?` instead. This field is called clustered in both directions without its zones, and in neither with them:

```
./patches --threshold 0.05 --zones examples/wet-end-zones.txt examples/wet-end.txt
```

## Skipping rows

Wheels stress the headlands and any row that a tramline runs through, so those rows say nothing about patches. `--skip-rows LIST` leaves them out, and reports on the field that remains. The rows on either side of a skipped one aren't neighbors.

**Choose the rows before the survey, and never by how they look on the map.** Skipping a row because of its plots can make a patch or hide one, and the odds then mean nothing.

The list has row numbers or ranges, with commas and no spaces, such as `1,11-12`. Rows count from 1, and the map and any zone file still cover the whole field. Without its first and fourth rows, the first example shows no clustering:

```
./patches --threshold 0.05 --skip-rows 1,4 examples/survey.txt
```

## Limits and times

A field can be any length, but the time grows with about the square of its plots times the square of its stressed plots. These times were all measured on four cores. A field of 8 × 100 plots with 120 stressed takes half a second, 8 × 250 with 200 takes 3 seconds, and 8 × 500 with 400 takes 40 seconds and 60 MB. A heavily stressed field is much slower: 8 × 250 with 1,000 takes a minute and 270 MB.

Zones have a limit of 20,000. Add one to each zone's number of stressed plots, not counting skipped rows, and multiply those, so that four zones of ten make 11 × 11 × 11 × 11 = 14,641. Zones that make more than 20,000 are refused at once, so merge some.

The time grows with that product too. On 8 × 40 plots, four zones of ten take 2 to 5 seconds in bands or strips, and 3 to 11 seconds and 70 MB if they're mixed all over the field. Those mixed zones take 20 to 30 seconds on 8 × 200. Near the limit, 8 × 100 with two zones of 140 takes 40 seconds and 900 MB.

**The limit of 20,000 bounds neither time nor memory, and nothing is printed until the count ends.** Both of these fields are within the limit, and a longer one can take more still:

| Field | Zones | With zones | Without |
|-|-|-|-|
| 8 × 250 | two halves, with 99 and 199 stressed | 183 s, 1.3 GB | 9 s, 28 MB |
| 8 × 150 | the first 20 rows with 30 stressed, the rest with 600 | 94 s, 1.7 GB | 12 s, 76 MB |

## What's proved

`stet prove` checks that these hold for every input, whenever the run finishes. The proofs rely on what Stet's libraries claim, as of big numbers and of splitting text into lines.

- The threshold is exactly the number that you wrote.
- A map, a zone file or a list of rows is accepted just when it follows the rules here and in NOTES.md. Each plot and its zone are then read in their places, and no row that has a plot or a tab is passed over in numbering the rows.
- A refused map or zone file really has the fault that was found, on the line that was found. If it's malformed in several ways, no other fault comes ahead of that one in the order that NOTES.md gives.
- The pairs are the stressed plots that share a side. Nothing pairs through an unobserved plot, across a skipped row or around an edge, and an unobserved plot never counts as healthy.
- The odds are what you'd get by listing every placement once. The placements total exactly the number of ways to choose the stressed plots, zone by zone if there are zones.
- Clustering is declared when the exact chance is at or below the threshold, and only then. It's never declared in a direction that has no pairs.
- If the stressed plots really are placed at random, within any zones, the chance of a false alarm in each direction is at most the threshold. That takes a threshold, zones and rows that were chosen beforehand.
- Zones never change the pairs found or the marked map, and a single zone gives the same odds as none.
- Skipping drops just the rows that you list, and two accepted maps that differ only in those rows get the same report.
- The report's maps, numbers and verdicts are this field's, each under the right heading. A chance that says "just under" is above the exact one by less than a thousandth of it, and any other is exact.
- Once the files are read, the command refuses only a malformed map, a zone file that doesn't fit it, rows that can't be skipped and zones over the limit, and then prints nothing to standard output. Otherwise it prints that report and exits with 0, unless writing fails.

## What's only tested

`stet test --scripts` checks the rest on examples, and doesn't prove it.

- The command line is split into options and the files are read, and the command stops if either fails.
- A refusal or a failed write exits with the code that's given above.
- The help and the error messages say the right things. So a fault is proved to be real, but its message is only tested, and so is the order of faults apart from those of one malformed file.
- The legend has the right words, the tables line up, and a chance is rounded up to four digits and written in its shortest form.
- Forty rows with four zones of ten take under a minute.
- A run finishes without crashing. An index or a sum that isn't proved safe is checked as the program runs, so a slip there would stop it, and not give a wrong number.

In case a claim itself is wrong, the tests also compare the odds with trying every placement on small fields, and with a second method on large ones. They compare the reading of short maps with a second reader too.

NOTES.md has the finer rules, for whoever changes the program.
