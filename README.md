# Patches or Scattered Plants

`patches` decides whether the stressed plots on a drone map are really clustered. It counts every way to place the same number of stressed plots on the observed ones, and reports the exact chance of making at least as many neighboring pairs as the map has, along rows and across them.

## Running it

Build it with `stet build -o patches`. Choose a threshold before you look at the odds, and run:

```
$ ./patches --threshold 0.05 examples/survey.txt
   1 2 3 4 5 6 7 8    Plots: 33 healthy, 12 stressed, 3 unobserved
1  . . . . . . . .    Threshold: 0.05 for each direction

2  . #-#-#-# . . .    Along rows: CLUSTERED
                        Stressed pairs: 6
3  . . . . . . ? .      Chance of 6 or more: just under 0.00759

4  . . . ? #-#-# .    Across rows: no clustering shown
               |        Stressed pairs: 1
5  # . . . . . # .      Chance of 1 or more: just under 0.9497

6  . . #-# ? # . .

# stressed   . healthy   ? unobserved   - pair along a row   | pair across rows

Exact odds, among all placements of the stressed plots on the observed ones:
  Along rows, 6 or more pairs: 218,287,431 in 28,760,021,745
  Across rows, 1 or more pairs: 27,312,868,033 in 28,760,021,745
```

- **The map** has a line for each row, with up to eight plots: `.` is healthy, `#` stressed and `?` unobserved. Spaces between them are optional. Give `-` as the file to read standard input.
- **The threshold** is a decimal or a fraction between 0 and 1, such as `0.05` or `1/60`. It has no default. Each direction is held to it separately, so halve it for one limit on both.
- **`--counts`** also lists how many placements make each number of pairs.
- **The exit code** is 0 for a report, whatever its verdicts, 1 for a malformed map, 2 for a bad option or an unreadable file, and 3 if the report couldn't be written.

"No clustering shown" means that chance could explain the map, and not that the plots are known to be scattered.

A field can be any length, but the time grows with about the square of its plots times the square of its stressed plots. On four cores, 8 × 100 plots with 120 stressed take half a second, 8 × 250 with 200 take 3 seconds, and 8 × 500 with 400 take 40 seconds and 60 MB.

## What's proved

These hold for every field and threshold, whenever the counting finishes. The claims are in src/odds.stet and src/strip.stet, and src/placements.stet defines their terms.

- The pairs found are the stressed plots that are side by side in a row, or one above the other in a column. Nothing links through an unobserved plot or around an edge.
- Each count, and the tail, is what listing every placement on the observed plots would give.
- The counts total exactly the number of ways to choose the stressed plots from the observed ones.
- Clustering is declared when the exact tail chance is at or below the threshold, and only then.
- It's never declared in a direction that has no pairs. If the stressed plots are placed at random, the chance of a false alarm in one direction is at most the threshold.

## What's only tested

Reading the map and the threshold, refusing bad ones, drawing the map, rounding the chance and printing the report. The tests also compare the odds with trying every placement on small fields, and with a second method on large ones. That the program never crashes isn't proved.
