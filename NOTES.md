# Notes

## Open questions
None.

## Rules that must always hold
1. The odds are exact: every placement of the stressed plots is counted once, under the number of neighboring pairs that it really makes. With zones, those are the placements that keep each zone's number of stressed plots, and no other is counted.
2. The counted placements total exactly the number of ways to choose the stressed plots from the observed ones. With zones, that's the product of each zone's ways to choose its own.
3. An unobserved plot never counts as healthy, and never links the plots on either side of it.
4. A pair along a row is never counted across rows or the reverse, and the end of a row or a column isn't a neighbor of the start of the next.
5. Clustering is declared when the exact tail chance is at or below the threshold that I chose beforehand, and only then. Rounding never decides.
6. A map that's malformed is refused, and never guessed at.
7. A map that isn't evenly spaced is refused, and never closed up so that plots become neighbors.
8. An evenly spaced map gets the same report, whichever of the three ways divides it and however far it's indented.
9. When a map is refused for its spacing, the line that's named really breaks the rule.
10. Zones never change the marked map or the pairs found, and a single zone gives the same odds as none.
11. A zone map that doesn't fit the field is refused, and never guessed at.
12. Two accepted maps that differ only in their skipped rows get the same report.
13. Skipping rows never makes plots neighbors. Nothing pairs across a skipped row, on the marked map or in any placement that's counted.
14. Without `--skip-rows`, every accepted map's report and its speed are what they were before there was that option.
15. An empty row that's written with tabs never shifts the numbers of the rows below it. Such a map or zone map is refused, on a line that's really at fault.
16. Refusing such rows changes no other map's report.

With `--skip-rows`, the rules about plots, placements and zones' numbers are about the rows that remain. The rules about refusing a map or a zone map are about the whole file.

## Other rules
- A row is one line of the map, whichever way the crop's rows run.
- The threshold applies to each direction by itself. The report has those two tests, each of the whole field less any skipped rows, and none of both directions together or of one zone.
- If `--threshold`, `--zones` or `--skip-rows` is given twice, the last one is used, and the earlier one isn't checked.
- A field's length has no limit. The times in README.md are good enough.
- Only plots that share a side are neighbors. Diagonal ones aren't.
- Blank lines after the map are ignored, with tabs or without, and so are those above it that have no tab. One between rows is refused, since it might mean a gap in the field.
- A refusal for a tab above the first row names the first line that has one. It has the words "empty row", and says to remove it or write `?` for each of its plots. Only a stray character in the first row is named ahead of it. A file that's all blank is refused for having no plots, even if it has tabs.
- A tab ends a cell. Empty cells after a row's last plot are ignored. One before a plot is refused, since it might mean an unobserved plot, so a map can't be indented with tabs.
- Spaces beside a tab that divides two plots are ignored, and so are spaces and tabs after a row's last plot. Spaces before a row's first plot are its indent, even in a map that's divided by tabs or has one column.
- A refusal for spacing names the first line that differs from the first row, or is uneven in itself. It has the word "spacing", and says to write `?` for a gap. Any other fault, such as an empty cell, is named ahead of it.
- Every row has the same number of plots, and a map has at least one row.
- A stray character that isn't visible ASCII is named by its code too, as in `(U+00A0)`.
- A field with no stressed plots, no healthy ones or no observed ones has one placement, so its chance is 1 and it isn't clustered.
- The short form of a chance has up to four significant digits. It's rounded up, and then says "just under". Below 0.000001 it has an exponent.
- `--counts` lists every number of pairs from 0 to the most that any placement makes.
- `Zones:` counts the different letters, and each has its line, even one with no observed plot. A plot with `?` is in no zone's line.
- Every refusal of a zone map has the word "zones". One that's malformed, or has `?` for an observed plot, is named by its line in the file. One of the wrong size gets both sizes.
- Only the first fault is reported, in this order: a bad option, such as a malformed list of rows, `-` for both files, an unreadable map, an unreadable zone file, a malformed map, a malformed zone map, its size, a `?` for an observed plot, a skipped row that the map doesn't have, a list that leaves no row, and too much to count.
- A zone map's row of more than eight plots is malformed, as a map's is, so it's refused by its line and not by the two sizes.
- The limit of 20,000 applies whenever `--zones` is given, even to a single zone, and never without it. Zones within it are counted, however much time and memory they take.
- A number in `--skip-rows` may have leading zeros and any number of digits, and a range may be of one row, as in `3-3`. A huge number is a row that the map doesn't have, and not a malformed list.
- Every refusal of a list of rows has the words "skip-rows". If the map lacks some of its rows, the refusal names the end of the first item that goes too far.
- If there are too many or too few arguments and `--skip-rows` was given, the message also says that it takes one list with no spaces, such as `1,11-12`. That's so even if the list was right. After `--`, that word is an argument and not the option.
- Only the row numbers show where rows were skipped. The marked map has its usual one line between two rows, with no links on it.
