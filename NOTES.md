# Notes

## Open questions
None.

## Rules that must always hold
1. The odds are exact: every placement of the stressed plots is counted once, under the number of neighboring pairs that it really makes. With zones, those are the placements that keep each zone's number of stressed plots, and no other is counted.
2. The counted placements total exactly the number of ways to choose the stressed plots from the observed ones. With zones, that's the product of each zone's ways to choose its own.
3. Two plots are neighbors just when they share a side on the whole map, and their pair counts only in its own direction. Nothing pairs through an unobserved plot, across a skipped row or around an edge, on the marked map or in any placement that's counted. An unobserved plot never counts as healthy.
4. Clustering is declared when the exact tail chance is at or below the threshold that was chosen beforehand, and only then. Rounding never decides.
5. A map or a zone map that's malformed, isn't evenly spaced or doesn't fit the field is refused, and any line that's named is really at fault. It's never guessed at, closed up so that plots become neighbors, or renumbered by dropping an empty row that's written with tabs.
6. Two accepted maps get the same report if they differ only in how they're divided and indented, or in their skipped rows.
7. Zones never change the marked map or the pairs found, and a single zone gives the same odds as none.

With `--skip-rows`, the rules about plots, placements and zones' numbers are about the rows that remain. Rule 5 is about the whole file.

## Other rules

### Which fault is named
- Only the first fault is reported, in this order: a bad option, such as a malformed list of rows, `-` for both files, an unreadable map, an unreadable zone file, a malformed map, a malformed zone map, its size, a `?` for an observed plot, a skipped row that the map doesn't have, a list that leaves no row, and too much to count.
- Within a map or a zone map, the rows are checked from the top. A row's faults come in this order: a stray character, an empty row above the first row, an empty cell, a blank line between it and the row above, more than eight plots, and another number of plots than the first row has. Spacing is checked last, once no row has any of those. A file that's all blank is refused for having no plots, even if it has tabs.

### Maps
- A byte order mark at the start is ignored, and a line may end in CR LF.
- Blank lines after the last row are ignored, with tabs or without, and so are those above the first row that have no tab.
- A tab ends a cell, so a map can't be indented with tabs. Spaces beside a tab that divides two plots are ignored, and so are spaces and tabs after a row's last plot. Spaces before a row's first plot are its indent, even in a map that's divided by tabs or has one column.
- A refusal for a tab above the first row names the first line that has one. It has the words "empty row", and says to remove it or write `?` for each of its plots.
- A refusal for spacing names the first line that differs from the first row, or is uneven in itself. It has the word "spacing", and says to write `?` for a gap.
- A stray character that isn't visible ASCII is named by its code too, as in `(U+00A0)`.

### Zones
- A zone map needn't be spaced as the map is. It may be `-`, for standard input, unless the map is.
- Two stressed neighbors are a pair even where a border runs between them. There are still just two tests, each of the whole field, and none of one zone.
- Every refusal of a zone map has the word "zones". One that's malformed, as by a row of more than eight plots, or has `?` for an observed plot, is named by its line in the file. One of the wrong size gets both sizes.
- `Zones:` counts the different letters, and each has its line, in alphabetical order, even one with no observed plot. A plot with `?` is in no zone's line, and a letter that's only in skipped rows isn't a zone.
- The limit of 20,000 applies whenever `--zones` is given, even to a single zone, and never without it.

### The command line
- If `--threshold`, `--zones` or `--skip-rows` is given twice, the last one is used, and the earlier one isn't checked.
- The items of `--skip-rows` may come in any order, and may overlap. A range includes both ends. A list is refused if it's empty or malformed, has a 0 or a backward range, names a row that the map doesn't have, or leaves no row.
- A number in `--skip-rows` may have leading zeros and any number of digits, and a range may be of one row, as in `3-3`. A huge number is a row that the map doesn't have, and not a malformed list.
- Every refusal of a list of rows has the words "skip-rows". If the map lacks some of its rows, the refusal names the end of the first item that goes too far.
- If there are too many or too few arguments and `--skip-rows` was given, the message also says that it takes one list with no spaces, such as `1,11-12`. That's so even if the list was right. After `--`, that word is an argument and not the option.

### The report
- The threshold and the list of skipped rows are shown as they were written.
- A field with no stressed plots, no healthy ones or no observed ones has one placement, so its chance is 1 and it isn't clustered.
- The short form of a chance has up to four significant digits. It's rounded up, and then says "just under". Below 0.000001 it has an exponent.
- `--counts` lists every number of pairs from 0 to the most that any placement makes, and marks the field's own.
- Skipped plots aren't drawn, or counted anywhere, even as unobserved. The other rows keep their numbers, which are all that shows on the marked map where rows were skipped. It has its usual one line between two rows, with no links on it.
- If the report's reader closes the pipe early, as `head` does, the command ends quietly with 141.
