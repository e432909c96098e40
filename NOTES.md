# Notes

## Open questions
- **Which way do the rows run?** A row is taken to be one line of the map, so it has at most eight plots. If the crop's rows run down the length of the field, read "across rows" for "along rows" and the reverse. No number changes.
- **Is the threshold for each direction, or for both together?** The spec reports them separately, so each is held to the threshold by itself. A scattered field can then raise a false alarm in one direction or the other up to twice as often. An analyst who wants one overall limit should halve the threshold.
- **Should there be a third test, of both directions' pairs added together?** The spec names only the two, so there's none.
- **Should uneven spacing be refused?** Spaces are ignored, so `# #   # #` is four plots in an unbroken row, and an indented row starts in the first column. An analyst who leaves a space for a missing plot gets links that aren't real, and has only the marked map to show it. Refusing uneven spacing would catch most of that, but also harmless layouts such as `.... ....`.
- **Should a second `--threshold` be refused?** The last one is used, as in most commands, and an earlier one isn't even checked. So a threshold that's fixed beforehand in a script can be overridden, though the report shows the one that decided.
- **How long and how stressed can a real field be?** The spec gives no length or time, so there's no limit, and nothing is printed until the count ends. README.md has the times. Fields of several hundred rows that are half stressed would need a faster way to count.

## Rules that must always hold
1. The odds are exact: every placement of the stressed plots is counted once, under the number of neighboring pairs that it really makes.
2. The counted placements total exactly the number of ways to choose the stressed plots from the observed ones.
3. An unobserved plot never counts as healthy, and never links the plots on either side of it.
4. A pair along a row is never counted across rows or the reverse, and the end of a row or a column isn't a neighbor of the start of the next.
5. Clustering is declared when the exact tail chance is at or below the threshold that I chose beforehand, and only then. Rounding never decides.
6. A map that's malformed is refused, and never guessed at.

## Other rules
- Only plots that share a side are neighbors. Diagonal ones aren't.
- Blank lines before and after the map are ignored. One between rows is refused, since it might mean a gap in the field.
- A tab ends a cell. Empty cells after a row's last plot are ignored. One before a plot is refused, since it might mean an unobserved plot, so a map can't be indented with tabs.
- Every row has the same number of plots, and a map has at least one row.
- A stray character that isn't visible ASCII is named by its code too, as in `(U+00A0)`.
- A field with no stressed plots, no healthy ones or no observed ones has one placement, so its chance is 1 and it isn't clustered.
- The short form of a chance has up to four significant digits. It's rounded up, and then says "just under". Below 0.000001 it has an exponent.
- `--counts` lists every number of pairs from 0 to the most that any placement makes.
