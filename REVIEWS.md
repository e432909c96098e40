# Reviews

The owner has decided all six of the cases that the two reviews below left open. README.md and NOTES.md have the rules as they are today.

## 2027-01-09, after `--skip-rows` (ae416a6)

**No bug was found.**

### What was tried
- 1,746 random small fields against a separate program that lists every placement, with and without zones and skipped rows, in each spacing, with CR LF and byte order marks. The thresholds tied with the exact chance or were a hair to either side. The counts, odds, verdicts, short chances and marked maps all agreed. In the 897 with skipped rows, redrawing those rows in both files never changed the report.
- 1,202 random lists that go too far or leave no row, and about 30 odd ones, such as `1,`, `1-2-3`, `+1`, other scripts' digits and numbers past 2^64. Each was refused with exit code 2 and nothing on standard output.
- Faults in skipped rows, a map and its zones swapped or the same file twice, links, pipes, closed input and output, a report piped back in, a file cut short, UTF-16, and stray control characters.
- Zones at exactly 20,000, over it, and brought under it by skipping a row.
- The README's slower times, which are about right, and a million rows with 16,667 skipped (4 seconds). Without `--skip-rows`, two large fields gave the same bytes as the build before that option, and any change in speed was within the noise.

### For the owner to decide
Each of these follows README.md or NOTES.md, but could hurt a user. The threshold is 0.05, and `/` divides a map's lines.

1. **Should an empty first row of a spreadsheet be refused?** It's ignored as a blank line, so the map's row numbers are one less than the sheet's, and `--skip-rows` then drops the wrong row. Take a sheet whose headland wasn't surveyed and was left empty, with `####/..../..../....` below it. `--skip-rows 1` drops the stressed row, and says "no clustering shown", with 0 stressed plots. With `????` for the headland, it says CLUSTERED along rows (just under 0.002198). Only the marked map and the numbers of plots show the mistake. The ticket has rows count as on the marked map, but a line of tabs could be told from a blank one.
2. **Is a column that's left blank from end to end an acceptable risk?** `# #/# #` and then six rows of `. .` is read as two columns, and is CLUSTERED along rows (just under 0.01539). If the blank was a track, written `#?#` and `.?.`, there are no pairs along rows. The README warns of this, and the text alone can't tell the two apart.
3. **Is it all right that zones within the limit take minutes and over a gigabyte?** On 8 × 250 plots, with 99 stressed in the top half and 199 in the bottom half, and a zone for each half, the run took 250 seconds and 1.3 GB on four cores, and printed nothing meanwhile. Without zones it took 5 seconds and 27 MB. The README says that time grows with length, and NOTES.md accepts its times, but its slowest example with zones is 40 seconds.
4. **Are the rows beside a tramline neighbors?** That's the open question in NOTES.md, and it can decide a verdict. `####/..../####` and then five rows of `....`, with `--skip-rows 2`, has no pairs across rows. With that row deleted from the file, it has four, and is CLUSTERED. Keeping them apart, as the program does, looks right.

## 2027-01-09, a second look (c584141)

**No bug was found.** This review went where the one above didn't, and its four cases for the owner still stand.

### What was tried
- 3,819 random fields of 9 to 120 rows, too large to list the placements of, against a separate exact count. They had up to 26 zones in bands, in strips or mixed, up to 60% unobserved plots, solid patches, and skipped rows. The tables, odds, verdicts and zones' lines all agreed, and so did the short chances, 1,595 of them with an exponent. The five that were over the limit were refused.
- The command line: 27 odd thresholds, such as `5%`, `0,05` and one of 100,000 digits, options that were repeated, joined by `=` or left without a value, and file names that look like options or aren't UTF-8.
- Lines that end in CR alone or CR CR LF, a second byte order mark, two files joined that each have one, commas, quotes, and `…` for three dots. Each was refused on the right line.
- Slow and non-blocking pipes, a named pipe that's written late, a terminal, a socket, and a map replaced during the count. One to four cores, six runs at once, and a run that was stopped and continued all gave the same bytes. An interrupted run printed nothing, and a report cut short by a limit on file size exited with 3.
- Fields that are half, nearly all or wholly stressed, one plot wide, or 100,000 rows long. Forty rows with four mixed zones of ten took 9 seconds on one core.

### For the owner to decide
Neither gives a wrong answer.

1. **Should a list that's typed with a space get a message about `--skip-rows`?** `patches -t 0.05 --skip-rows 1, 4 examples/survey.txt` says "too many arguments for MAP: expected 1". If the list is left out, as by an empty shell variable, it says "too few arguments for MAP". Both rightly exit with 2, but the ticket wants "skip-rows" in the message for a malformed or empty list. It isn't counted as a bug, since the shell has split the words, so the number of arguments is wrong too. In quotes, `'1, 4'` and `''` get the right message.
2. **Should the README warn that the limit of 20,000 doesn't bound the memory?** This adds to case 3 above: one small zone is enough, even on a shorter field. On 8 × 150 plots, with 30 stressed in a zone of the first 20 rows and 600 in the rest (31 × 601 = 18,631), the run took 122 seconds and 1.7 GB, against 8 seconds and 79 MB without zones. The README's own largest case, two zones of 140 on 8 × 100, is given as 40 seconds. It took 51 in two bands, and 82 in alternate columns.
