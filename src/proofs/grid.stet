// Why reading a map's margin, its rows and the lines below them in turn reads the whole map.
part of grid

// The line has no fault that can be seen without the other lines.
spec fn is_clean(line: Str, kind: MapKind) -> Bool {
  has_only_marks(line, kind) and not has_empty_cell(line)
}

// The rows are well formed and of one width, and are written on the lines from `start` on.
spec fn are_rows_from(start: Int, rows: [List<Char>], lines: [Str], kind: MapKind) -> Bool {
  0 <= start and start + rows.size <= lines.size and every at in start..start + rows.size {
    rows[at - start] == marks_on(lines[at])
      and 1 <= marks_on(lines[at]).size <= 8
      and marks_on(lines[at]).size == marks_on(lines[start]).size
      and is_clean(lines[at], kind)
  }
}

// The line above `end` is a row, and any line at `end` is blank.
spec fn ends_block(end: Int, lines: [Str]) -> Bool {
  0 < end <= lines.size and is_row(lines[end - 1]) and (end == lines.size or not is_row(lines[end]))
}

pub proof fn rows_down_to(end: Int, grid: Grid, lines: [Str]) {
  spec passed = min(max(end - grid.start, 0), grid.rows.size)

  require grid.is_placed_on(lines), 0 <= end <= lines.size

  claim rows_on(lines[..end]) == grid.rows[..passed]
  claim if end <= grid.start + grid.rows.size { sheet_rows_in(lines[..end]) == passed }

  if end > 0 { rows_down_to(end - 1, grid, lines) }
}

// Each row has the number that it had in the spreadsheet, so that the right ones are skipped.
pub proof fn rows_keep_their_numbers(grid: Grid, lines: [Str]) {
  require grid.is_placed_on(lines)
  claim every at, line in lines {
    if is_row(line) {
      grid.rows.get(sheet_rows_in(lines[..at])) is some(row) and row == marks_on(line)
    }
  } by {
    rows_down_to(at, grid, lines)
  }
}
