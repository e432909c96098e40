// Why reading a map's margin, its rows and the lines below them in turn reads the whole map.
part of grid

// The line has no fault that can be seen without the other lines.
spec fn is_clean(line: Str, kind: MapKind) -> Bool {
  has_only_marks(line, kind) and not has_empty_cell(line)
}

spec fn is_first_fault_in(error: MapError, text: Str, line: Int, kind: MapKind) -> Bool {
  match error {
    :unknown_mark(named, mark) => named == line and has_stray(text, mark, kind)
    :empty_cell(named) => named == line and has_only_marks(text, kind) and has_empty_cell(text)
    else => false
  }
}

spec fn is_refusal_of(error: MapError, lines: [Str], kind: MapKind) -> Bool {
  not is_well_formed(lines, kind) and is_first_fault(error, lines, kind)
}

// The rows are well formed and of one width, and are written on the lines from `start` on.
spec fn are_rows_from(start: Int, rows: [List<Char>], lines: [Str], kind: MapKind) -> Bool {
  0 <= start and start + rows.size <= lines.size and every at in start..start + rows.size {
    rows[at - start] == marks_on(lines[at])
      and 1 <= marks_on(lines[at]).size <= 8
      and marks_on(lines[at]).size == marks_on(lines[start]).size
      and is_clean(lines[at], kind)
  }
}

// The line above `end` is a row, and any line at `end` is blank.
spec fn ends_block(end: Int, lines: [Str]) -> Bool {
  0 < end <= lines.size and is_row(lines[end - 1]) and (end == lines.size or not is_row(lines[end]))
}

spec fn has_no_fault_above(end: Int, lines: [Str], kind: MapKind) -> Bool {
  every error: MapError {
    if is_true_of(error, lines, kind) { rank_of(error, lines).0 > end }
  }
}

// Each line from `start` on adds one row, until the grid's are used up.
pub proof fn rows_down_to(end: Int, grid: Grid, lines: [Str]) {
  spec passed = min(max(end - grid.start, 0), grid.rows.size)

  require grid.is_placed_on(lines), 0 <= end <= lines.size

  claim rows_on(lines[..end]) == grid.rows[..passed]
  claim if end <= grid.start + grid.rows.size { sheet_rows_in(lines[..end]) == passed }

  if end > 0 { rows_down_to(end - 1, grid, lines) }
}

proof fn blank_line_has_blank_bytes(line: Str) {
  require not is_row(line)
  claim every byte in line.bytes { byte is ' ' | '\t' }
  decreases line.size

  if line.size > 0 { blank_line_has_blank_bytes(line[1..]) }
}

proof fn blank_line_is_clean(line: Str, kind: MapKind) {
  claim is_row(line) or is_clean(line, kind)

  if not is_row(line) { blank_line_has_blank_bytes(line) }
}
