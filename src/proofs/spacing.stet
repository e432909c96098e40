// Why even spacing is enough to keep each plot under its own neighbor.
part of spacing

// Without tabs, the rows of an evenly spaced map line up as they're seen on the screen: where one
// has a plot, no other has a blank that its later plots would be moved into.
pub proof fn no_blank_is_in_a_column(lines: [Str], row: Str, other: Str, at: Int, later: Int) {
  require is_evenly_spaced(lines), lines.has(row), lines.has(other)
  require not row.bytes.has('\t'), not other.bytes.has('\t')
  require is_written(row, at), is_written(other, later), at <= later
  claim is_written(other, at)

  prove every divider: Divider {
    if is_divided_by(row, divider) and is_divided_by(other, divider) { is_written(other, at) }
  } by {
    lines_up(row, other, divider, at, later)
  }
}

proof fn lines_up(row: [u8], other: [u8], divider: Divider, at: Int, later: Int) {
  require is_divided_by(row, divider), is_divided_by(other, divider)
  require indent_of(row) == indent_of(other)
  require not row.has('\t'), not other.has('\t')
  require is_written(row, at), is_written(other, later), at <= later
  claim is_written(other, at)
  decreases at

  // The rows agree on the plot before this one, and one divider follows it in both.
  if at > indent_of(row) {
    left = row[..at].find_last_where(byte => byte != ' ') else 0
    lines_up(row, other, divider, left, later)
    right = left + 1 + (other[left + 1..].find_where(byte => byte != ' ') else 0)
    prove are_successive(other, left, right)
  }
}
