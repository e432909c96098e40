// Why a strip has the same plots and pairs as the grid that it was made from.
part of strip

proof fn pairs_add_up(first: [Plot], second: [Plot]) {
  require not ends_stressed(first)
  claim pairs_in(first + second) == pairs_in(first) + pairs_in(second)

  if second.size > 0 { pairs_add_up(first, second[..second.size - 1]) }
}

proof fn laying_out_keeps_totals(lines: [List<Plot>]) {
  claim not ends_stressed(laid_out(lines))
  claim stressed_in(laid_out(lines)) == lines.sum(line => stressed_in(line))
  claim observed_in(laid_out(lines)) == lines.sum(line => observed_in(line))
  claim pairs_in(laid_out(lines)) == lines.sum(line => pairs_in(line))

  if lines.last() is some(last) {
    before = lines[..lines.size - 1]
    laying_out_keeps_totals(before)
    pairs_add_up(laid_out(before), last)
  }
}

proof fn columns_count_the_same(field: Field, passes: fn(Plot) -> Bool) {
  claim lines_of(field, :across).sum(line => line.count(passes))
    == field.rows.sum(row => row.count(passes))

  sum_by_rows_or_columns(
    field.rows,
    range_list(0, field.width),
    (row, at) => Int(passes(row.get(at) else :unobserved)),
    row => row.count(passes),
    at => field.rows.map(row => row.get(at) else :unobserved).count(passes),
  )
}

proof fn columns_have_the_same_plots(field: Field) {
  claim lines_of(field, :across).sum(line => stressed_in(line))
    == field.rows.sum(row => stressed_in(row))
  claim lines_of(field, :across).sum(line => observed_in(line))
    == field.rows.sum(row => observed_in(row))

  columns_count_the_same(field, plot => plot == :stressed)
  columns_count_the_same(field, plot => plot != :unobserved)
}

proof fn pairs_by_index(line: [Plot], is_pair: fn(Int) -> Bool) {
  require every at in 1..line.size {
    is_pair(at) == (line[at - 1] == :stressed and line[at] == :stressed)
  }

  claim pairs_in(line) == range_list(1, line.size).count(is_pair)

  if line.size > 0 { pairs_by_index(line[..line.size - 1], is_pair) }
}

proof fn lines_have_the_grid_pairs(field: Field, direction: Direction) {
  claim lines_of(field, direction).sum(line => pairs_in(line)) == grid_pairs(field, direction)

  lines = lines_of(field, direction)
  if direction == :along {
    prove every row in 0..field.rows.size { pairs_in(lines[row]) == row_pairs(field, row) } by {
      pairs_by_index(lines[row], at => pairs_with_left(field, row, at))
    }
  } else {
    prove every at in 0..field.width { pairs_in(lines[at]) == column_pairs(field, at) } by {
      pairs_by_index(lines[at], row => pairs_with_above(field, row, at))
    }
  }
}

spec fn have_same_gaps(first: [List<Plot>], second: [List<Plot>]) -> Bool {
  first.size == second.size and every at in 0..first.size { has_same_gaps(first[at], second[at]) }
}

proof fn lines_keep_their_gaps(field: Field, other: Field, direction: Direction) {
  require is_placement_on(other, field)
  claim have_same_gaps(lines_of(other, direction), lines_of(field, direction))
  claim if lines_of(other, direction) == lines_of(field, direction) { other.rows == field.rows }
}

proof fn laying_out_keeps_places(first: [List<Plot>], second: [List<Plot>]) {
  require have_same_gaps(first, second)
  claim has_same_gaps(laid_out(first), laid_out(second))
  claim if laid_out(first) == laid_out(second) { first == second }

  if first.size > 0 {
    laying_out_keeps_places(first[..first.size - 1], second[..second.size - 1])
  }
}
