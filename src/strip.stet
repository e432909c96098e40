// Lays a field out as one strip of plots for each direction, so that two plots are neighbors in
// that direction just when they're next to each other in the strip.
import ./field { Field, Plot, Zone, no_zone, zone_count }
import ./placements {
  by_zone, ends_stressed, has_same_unobserved, has_zones, in_zone, markings, observed_by_zone,
  observed_in, pairs_in, stressed_in,
}

part proofs/strip

pub type Direction = along | across

// Each plot has its zone at the same index.
pub data Strip { plots: List<Plot> = [], zones: List<Zone> = [] }

spec fn pairs_with_left(field: Field, row: Int, column: Int) -> Bool {
  field.is_stressed(row, column) and field.is_stressed(row, column - 1)
}

pub spec fn pairs_with_above(field: Field, row: Int, column: Int) -> Bool {
  field.is_stressed(row, column)
    and field.is_stressed(row - 1, column)
    and not field.has_skipped_above(row)
}

spec fn row_pairs(field: Field, row: Int) -> Int {
  range_list(1, field.width).count(column => pairs_with_left(field, row, column))
}

spec fn column_pairs(field: Field, column: Int) -> Int {
  range_list(1, field.rows.size).count(row => pairs_with_above(field, row, column))
}

// The pairs of stressed neighbors, by their places in the grid.
pub spec fn grid_pairs(field: Field, direction: Direction) -> Int {
  match direction {
    :along => range_list(0, field.rows.size).sum(row => row_pairs(field, row))
    :across => range_list(0, field.width).sum(column => column_pairs(field, column))
  }
}

// A column of the field, with a break wherever rows were skipped.
spec fn broken<T: Exact>(column: [T], field: Field, at_break: T) -> [T] {
  last = column.last() else return []
  row = column.size - 1
  above = broken(column[..row], field, at_break)
  if field.has_skipped_above(row) { above + [at_break] + [last] } else { above + [last] }
}

spec fn plots_down(field: Field, column: Int) -> [Plot] {
  field.rows.map(row => row.get(column) else :unobserved)
}

spec fn zones_down(field: Field, column: Int) -> [Int] {
  range_list(0, field.rows.size).map(row => field.zone_of(row, column))
}

spec fn lines_of(field: Field, direction: Direction) -> [List<Plot>] {
  match direction {
    :along => field.rows
    :across =>
      range_list(0, field.width).map(at => broken(plots_down(field, at), field, :unobserved))
  }
}

// The lines end to end, with a break after each.
spec fn joined<T: Exact>(lines: [List<T>], at_break: T) -> [T] {
  last = lines.last() else return []
  joined(lines[..lines.size - 1], at_break) + last + [at_break]
}

spec fn laid_out(lines: [List<Plot>]) -> [Plot] { joined(lines, :unobserved) }

pub spec fn plots_laid_out(field: Field, direction: Direction) -> [Plot] {
  laid_out(lines_of(field, direction))
}

spec fn zone_lines(field: Field, direction: Direction) -> [List<Int>] {
  rows = range_list(0, field.rows.size)
  columns = range_list(0, field.width)
  match direction {
    :along => rows.map(row => columns.map(column => field.zone_of(row, column)))
    :across => columns.map(column => broken(zones_down(field, column), field, no_zone))
  }
}

pub spec fn zones_laid_out(field: Field, direction: Direction) -> [Int] {
  joined(zone_lines(field, direction), no_zone)
}

fn Strip.add_plot(edit self, field: Field, row: Size, column: Size) {
  require row < field.rows.size, column < field.width

  @plots.push(field.rows[row][column])
  @zones.push(field.zone_at(row, column))
}

// A break is an unobserved plot, so the plots on either side of it aren't linked.
fn Strip.add_break(edit self) {
  @plots.push(:unobserved)
  @zones.push(no_zone)
}

fn Strip.add_row(edit self, field: Field, row: Size) {
  require row < field.rows.size
  claim @plots == old @plots + lines_of(field, :along)[row]
  claim @zones == old @zones + zone_lines(field, :along)[row]

  for column in 0..field.width { @add_plot(field, row, column) }
}

fn Strip.add_column(edit self, field: Field, column: Size) {
  require column < field.width
  claim @plots == old @plots + lines_of(field, :across)[column]
  claim @zones == old @zones + zone_lines(field, :across)[column]

  for row in 0..field.rows.size {
    invariant @plots == old @plots + broken(plots_down(field, column)[..row], field, :unobserved)
    invariant @zones == old @zones + broken<Int>(zones_down(field, column)[..row], field, no_zone)

    if field.follows_skipped_rows(row) { @add_break() }
    @add_plot(field, row, column)
  }
}

// Lays the rows, or else the columns, end to end, with a break after each.
pub fn of(field: Field, direction: Direction) -> Strip {
  claim result.plots == plots_laid_out(field, direction)
  claim result.zones == zones_laid_out(field, direction) and result.zones.size == result.plots.size

  // The strip has the field's plots, and no pair is lost or made up.
  claim stressed_in(result.plots) == field.rows.sum(row => stressed_in(row))
  claim observed_in(result.plots) == field.rows.sum(row => observed_in(row))
  claim pairs_in(result.plots) == grid_pairs(field, direction)

  // Each zone has the plots that it has on the grid.
  claim by_zone(result.plots, result.zones, :stressed) == field.by_zone(:stressed)
  claim observed_by_zone(result.plots, result.zones) == field.observed_by_zone()

  line_count = if direction == :along { field.rows.size } else { field.width }
  var strip = Strip {}
  for line in 0..line_count {
    invariant strip.plots == laid_out(lines_of(field, direction)[..line])
    invariant strip.zones == joined(zone_lines(field, direction)[..line], no_zone)

    match direction {
      :along => strip.add_row(field, line)
      :across => strip.add_column(field, line)
    }

    strip.add_break()
  }

  proof has_the_grid_plots(field, direction)
  proof has_the_grid_pairs(field, direction)
  strip
}

// The other field differs at most in which of the observed plots are stressed.
spec fn is_placement_on(other: Field, field: Field) -> Bool {
  other.width == field.width
    and other.rows.size == field.rows.size
    and other.skipped == field.skipped
    and every row in 0..field.rows.size { has_same_unobserved(other.rows[row], field.rows[row]) }
}

// The odds count the markings of the surveyed field's strip. Each placement on the grid is one of
// those, with the stressed plots and the pairs that it has on the grid, and no two are the same
// one.
pub proof fn placements_are_counted_as_on_the_grid(
  field: Field,
  other: Field,
  direction: Direction,
) {
  spec surveyed = plots_laid_out(field, direction)
  spec placed = plots_laid_out(other, direction)

  require is_placement_on(other, field)

  claim markings(surveyed).count(listed => listed == placed) == 1
  claim stressed_in(placed) == other.rows.sum(row => stressed_in(row))
  claim pairs_in(placed) == grid_pairs(other, direction)
  claim if placed == surveyed { other.rows == field.rows }

  // It keeps the zones on the strip just when it keeps them on the grid.
  claim if other.zones == field.zones {
    by_zone(placed, zones_laid_out(field, direction), :stressed) == other.by_zone(:stressed)
  } by {
    zones_ignore_the_plots(field, other, direction)
  }

  lines_keep_their_unobserved(field, other, direction)
  laying_out_keeps_places(lines_of(other, direction), lines_of(field, direction))
  placements.each_marking_is_listed_once(surveyed, placed)
  has_the_grid_plots(other, direction)
  has_the_grid_pairs(other, direction)
}

pub proof fn zones_never_change_the_pairs(field: Field, other: Field, direction: Direction) {
  require other.width == field.width, other.rows == field.rows, other.skipped == field.skipped
  claim grid_pairs(other, direction) == grid_pairs(field, direction)
}

// Returns how many times a stressed plot comes straight after another.
pub fn count_pairs(strip: [Plot]) -> Size {
  claim result == pairs_in(strip)

  var pairs = 0
  for at in 1..strip.size {
    if strip[at - 1] == :stressed and strip[at] == :stressed { pairs += 1 }
  }

  pairs
}
