// Lays a field out as one strip of plots for each direction, so that two plots are neighbors in
// that direction just when they're next to each other in the strip.
import ./field { Field, Plot, Zone, no_zone, zone_count }
import ./placements {
  by_zone, ends_stressed, has_same_gaps, has_zones, in_zone, markings, observed_by_zone,
  observed_in, pairs_in, stressed_in,
}

part proofs/strip

pub type Direction = along | across

spec fn pairs_with_left(field: Field, row: Int, column: Int) -> Bool {
  field.is_stressed(row, column) and field.is_stressed(row, column - 1)
}

pub spec fn pairs_with_above(field: Field, row: Int, column: Int) -> Bool {
  field.is_stressed(row, column)
    and field.is_stressed(row - 1, column)
    and not field.has_gap_above(row)
}

spec fn row_pairs(field: Field, row: Int) -> Int {
  range_list(1, field.width).count(column => pairs_with_left(field, row, column))
}

spec fn column_pairs(field: Field, column: Int) -> Int {
  range_list(1, field.rows.size).count(row => pairs_with_above(field, row, column))
}

// The pairs of stressed neighbors, by their places in the grid.
pub spec fn grid_pairs(field: Field, direction: Direction) -> Int {
  match direction {
    :along => range_list(0, field.rows.size).sum(row => row_pairs(field, row))
    :across => range_list(0, field.width).sum(column => column_pairs(field, column))
  }
}

// A column of the field, with a gap wherever rows were skipped.
spec fn broken<T: Exact>(column: [T], field: Field, gap: T) -> [T] {
  last = column.last() else return []
  row = column.size - 1
  above = broken(column[..row], field, gap)
  if field.has_gap_above(row) { above + [gap] + [last] } else { above + [last] }
}

spec fn plots_down(field: Field, column: Int) -> [Plot] {
  field.rows.map(row => row.get(column) else :unobserved)
}

spec fn zones_down(field: Field, column: Int) -> [Int] {
  range_list(0, field.rows.size).map(row => field.zone_of(row, column))
}

pub spec fn lines_of(field: Field, direction: Direction) -> [List<Plot>] {
  match direction {
    :along => field.rows
    :across =>
      range_list(0, field.width).map(at => broken(plots_down(field, at), field, :unobserved))
  }
}

spec fn with_gaps<T: Exact>(lines: [List<T>], gap: T) -> [T] {
  last = lines.last() else return []
  with_gaps(lines[..lines.size - 1], gap) + last + [gap]
}

pub spec fn laid_out(lines: [List<Plot>]) -> [Plot] { with_gaps(lines, :unobserved) }

spec fn zone_lines(field: Field, direction: Direction) -> [List<Int>] {
  rows = range_list(0, field.rows.size)
  columns = range_list(0, field.width)
  match direction {
    :along => rows.map(row => columns.map(column => field.zone_of(row, column)))
    :across => columns.map(column => broken(zones_down(field, column), field, no_zone))
  }
}

pub spec fn zones_laid_out(field: Field, direction: Direction) -> [Int] {
  with_gaps(zone_lines(field, direction), no_zone)
}

// Puts an unobserved plot where rows were skipped, so that those on either side aren't linked.
fn column_at(field: Field, column: Size) -> List<Plot> {
  require column < field.width
  claim result == broken(plots_down(field, column), field, :unobserved)

  var line = List<Plot>()
  for row, plots in field.rows {
    if field.follows_gap(row) { line.push(:unobserved) }
    line.push(plots[column])
  }

  line
}

fn columns(field: Field) -> List<List<Plot>> {
  claim result == lines_of(field, :across)

  List.filled_by(field.width, at => column_at(field, at))
}

// Puts an unobserved plot after each line, so that its end isn't linked to the next one's start.
fn joined(lines: [List<Plot>]) -> List<Plot> {
  claim result == laid_out(lines)

  var strip = List<Plot>()
  for line in lines {
    strip.extend(line)
    strip.push(:unobserved)
  }

  strip
}

pub fn of(field: Field, direction: Direction) -> List<Plot> {
  claim result == laid_out(lines_of(field, direction))

  // The strip has the field's plots, and no pair is lost or made up.
  claim stressed_in(result) == field.rows.sum(row => stressed_in(row))
  claim observed_in(result) == field.rows.sum(row => observed_in(row))
  claim pairs_in(result) == grid_pairs(field, direction)

  proof laying_out_keeps_totals(lines_of(field, direction))
  proof columns_have_the_same_plots(field)
  proof lines_have_the_grid_pairs(field, direction)
  match direction {
    :along => joined(field.rows)
    :across => joined(columns(field))
  }
}

// Returns the zone of each plot on the field's strip.
pub fn zones_of(field: Field, direction: Direction) -> List<Zone> {
  spec plots = laid_out(lines_of(field, direction))
  claim result == zones_laid_out(field, direction) and result.size == plots.size

  // Each zone has the plots that it has on the grid.
  claim by_zone(plots, result, :stressed) == field.by_zone(:stressed)
  claim observed_by_zone(plots, result) == field.observed_by_zone()

  proof zones_have_their_grid_plots(field, direction)
  spec listed = zone_lines(field, direction)
  is_along = direction == :along
  (lines, length) = if is_along {
    (field.rows.size, field.width)
  } else {
    (field.width, field.rows.size)
  }

  var zones = List<Zone>()
  for line in 0..lines {
    invariant zones == with_gaps(listed[..line], no_zone)

    for at in 0..length {
      invariant zones
        == with_gaps(listed[..line], no_zone)
          + if is_along {
            listed[line][..at]
          } else {
            broken(zones_down(field, line)[..at], field, no_zone)
          }

      if not is_along and field.follows_gap(at) { zones.push(no_zone) }
      zones.push(if is_along { field.zone_at(line, at) } else { field.zone_at(at, line) })
    }

    zones.push(no_zone)
  }

  zones
}

// The other field differs at most in which of the observed plots are stressed.
spec fn is_placement_on(other: Field, field: Field) -> Bool {
  other.width == field.width
    and other.rows.size == field.rows.size
    and other.skipped == field.skipped
    and every row in 0..field.rows.size { has_same_gaps(other.rows[row], field.rows[row]) }
}

// The odds count the markings of the surveyed field's strip. Each placement on the grid is one of
// those, with the stressed plots and the pairs that it has on the grid, and no two are the same
// one.
pub proof fn placements_are_counted_as_on_the_grid(
  field: Field,
  other: Field,
  direction: Direction,
) {
  spec surveyed = laid_out(lines_of(field, direction))
  spec placed = laid_out(lines_of(other, direction))

  require is_placement_on(other, field)

  claim markings(surveyed).count(listed => listed == placed) == 1
  claim stressed_in(placed) == other.rows.sum(row => stressed_in(row))
  claim pairs_in(placed) == grid_pairs(other, direction)
  claim if placed == surveyed { other.rows == field.rows }

  // It keeps the zones on the strip just when it keeps them on the grid.
  claim if other.zones == field.zones {
    by_zone(placed, zones_laid_out(field, direction), :stressed) == other.by_zone(:stressed)
  } by {
    zones_ignore_the_plots(field, other, direction)
    zones_have_their_grid_plots(other, direction)
  }

  lines_keep_their_gaps(field, other, direction)
  laying_out_keeps_places(lines_of(other, direction), lines_of(field, direction))
  placements.each_marking_is_listed_once(surveyed, placed)
  laying_out_keeps_totals(lines_of(other, direction))
  columns_have_the_same_plots(other)
  lines_have_the_grid_pairs(other, direction)
}

pub proof fn zones_never_change_the_pairs(field: Field, other: Field, direction: Direction) {
  require other.width == field.width, other.rows == field.rows, other.skipped == field.skipped
  claim grid_pairs(other, direction) == grid_pairs(field, direction)
}

// Returns how many times a stressed plot comes straight after another.
pub fn count_pairs(strip: [Plot]) -> Size {
  claim result == pairs_in(strip)

  var pairs = 0
  for at in 1..strip.size {
    if strip[at - 1] == :stressed and strip[at] == :stressed { pairs += 1 }
  }

  pairs
}
