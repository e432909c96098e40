// Why a strip has the same plots and pairs as the grid that it was made from.
part of strip

proof fn pairs_add_up(first: [Plot], second: [Plot]) {
  require not ends_stressed(first)
  claim pairs_in(first + second) == pairs_in(first) + pairs_in(second)

  if second.size > 0 { pairs_add_up(first, second[..second.size - 1]) }
}

proof fn laying_out_keeps_totals(lines: [List<Plot>]) {
  claim not ends_stressed(laid_out(lines))
  claim stressed_in(laid_out(lines)) == lines.sum(line => stressed_in(line))
  claim observed_in(laid_out(lines)) == lines.sum(line => observed_in(line))
  claim pairs_in(laid_out(lines)) == lines.sum(line => pairs_in(line))

  if lines.last() is some(last) {
    before = lines[..lines.size - 1]
    laying_out_keeps_totals(before)
    pairs_add_up(laid_out(before), last)
  }
}

proof fn breaking_keeps_counts(column: [Plot], field: Field, passes: fn(Plot) -> Bool) {
  require not passes(:unobserved)
  claim broken(column, field, :unobserved).count(passes) == column.count(passes)

  if column.size > 0 {
    breaking_keeps_counts(column[..column.size - 1], field, passes)
  }
}

proof fn columns_count_the_same(field: Field, passes: fn(Plot) -> Bool) {
  require not passes(:unobserved)
  claim lines_of(field, :across).sum(line => line.count(passes))
    == field.rows.sum(row => row.count(passes))

  prove every at in 0..field.width {
    lines_of(field, :across)[at].count(passes) == plots_down(field, at).count(passes)
  } by {
    breaking_keeps_counts(plots_down(field, at), field, passes)
  }

  sum_by_rows_or_columns(
    field.rows,
    range_list(0, field.width),
    (row, at) => Int(passes(row.get(at) else :unobserved)),
    row => row.count(passes),
    at => plots_down(field, at).count(passes),
  )
}

proof fn columns_have_the_same_plots(field: Field) {
  claim lines_of(field, :across).sum(line => stressed_in(line))
    == field.rows.sum(row => stressed_in(row))
  claim lines_of(field, :across).sum(line => observed_in(line))
    == field.rows.sum(row => observed_in(row))

  columns_count_the_same(field, plot => plot == :stressed)
  columns_count_the_same(field, plot => plot != :unobserved)
}

proof fn pairs_by_index(line: [Plot], is_pair: fn(Int) -> Bool) {
  require every at in 1..line.size {
    is_pair(at) == (line[at - 1] == :stressed and line[at] == :stressed)
  }

  claim pairs_in(line) == range_list(1, line.size).count(is_pair)

  if line.size > 0 { pairs_by_index(line[..line.size - 1], is_pair) }
}

proof fn broken_pairs_by_index(column: [Plot], field: Field, is_pair: fn(Int) -> Bool) {
  require every at in 1..column.size {
    is_pair(at)
      == (column[at - 1] == :stressed
        and column[at] == :stressed
        and not field.has_skipped_above(at))
  }

  claim pairs_in(broken(column, field, :unobserved)) == range_list(1, column.size).count(is_pair)
  claim ends_stressed(broken(column, field, :unobserved)) == ends_stressed(column)

  if column.size > 0 {
    broken_pairs_by_index(column[..column.size - 1], field, is_pair)
  }
}

proof fn lines_have_the_grid_pairs(field: Field, direction: Direction) {
  claim lines_of(field, direction).sum(line => pairs_in(line)) == grid_pairs(field, direction)

  lines = lines_of(field, direction)
  if direction == :along {
    prove every row in 0..field.rows.size { pairs_in(lines[row]) == row_pairs(field, row) } by {
      pairs_by_index(lines[row], at => pairs_with_left(field, row, at))
    }
  } else {
    prove every at in 0..field.width { pairs_in(lines[at]) == column_pairs(field, at) } by {
      broken_pairs_by_index(plots_down(field, at), field, row => pairs_with_above(field, row, at))
    }
  }
}

proof fn has_the_grid_pairs(field: Field, direction: Direction) {
  claim pairs_in(plots_laid_out(field, direction)) == grid_pairs(field, direction)

  laying_out_keeps_totals(lines_of(field, direction))
  lines_have_the_grid_pairs(field, direction)
}

spec fn have_same_unobserved(first: [List<Plot>], second: [List<Plot>]) -> Bool {
  first.size == second.size
    and every at in 0..first.size { has_same_unobserved(first[at], second[at]) }
}

proof fn breaking_keeps_places(first: [Plot], second: [Plot], field: Field, other: Field) {
  spec placed = broken(first, other, :unobserved)
  spec surveyed = broken(second, field, :unobserved)

  require has_same_unobserved(first, second), is_placement_on(other, field)

  claim has_same_unobserved(placed, surveyed)
  claim if placed == surveyed { first == second }

  if first.size > 0 {
    breaking_keeps_places(first[..first.size - 1], second[..second.size - 1], field, other)
  }
}

proof fn breaks_ignore_the_plots(column: [Int], field: Field, other: Field) {
  require other.rows.size == field.rows.size, other.skipped == field.skipped
  claim broken(column, other, no_zone) == broken(column, field, no_zone)

  if column.size > 0 {
    breaks_ignore_the_plots(column[..column.size - 1], field, other)
  }
}

proof fn zones_ignore_the_plots(field: Field, other: Field, direction: Direction) {
  require is_placement_on(other, field), other.zones == field.zones
  claim zone_lines(other, direction) == zone_lines(field, direction)

  prove every at in 0..field.width {
    zone_lines(other, :across)[at] == zone_lines(field, :across)[at]
  } by {
    prove zones_down(other, at) == zones_down(field, at)
    breaks_ignore_the_plots(zones_down(field, at), field, other)
  }
}

proof fn lines_keep_their_unobserved(field: Field, other: Field, direction: Direction) {
  require is_placement_on(other, field)
  claim have_same_unobserved(lines_of(other, direction), lines_of(field, direction))
  claim if lines_of(other, direction) == lines_of(field, direction) { other.rows == field.rows }

  if direction == :across {
    placed = lines_of(other, direction)
    surveyed = lines_of(field, direction)
    prove every at in 0..field.width {
      has_same_unobserved(placed[at], surveyed[at])
        and if placed[at] == surveyed[at] { plots_down(other, at) == plots_down(field, at) }
    } by {
      breaking_keeps_places(plots_down(other, at), plots_down(field, at), field, other)
    }
  }
}

proof fn laying_out_keeps_places(first: [List<Plot>], second: [List<Plot>]) {
  require have_same_unobserved(first, second)
  claim has_same_unobserved(laid_out(first), laid_out(second))
  claim if laid_out(first) == laid_out(second) { first == second }

  if first.size > 0 {
    laying_out_keeps_places(first[..first.size - 1], second[..second.size - 1])
  }
}

proof fn zones_add_up(
  first: [Plot],
  second: [Plot],
  zones: [Int],
  more: [Int],
  zone: Int,
  kind: Plot,
) {
  require zones.size == first.size
  claim in_zone(first + second, zones + more, zone, kind)
    == in_zone(first, zones, zone, kind) + in_zone(second, more, zone, kind)

  if second.size > 0 {
    zones_add_up(first, second[..second.size - 1], zones, more, zone, kind)
  }
}

proof fn in_zone_by_index(
  line: [Plot],
  zones: [Int],
  zone: Int,
  kind: Plot,
  is_one: fn(Int) -> Bool,
) {
  require every at in 0..line.size { is_one(at) == (line[at] == kind and zones.get(at) == zone) }
  claim in_zone(line, zones, zone, kind) == range_list(0, line.size).count(is_one)

  if line.size > 0 {
    in_zone_by_index(line[..line.size - 1], zones, zone, kind, is_one)
  }
}

proof fn breaking_keeps_zones(
  column: [Plot],
  zones: [Int],
  field: Field,
  zone: Int,
  kind: Plot,
  is_one: fn(Int) -> Bool,
) {
  require kind != :unobserved, zones.size == column.size
  require every at in 0..column.size { is_one(at) == (column[at] == kind and zones[at] == zone) }
  claim broken(zones, field, no_zone).size == broken(column, field, :unobserved).size
  claim in_zone(broken(column, field, :unobserved), broken(zones, field, no_zone), zone, kind)
    == range_list(0, column.size).count(is_one)

  if column.size > 0 {
    last = column.size - 1
    plots = broken(column[..last], field, :unobserved)
    zoned = broken(zones[..last], field, no_zone)
    breaking_keeps_zones(column[..last], zones[..last], field, zone, kind, is_one)
    if field.has_skipped_above(last) {
      zones_add_up(plots, [:unobserved], zoned, [no_zone], zone, kind)
      zones_add_up(
        plots + [:unobserved],
        [column[last]],
        zoned + [no_zone],
        [zones[last]],
        zone,
        kind,
      )
    } else {
      zones_add_up(plots, [column[last]], zoned, [zones[last]], zone, kind)
    }
  }
}

proof fn laying_out_keeps_zones(
  lines: [List<Plot>],
  zones: [List<Int>],
  zone: Int,
  kind: Plot,
  in_line: fn(Int) -> Int,
) {
  require kind != :unobserved, zones.size == lines.size
  require every at in 0..lines.size {
    zones[at].size == lines[at].size and in_line(at) == in_zone(lines[at], zones[at], zone, kind)
  }

  claim joined(zones, no_zone).size == laid_out(lines).size
  claim in_zone(laid_out(lines), joined(zones, no_zone), zone, kind)
    == range_list(0, lines.size).sum(in_line)

  if lines.size > 0 {
    last = lines.size - 1
    plots = laid_out(lines[..last])
    zoned = joined(zones[..last], no_zone)
    laying_out_keeps_zones(lines[..last], zones[..last], zone, kind, in_line)
    zones_add_up(plots, lines[last], zoned, zones[last], zone, kind)
    zones_add_up(plots + lines[last], [:unobserved], zoned + zones[last], [no_zone], zone, kind)
  }
}

spec fn count_in_column(field: Field, column: Int, zone: Int, kind: Plot) -> Int {
  range_list(0, field.rows.size).count(row => field.has_at(row, column, zone, kind))
}

proof fn zone_has_its_grid_plots(field: Field, direction: Direction, zone: Int, kind: Plot) {
  require kind != :unobserved
  claim zones_laid_out(field, direction).size == plots_laid_out(field, direction).size
  claim in_zone(plots_laid_out(field, direction), zones_laid_out(field, direction), zone, kind)
    == field.count_in_zone(zone, kind)

  lines = lines_of(field, direction)
  zones = zone_lines(field, direction)
  if direction == :along {
    prove every row in 0..lines.size {
      in_zone(lines[row], zones[row], zone, kind) == field.count_in_row(row, zone, kind)
    } by {
      in_zone_by_index(lines[row], zones[row], zone, kind, at => field.has_at(row, at, zone, kind))
    }

    laying_out_keeps_zones(lines, zones, zone, kind, row => field.count_in_row(row, zone, kind))
  } else {
    prove every at in 0..lines.size {
      zones[at].size == lines[at].size
        and in_zone(lines[at], zones[at], zone, kind) == count_in_column(field, at, zone, kind)
    } by {
      breaking_keeps_zones(
        plots_down(field, at),
        zones_down(field, at),
        field,
        zone,
        kind,
        row => field.has_at(row, at, zone, kind),
      )
    }

    laying_out_keeps_zones(lines, zones, zone, kind, at => count_in_column(field, at, zone, kind))
    sum_by_rows_or_columns(
      range_list(0, field.rows.size),
      range_list(0, field.width),
      (row, at) => Int(field.has_at(row, at, zone, kind)),
      row => field.count_in_row(row, zone, kind),
      at => count_in_column(field, at, zone, kind),
    )
  }
}

proof fn zones_have_their_grid_plots(field: Field, direction: Direction) {
  spec plots = plots_laid_out(field, direction)
  spec zones = zones_laid_out(field, direction)
  claim zones.size == plots.size
  claim by_zone(plots, zones, :stressed) == field.by_zone(:stressed)
  claim observed_by_zone(plots, zones) == field.observed_by_zone()

  zone_has_its_grid_plots(field, direction, no_zone, :stressed)
  prove every zone in 0..zone_count {
    in_zone(plots, zones, zone, :stressed) == field.count_in_zone(zone, :stressed)
      and in_zone(plots, zones, zone, :healthy) == field.count_in_zone(zone, :healthy)
  } by {
    zone_has_its_grid_plots(field, direction, zone, :stressed)
    zone_has_its_grid_plots(field, direction, zone, :healthy)
  }
}

pub proof fn has_the_grid_plots(field: Field, direction: Direction) {
  spec plots = plots_laid_out(field, direction)
  spec zones = zones_laid_out(field, direction)
  claim stressed_in(plots) == field.rows.sum(row => stressed_in(row))
  claim observed_in(plots) == field.rows.sum(row => observed_in(row))
  claim has_zones(plots, zones) and zones.size == plots.size
  claim by_zone(plots, zones, :stressed) == field.by_zone(:stressed)
  claim observed_by_zone(plots, zones) == field.observed_by_zone()

  laying_out_keeps_totals(lines_of(field, direction))
  columns_have_the_same_plots(field)
  zones_have_their_grid_plots(field, direction)
  prove every at in 0..field.width {
    every zone in zone_lines(field, :across)[at] { 0 <= zone < zone_count }
  } by {
    breaking_adds_only_zones(zones_down(field, at), field)
  }

  joining_adds_only_zones(zone_lines(field, direction))
}

proof fn breaking_adds_only_zones(column: [Int], field: Field) {
  require every zone in column { 0 <= zone < zone_count }
  claim every zone in broken(column, field, no_zone) { 0 <= zone < zone_count }

  if column.size > 0 { breaking_adds_only_zones(column[..column.size - 1], field) }
}

proof fn joining_adds_only_zones(lines: [List<Int>]) {
  require every line in lines, zone in line { 0 <= zone < zone_count }
  claim every zone in joined(lines, no_zone) { 0 <= zone < zone_count }

  if lines.size > 0 { joining_adds_only_zones(lines[..lines.size - 1]) }
}
