// What the report has to say. These definitions never run. They take each number from the field and
// the direction that its line names, and never from the odds that the program worked out.
import ./chance
import ./drawing
import ./field { Field }
import ./placements { choose_in_each, with_at_least, with_pairs }
import ./strip { Direction, grid_pairs, plots_laid_out, zones_laid_out }
import ./threshold { Threshold }

// ## The numbers

spec fn placed(field: Field) -> [Int] { field.by_zone(:stressed) }

pub spec fn all_placements(field: Field) -> Int {
  choose_in_each(field.observed_by_zone(), placed(field))
}

pub spec fn making(field: Field, direction: Direction, pairs: Int) -> Int {
  with_pairs(
    plots_laid_out(field, direction),
    zones_laid_out(field, direction),
    placed(field),
    pairs,
  )
}

pub spec fn as_clustered(field: Field, direction: Direction) -> Int {
  with_at_least(
    plots_laid_out(field, direction),
    zones_laid_out(field, direction),
    placed(field),
    grid_pairs(field, direction),
  )
}

pub spec fn is_clustered(field: Field, direction: Direction, threshold: Threshold) -> Bool {
  threshold.covers(as_clustered(field, direction), all_placements(field))
}

// ## The summary, which stands beside the map

spec fn name(direction: Direction) -> [u8] {
  if direction == :along { "Along rows" } else { "Across rows" }
}

pub spec fn is_verdict_of(
  lines: [Text],
  field: Field,
  direction: Direction,
  threshold: Threshold,
) -> Bool {
  verdict: [u8] = if is_clustered(field, direction, threshold) {
    "CLUSTERED"
  } else {
    "no clustering shown"
  }

  pairs = signed_decimal(grid_pairs(field, direction))
  lines.size == 4
    and lines[0] == ""
    and lines[1] == name(direction) + ": " + verdict
    and lines[2] == "  Stressed pairs: " + pairs
    and lines[3].bytes.strip_prefix("  Chance of " + pairs + " or more: ") is some(short)
    and chance.describes(short, as_clustered(field, direction), all_placements(field))
}

spec fn by_kind(healthy: Int, stressed: Int, unobserved: Int) -> [u8] {
  observed = signed_decimal(healthy) + " healthy, " + signed_decimal(stressed) + " stressed, "
  observed + signed_decimal(unobserved) + " unobserved"
}

pub spec fn plots_line(field: Field) -> [u8] {
  "Plots: " + by_kind(
    field.count_in_field(:healthy),
    field.count_in_field(:stressed),
    field.count_in_field(:unobserved),
  )
}

pub spec fn has_zone(field: Field, zone: Int) -> Bool {
  field.count_in_zone(zone, :healthy)
      + field.count_in_zone(zone, :stressed)
      + field.count_in_zone(zone, :unobserved)
    > 0
}

// The zones whose letters are on the zone map, in alphabetical order.
pub spec fn lettered(field: Field) -> [Int] {
  range_list(1, 27).filter(zone => has_zone(field, zone))
}

pub spec fn is_summary_of(lines: [Text], field: Field, threshold: Threshold) -> Bool {
  start = 2 + Int(field.zones is not none) + Int(field.skipped is not none)
  lines.size == start + 8
    and lines[0] == plots_line(field)
    and lines[1] == "Threshold: " + threshold.written.bytes + " for each direction"
    and (field.zones is none or lines[2] == "Zones: " + signed_decimal(lettered(field).size))
    and (if field.skipped is some(skipped) {
      lines[start - 1] == "Skipped rows: " + skipped.list.bytes
    })
    and is_verdict_of(lines[start..start + 4], field, :along, threshold)
    and is_verdict_of(lines[start + 4..], field, :across, threshold)
}

pub spec fn line_of_both(left: [Text], right: [Text], at: Int) -> [u8] {
  width = if left.size > 0 { left[0].size } else { 0 }
  first = if 0 <= at < left.size { left[at].bytes } else { repeated_byte(' ', width) }
  second: [u8] = if 0 <= at < right.size { right[at].bytes } else { "" }
  (first + "    " + second).trim_end_chars(" ") + "\n"
}

pub spec fn beside(left: [Text], right: [Text]) -> [u8] {
  range_list(0, max(left.size, right.size)).flat_map(at => line_of_both(left, right, at))
}

// ## The zones, which come after the legend

pub spec fn zone_line(field: Field, zone: Int) -> [u8] {
  plots = by_kind(
    field.count_in_zone(zone, :healthy),
    field.count_in_zone(zone, :stressed),
    field.count_in_zone(zone, :unobserved),
  )
  "Zone " + [drawing.letter_of(zone)] + ": " + plots
}

pub spec fn is_zone_key_of(lines: [Text], field: Field) -> Bool {
  lines.size == lettered(field).size
    and every at, line in lines { line == zone_line(field, lettered(field)[at]) }
}

pub spec fn is_zone_section_of(text: [u8], field: Field) -> Bool {
  if field.zones is none { return text == "" }
  any map: List<Text>, key: List<Text> {
    drawing.is_zone_map_of(map, field)
      and is_zone_key_of(key, field)
      and text == beside(map, key) + "\n"
  }
}

// ## The exact odds

pub spec fn odds_line(field: Field, direction: Direction) -> [u8] {
  pairs = signed_decimal(grid_pairs(field, direction))
  tail = decimal_with_commas(as_clustered(field, direction))
  total = decimal_with_commas(all_placements(field))
  "  " + name(direction) + ", " + pairs + " or more pairs: " + tail + " in " + total + "\n"
}

pub spec fn exact_odds_of(field: Field) -> [u8] {
  heading: [u8] = if field.zones is none {
    "Exact odds, among all placements of the stressed plots on the observed ones:\n"
  } else {
    "Exact odds, among all placements that keep each zone's number of stressed plots:\n"
  }

  heading + odds_line(field, :along) + odds_line(field, :across)
}

// ## The tables of counts

pub spec fn cells(first: [u8], second: [u8], widths: (Int, Int)) -> [u8] {
  first.pad_start(widths.0, ' ') + "  " + second.pad_start(widths.1, ' ')
}

pub spec fn table_row(field: Field, direction: Direction, pairs: Int, widths: (Int, Int)) -> [u8] {
  note: [u8] = if pairs == grid_pairs(field, direction) { "  <- this field" } else { "" }
  count = decimal_with_commas(making(field, direction, pairs))
  cells(signed_decimal(pairs), count, widths) + note + "\n"
}

pub spec fn table_up_to(field: Field, direction: Direction, most: Int, widths: (Int, Int)) -> [u8] {
  heading = name(direction) + ":\n" + cells("Pairs", "Placements", widths) + "\n"
  rows = range_list(0, most + 1).flat_map(pairs => table_row(field, direction, pairs, widths))
  heading + rows + cells("Total", decimal_with_commas(all_placements(field)), widths) + "\n"
}

pub spec fn is_most_pairs(field: Field, direction: Direction, most: Int) -> Bool {
  making(field, direction, most) > 0 and every pairs: Int {
    if pairs > most { making(field, direction, pairs) == 0 }
  }
}

// The table has a row for each number of pairs up to the most. Its columns may be of any width.
pub spec fn is_table_of(text: [u8], field: Field, direction: Direction) -> Bool {
  any most: Int, widths: (Int, Int) {
    is_most_pairs(field, direction, most) and text == table_up_to(field, direction, most, widths)
  }
}

// ## The whole report

// The opening is all that comes before the tables.
pub spec fn is_opening_of(text: [u8], field: Field, threshold: Threshold) -> Bool {
  any map: List<Text>, summary: List<Text>, zones: Text {
    drawing.is_drawing_of(map, field)
      and is_summary_of(summary, field, threshold)
      and is_zone_section_of(zones, field)
      and text
        == beside(map, summary)
          + "\n"
          + drawing.legend
          + "\n\n"
          + zones.bytes
          + exact_odds_of(field)
  }
}

pub spec fn is_report_of(
  text: [u8],
  field: Field,
  threshold: Threshold,
  with_counts: Bool,
) -> Bool {
  if not with_counts { return is_opening_of(text, field, threshold) }
  any opening: Text, along: Text, across: Text {
    is_opening_of(opening, field, threshold)
      and is_table_of(along, field, :along)
      and is_table_of(across, field, :across)
      and text == opening.bytes + "\n" + along.bytes + "\n" + across.bytes
  }
}
