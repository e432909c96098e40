// The report: the verdicts beside the marked map, and any zones and the exact odds below it.
import big { Nat }
import ./chance
import ./drawing
import ./field { Field, zone_count }
import ./odds { Odds }
import ./report_format as format
import ./strip { Direction }
import ./threshold { Threshold }
import ./zones

data Finding { direction: Direction, odds: Odds }

// The finding has this field's numbers, for the direction that it names.
spec fn Finding.is_of(self, field: Field) -> Bool {
  @odds.pairs == strip.grid_pairs(field, @direction)
    and @odds.as_clustered.value() == format.as_clustered(field, @direction)
    and @odds.total.value() == format.all_placements(field)
    and format.is_most_pairs(field, @direction, @odds.counts.size - 1)
    and every pairs, count in @odds.counts {
      count.value() == format.making(field, @direction, pairs)
    }
}

spec fn Finding.is_judged(self, field: Field, threshold: Threshold) -> Bool {
  @is_of(field) and @odds.is_clustered == format.is_clustered(field, @direction, threshold)
}

fn find(field: Field, direction: Direction, threshold: Threshold) -> Finding {
  claim result.direction == direction and result.is_judged(field, threshold)

  Finding { direction, odds: odds.of(field, direction, threshold) }
}

table title(direction: Direction) -> Str {
  :along  => "Along rows"
  :across => "Across rows"
}

fn in_full(count: Nat) -> Text {
  claim result == decimal_with_commas(count.value())

  count.decimal().with_commas()
}

fn verdict_lines(finding: Finding) -> List<Text> {
  claim every field: Field, threshold: Threshold {
    if finding.is_judged(field, threshold) {
      format.is_verdict_of(result, field, finding.direction, threshold)
    }
  }

  odds = finding.odds
  verdict = if odds.is_clustered { "CLUSTERED" } else { "no clustering shown" }
  [
    "",
    "{title(finding.direction)}: {verdict}",
    "  Stressed pairs: {odds.pairs}",
    "  Chance of {odds.pairs} or more: {chance.describe(odds.as_clustered, odds.total)}",
  ]
}

fn by_kind(healthy: Int, stressed: Int, unobserved: Int) -> Text {
  "{healthy} healthy, {stressed} stressed, {unobserved} unobserved"
}

fn plots_line(field: Field) -> Text {
  claim result == format.plots_line(field)

  "Plots: {by_kind(field.count(:healthy), field.count(:stressed), field.count(:unobserved))}"
}

// Returns a line for each letter on the zone map, in alphabetical order.
fn zone_key(field: Field) -> List<Text> {
  claim format.is_zone_key_of(result, field)

  healthy = field.count_by_zone(:healthy)
  stressed = field.count_by_zone(:stressed)
  unobserved = field.count_by_zone(:unobserved)
  var lines = List<Text>()
  for zone in 1..zone_count {
    spec listed = range_list(1, zone).filter(earlier => format.has_zone(field, earlier))

    invariant lines.size == listed.size
      and every at, line in lines { line == format.zone_line(field, listed[at]) }

    if healthy[zone] + stressed[zone] + unobserved[zone] == 0 { continue }
    plots = by_kind(healthy[zone], stressed[zone], unobserved[zone])
    lines.push("Zone {zones.mark_of(zone)}: {plots}")
  }

  lines
}

fn summary(field: Field, threshold: Threshold, along: Finding, across: Finding) -> List<Text> {
  proved require along.direction == :along and along.is_judged(field, threshold)
  proved require across.direction == :across and across.is_judged(field, threshold)
  claim format.is_summary_of(result, field, threshold)

  var heading: List<Text> = [plots_line(field), "Threshold: {threshold} for each direction"]
  if field.zones is not none { heading.push("Zones: {zone_key(field).size}") }
  if field.skipped is some(skipped) { heading.push("Skipped rows: {skipped.list}") }
  heading + verdict_lines(along) + verdict_lines(across)
}

// The lines on the left have to be of one length.
fn side_by_side(left: [Text], right: [Text]) -> Text {
  claim result == format.beside(left, right)

  blank = " ".repeat(left[0].size)
  var text = ""
  for at in 0..max(left.size, right.size) {
    invariant text == range_list(0, at).flat_map(done => format.line_of_both(left, right, done))

    line = "{left.get(at) else blank}    {right.get(at) else ""}"
    text.add("{line.trim_end_chars(" ")}\n")
  }

  text
}

fn zone_section(field: Field) -> Text {
  claim format.is_zone_section_of(result, field)

  if field.zones is none { return "" }
  "{side_by_side(drawing.zone_map(field), zone_key(field))}\n"
}

fn odds_line(finding: Finding) -> Text {
  claim every field: Field {
    if finding.is_of(field) { result == format.odds_line(field, finding.direction) }
  }

  odds = finding.odds
  share = "{in_full(odds.as_clustered)} in {in_full(odds.total)}"
  "  {title(finding.direction)}, {odds.pairs} or more pairs: {share}\n"
}

// These go below the map, since the numbers can be hundreds of digits long.
fn exact_odds(field: Field, along: Finding, across: Finding) -> Text {
  proved require along.direction == :along and along.is_of(field)
  proved require across.direction == :across and across.is_of(field)
  claim result == format.exact_odds_of(field)

  which = if field.zones is none {
    "of the stressed plots on the observed ones"
  } else {
    "that keep each zone's number of stressed plots"
  }

  "Exact odds, among all placements {which}:\n{odds_line(along)}{odds_line(across)}"
}

fn cells(first: Str, second: Str, widths: (Int, Int)) -> Text {
  claim result == format.cells(first, second, widths)

  "{first.pad_start(widths.0)}  {second.pad_start(widths.1)}"
}

fn count_table(finding: Finding) -> Text {
  claim every field: Field {
    if finding.is_of(field) { format.is_table_of(result, field, finding.direction) }
  }

  odds = finding.odds
  total = in_full(odds.total)
  widths = (max("Pairs".size, "{odds.counts.size - 1}".size), max("Placements".size, total.size))
  var rows = ""
  for pairs, count in odds.counts {
    invariant every field: Field {
      if finding.is_of(field) {
        rows == range_list(0, pairs)
          .flat_map(done => format.table_row(field, finding.direction, done, widths))
      }
    }

    note = if pairs == odds.pairs { "  <- this field" } else { "" }
    rows.add("{cells("{pairs}", in_full(count), widths)}{note}\n")
  }

  heading = "{title(finding.direction)}:\n{cells("Pairs", "Placements", widths)}\n"
  text = "{heading}{rows}{cells("Total", total, widths)}\n"
  prove every field: Field {
    if finding.is_of(field) {
      text == format.table_up_to(field, finding.direction, odds.counts.size - 1, widths)
    }
  }

  text
}

pub fn of(field: Field, threshold: Threshold, with_counts: Bool) -> Text {
  claim if field.rows.size > 0 { format.is_report_of(result, field, threshold, with_counts) }

  along = find(field, :along, threshold)
  across = find(field, :across, threshold)
  top = side_by_side(drawing.marked_map(field), summary(field, threshold, along, across))
  opening = "{top}\n{drawing.legend}\n\n{zone_section(field)}{exact_odds(field, along, across)}"
  prove if field.rows.size > 0 { format.is_opening_of(opening, field, threshold) }
  if with_counts { "{opening}\n{count_table(along)}\n{count_table(across)}" } else { opening }
}
