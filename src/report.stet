// The report: the verdicts beside the marked map, and the exact odds below it.
import big { Nat }
import unicode
import ./chance
import ./drawing
import ./field { Field, Plot }
import ./odds { Odds }
import ./strip { Direction }
import ./threshold { Threshold }

data Finding { direction: Direction, odds: Odds }

table title(direction: Direction) -> Str {
  :along  => "Along rows"
  :across => "Across rows"
}

fn in_full(count: Nat) -> Text { count.decimal().with_commas() }

fn summary(field: Field, threshold: Threshold, findings: [Finding]) -> List<Text> {
  kinds = Plot.all.map(kind => "{field.count(kind)} {kind.name}")
  var lines: List<Text> = ["Plots: {kinds.join(", ")}", "Threshold: {threshold} for each direction"]
  for Finding { direction, odds } in findings {
    verdict = if odds.is_clustered { "CLUSTERED" } else { "no clustering shown" }
    lines.append([
      "",
      "{title(direction)}: {verdict}",
      "  Stressed pairs: {odds.pairs}",
      "  Chance of {odds.pairs} or more: {chance.describe(odds.as_clustered, odds.total)}",
    ])
  }

  lines
}

// The lines on the left have to be of one length.
fn side_by_side(left: [Text], right: [Text]) -> Text {
  blank = " ".repeat(left[0].size)
  var text = ""
  for at in 0..max(left.size, right.size) {
    line = "{left.get(at) else blank}    {right.get(at) else ""}"
    text.add("{line.trim_end()}\n")
  }

  text
}

// These go below the map, since the numbers can be hundreds of digits long.
fn exact_odds(findings: [Finding]) -> Text {
  var text = "Exact odds, among all placements of the stressed plots on the observed ones:\n"
  for Finding { direction, odds } in findings {
    share = "{in_full(odds.as_clustered)} in {in_full(odds.total)}"
    text.add("  {title(direction)}, {odds.pairs} or more pairs: {share}\n")
  }

  text
}

fn count_table(finding: Finding) -> Text {
  odds = finding.odds
  var rows: List<List<Text>> = [["Pairs", "Placements"]]
  for pairs, count in odds.counts {
    rows.push(["{pairs}", in_full(count), if pairs == odds.pairs { "<- this field" } else { "" }])
  }

  rows.push(["Total", in_full(odds.total)])
  "{title(finding.direction)}:\n{unicode.format_table(rows, [:right, :right])}"
}

pub fn of(field: Field, threshold: Threshold, with_counts: Bool) -> Text {
  findings = Direction.all.map(direction => {
    Finding { direction, odds: odds.of(field, direction, threshold) }
  })

  var sections: List<Text> = [
    side_by_side(drawing.marked_map(field), summary(field, threshold, findings)),
    "{drawing.legend}\n",
    exact_odds(findings),
  ]
  if with_counts { sections.append(findings.map(count_table)) }
  sections.join("\n")
}
