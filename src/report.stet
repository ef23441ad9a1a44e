// What a search returns, and how that's printed.
import unicode
import ./cases { Goal }
import ./conditions { Term }
import ./counts { Counts }
import ./quoting { quote_if_needed }
import ./spots { Spot }

pub data Report {
  goal: Goal,
  // All of the cases, and those of them that were held back.
  counts: Counts,
  held_back: Counts,
  // How many conditions were tried on the held-back cases.
  proposal_count: Size,
  // The highest failure rate comes first, or in a search for regressions, the steepest rise. The
  // exception is a spot that couldn't be shown in a milder one's place, which may come below that
  // one.
  spots: List<Spot>,
}

Report is Shown {
  fn text(self) -> Text {
    var text = """
      Of {@counts.cases.with_noun("case", "cases")}, {summary(@counts, @goal)}.
      {@proposal_count.with_noun("condition was", "conditions were")} tried on the {@held_back.cases.with_commas()} held back.
      """

    if @spots.is_empty() { text.add("\n\nNo weak spot was confirmed.") }
    for at, spot in @spots {
      text.add("\n\n{at + 1}. {spot.condition}\n{details(spot, @goal, at == 0)}")
    }

    text
  }
}

fn summary(counts: Counts, goal: Goal) -> Text {
  match goal {
    :failures => "{counts.failed.with_commas()} failed"
    :regressions => "{counts.broke.with_commas()} broke and {counts.fixed.with_commas()} got fixed"
  }
}

fn details(spot: Spot, goal: Goal, is_first: Bool) -> Text {
  var rows: List<List<Text>> = [
    ["failing", "all cases", "held back"],
    ["here", cell(spot.counts, goal), cell(spot.held_back, goal)],
    ["in the rest", cell(spot.rest, goal), cell(spot.held_back_rest, goal)],
  ]

  // For the first spot, these would repeat the two rows above.
  if not is_first {
    rows.push(["new here", cell(spot.new, goal), cell(spot.held_back_new, goal)])
    rows.push(["left after this", cell(spot.left, goal), cell(spot.held_back_left, goal)])
  }

  for part in spot.parts {
    rows.push(["where {part.condition}", cell(part.counts, goal), cell(part.held_back, goal)])
  }

  for entry in spot.breakdown {
    term = Term { attribute: entry.attribute, test: :equals(entry.category) }
    rows.push(["with {term}", cell(entry.counts, goal), cell(entry.held_back, goal)])
  }

  var lines = unicode.format_table(rows, [:left, :right, :right]).lines().map(line => "   {line}")
  if not spot.examples.is_empty() {
    lines.push("   examples: {spot.examples.map(case => quote_if_needed(case.id)).join(", ")}")
  }

  lines.join("\n")
}

fn cell(counts: Counts, goal: Goal) -> Text {
  if counts.cases == 0 { return "-" }

  now = percent(counts.failed, counts.cases)
  match goal {
    :failures => "{now} ({counts.failed}/{counts.cases})"
    :regressions => "{percent(counts.failed_before, counts.cases)} -> {now} ({counts.failed_before} -> {counts.failed}/{counts.cases})"
  }
}

fn percent(part: Size, whole: Size) -> Text { "{(100.0 * F64(part) / F64(whole)).to_fixed(1)}%" }
