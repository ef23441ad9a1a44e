// Finds one lead, which is the condition that's most worth following among some rows.
import ./bar { Bar }
import ./beam { Aim, Beam, Candidate, less_luck }
import ./conditions { proper_sublists }
import ./cores
import ./promise { is_promising }
import ./regrouping
import ./rewording { plainest, simplified }
import ./table { Clause, Table }
import ./thresholds { min_lift }

// Some corner of any large lead looks worse by luck, so it takes more than luck gives to pursue
// one.
const min_inner_lift = 4.0

pub data Lead {
  clauses: List<Clause>,
  // The lead, any wider condition that it's the core of, and the promising parts of each.
  proposals: List<List<Clause>>,
}

pub fn next_lead(beam: Beam, rows: [Size], bar: Bar?) -> Lead? {
  proved require beam.table.has_rows(rows)

  claim if result is some(lead) {
    beam.table.has_clauses(lead.clauses)
      and every each in lead.proposals { beam.is_well_formed(each, beam.options.max_terms) }
  }

  strongest = try find_strongest(beam, rows, Aim { bar })
  outer = plainest(beam, strongest, rows)

  // Only a core's rows are set aside, so that a later lead can find any other core beside it.
  clauses = cores.innermost(beam, outer, rows, bar)
  var proposals = with_parts(beam, clauses, rows)
  if outer != clauses { proposals.append(with_parts(beam, outer, rows)) }
  Lead { clauses, proposals }
}

// Whether the lead, which was found among these rows, may turn out to be too small to report. A
// group that has `safe_rows` seldom does.
pub fn Lead.may_be_too_small(self, table: Table, rows: [Size], safe_rows: Size) -> Bool {
  proved require table.has_rows(rows) and every each in @proposals { table.has_clauses(each) }

  // Too few new rows in a lead do no harm if one of its parts has enough.
  @proposals.any(each => has_small_side(table, each, table.all_rows, safe_rows))
    or @proposals.all(each => has_small_side(table, each, rows, safe_rows))
}

// Whether fewer than `min_rows` of the rows meet the clauses, or fewer than that don't.
fn has_small_side(table: Table, clauses: [Clause], rows: [Size], min_rows: Size) -> Bool {
  proved require table.has_rows(rows) and table.has_clauses(clauses)

  inside = table.select(rows, clauses).size
  min(inside, rows.size - inside) < min_rows
}

// Returns the lead and its promising parts, since the held-back cases may bear out only some of its
// terms.
fn with_parts(beam: Beam, lead: [Clause], rows: [Size]) -> List<List<Clause>> {
  proved require beam.table.has_rows(rows)
  proved require beam.table.has_clauses(lead)

  claim every each in result { beam.is_well_formed(each, lead.size) }

  var found: List<List<Clause>> = [lead]
  for part in proper_sublists(lead) {
    if is_promising(beam, part, rows) { found.push(plainest(beam, part, rows)) }
  }

  found
}

// Returns the strongest promising condition, or the worst spot inside it if there's a clear one.
// That spot would otherwise be set aside unseen. What's around it is left for a later lead.
fn find_strongest(beam: Beam, rows: [Size], aim: Aim) -> List<Clause>? {
  proved require beam.table.has_rows(rows)

  claim if result is some(lead) { beam.is_well_formed(lead, beam.options.max_terms) }

  var candidates = beam.explore(rows, aim)

  // By ruling out one healthy category of many, a `!=` would have the extra harm of all the weak
  // ones.
  if aim.bar is not none {
    candidates.retain(candidate => not regrouping.lumps_together(beam, candidate.clauses, rows))
  }

  var lead = try first_promising(beam, candidates, rows)
  for _ in 0..candidates.size {
    invariant beam.are_well_formed(candidates, beam.options.max_terms)

    candidates = worse_across(beam, plainest(beam, lead, rows), candidates, rows)
    worse = first_promising(beam, candidates, rows) else break
    if worse == lead { break }
    lead = worse
  }

  for _ in 1..beam.options.max_terms {
    if lead.size == beam.options.max_terms { break }
    inner = beam.refinements(lead, rows, aim).filter(candidate => candidate.lift >= min_inner_lift)
    lead = first_promising(beam, inner, rows) else break
  }

  lead
}

// If the lead puts categories together, returns the worse candidates that stand out within them.
// Those may be all that makes a category weak, so they should be set aside first.
fn worse_across(
  beam: Beam,
  lead: [Clause],
  candidates: [Candidate],
  rows: [Size],
) -> List<Candidate> {
  proved require every candidate in candidates { beam.table.has_clauses(candidate.clauses) }
  proved require beam.table.has_rows(rows) and beam.table.has_clauses(lead)

  claim every worse in result {
    any candidate in candidates { identical(candidate, worse) }
  }

  table = beam.table
  groupings = lead.filter(clause => table.test(clause) is :one_of(_) | :other_than(_))
  if groupings.is_empty() or beam.options.max_categories == 1 { return [] }

  inside = table.select(rows, lead)
  rate = table.tally(inside).rate()
  candidates.filter(
    candidate => candidate.tally.rate() > rate and groupings.all(clause => {
      score_within_categories(table, clause.column, candidate.clauses, inside) >= min_inner_lift
    })
  )
}

// Returns one standard score for how the rows that meet the clauses compare with the others in the
// same category.
fn score_within_categories(table: Table, column: Size, clauses: [Clause], rows: [Size]) -> F64 {
  proved require column < table.columns.size and table.has_rows(rows) and table.has_clauses(clauses)

  everyone =
    Map.of(table.category_tallies(column, rows).categories, each => (each.code, each.tally))
  var sum = 0.0, count = 0.0
  for category in table.category_tallies(column, table.select(rows, clauses)).categories {
    if everyone.get(category.code) is some(whole) and category.tally.cases < whole.cases {
      sum += category.tally.standard_score(whole)
      count += 1.0
    }
  }

  // By luck, something stands out within one or two of many categories.
  if count == 0.0 {
    0.0
  } else {
    less_luck(sum / count.sqrt(), (F64(everyone.size) / count).ln())
  }
}

fn first_promising(beam: Beam, candidates: [Candidate], rows: [Size]) -> List<Clause>? {
  proved require every candidate in candidates { beam.table.has_clauses(candidate.clauses) }
  proved require beam.table.has_rows(rows)

  claim if result is some(lead) {
    any candidate in candidates { beam.is_well_formed(lead, candidate.clauses.size) }
  }

  var tried = Set<List<Clause>>()
  for candidate in candidates {
    if candidate.lift < min_lift { continue }
    lead = simplified(beam.table, candidate.clauses, rows)
    if tried.add(lead) and is_promising(beam, lead, rows) { return lead }
  }

  none
}
