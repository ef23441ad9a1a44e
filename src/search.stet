// Proposes conditions. It finds the strongest lead, sets that lead's cases aside and starts again,
// so that one large weak spot can't crowd out the others.
//
// This is all guesswork. A slip here can lose a weak spot, but it can't report a false one.
import ./beam { Aim, Bar, Beam, Candidate, less_luck }
import ./cases { Case, Goal }
import ./conditions { Condition, proper_sublists }
import ./cores
import ./distinct { is_broad }
import ./options { Options }
import ./packing
import ./promise { is_promising }
import ./regrouping
import ./rewording { plainest, simplified }
import ./slices { without_slices }
import ./table { Clause, Table }
import ./tally { Tally }
import ./thresholds { min_lift }
import ./trimming

// Some corner of any large lead looks worse by luck, so it takes more than luck gives to pursue
// one.
const min_inner_lift = 4.0

// It's only given the cases that may be searched.
pub fn propose(searched: [Case], goal: Goal, options: Options) -> List<Condition> {
  claim every condition in result { condition.terms.size <= options.max_terms }

  min_rows = min_searched_size(options)
  var beam = Beam { table: Table.new(searched, goal, min_rows), options, min_rows }
  safe_rows = min(2 * min_rows, options.min_size)
  var leads = follow_leads(beam, beam.table.all_rows, safe_rows)

  // A group that's too small to report may have used up a lead, or taken the place of a wider
  // cut-off. So from the first that might be, the larger groups get a search of their own.
  if leads.rows_at_first_small is some(rows) {
    beam.min_rows = safe_rows
    larger = follow_leads(beam, rows, safe_rows)
    leads.proposals.add_all(larger.proposals)
    leads.followed.add_all(larger.followed)
    beam.min_rows = min_rows
  }

  whole = without_slices(beam, leads.proposals.keys(), leads.followed)
  packed = packing.repacked(beam, whole, leads.followed)

  // With a `map` here, the proof fails in a project that imports us. See slow/importer.sh.
  var proposed = List<Condition>()
  for clauses in trimming.with_trimmed(beam, packed) {
    // A condition has a term for each clause, and a set is one clause.
    invariant every condition in proposed { condition.terms.size <= options.max_terms }

    proposed.push(beam.table.condition(clauses))
  }

  proposed
}

data Leads {
  proposals: Set<List<Clause>> = Set(),
  // The proposals whose rows were set aside.
  followed: Set<List<Clause>> = Set(),
  // The rows that were left when a lead first came up that may be too small to report.
  rows_at_first_small: List<Size>? = none,
}

// Returns the leads among these rows, and those of their parts that are promising.
fn follow_leads(beam: Beam, start: [Size], safe_rows: Size) -> Leads {
  proved require beam.table.has_rows(start)

  claim every clauses in result.proposals { beam.is_well_formed(clauses, beam.options.max_terms) }

  claim if result.rows_at_first_small is some(rows) { beam.table.has_rows(rows) }

  var rows = copy start, leads = Leads {}, set_aside = List<Tally>()
  var rival_rate: F64? = none
  for _ in start {
    bar = bar_after(set_aside, beam.table.tally(rows), rival_rate, beam.options)
    strongest = find_lead(beam, rows, Aim { bar }) else break
    outer = plainest(beam, strongest, rows)

    // Only a core's rows are set aside, so that a later lead can find any other core beside it.
    lead = cores.innermost(beam, outer, rows, bar)
    var found = with_parts(beam, lead, rows)
    if outer != lead { found.append(with_parts(beam, outer, rows)) }

    // Too few new rows in a lead do no harm if one of its parts has enough.
    may_be_too_small = found.any(
      each => has_small_side(beam.table, each, beam.table.all_rows, safe_rows)
    ) or found.all(each => has_small_side(beam.table, each, rows, safe_rows))
    if may_be_too_small and leads.rows_at_first_small is none { leads.rows_at_first_small = rows }

    if rival_rate is none { rival_rate = rate_to_rival(beam, lead, rows) }

    leads.proposals.retain(earlier => not regrouping.supersedes(lead, earlier))
    leads.proposals.extend(found)
    _ = leads.followed.add(lead)
    set_aside.push(beam.table.tally_where(rows, lead))
    rows = beam.table.reject(rows, lead)
  }

  leads
}

// Some leads won't be confirmed, so the search wants twice as many as can be reported. The
// strongest needn't be the largest, so after that it goes on with any that would be among those
// with the most extra harm. `left` has the rows that are in none of the leads so far. While a broad
// lead would still get a place, it also goes on with any that reach `rival_rate`.
fn bar_after(leads: [Tally], left: Tally, rival_rate: F64?, options: Options) -> Bar? {
  extra_harms = leads.map(lead => lead.extra_harm(left.rate())).sorted_by(extra => -extra)
  lacks_rivals =
    rival_rate is some(rate) and leads.count(lead => lead.rate() >= rate) < options.max_spots
  Bar {
    extra_harm: try extra_harms.get(2 * options.max_spots - 1),
    everyone: left,
    or_rate: if lacks_rivals { rival_rate } else { none },
  }
}

// If the lead may be broad, returns the rate at which a later one could be shown without it.
fn rate_to_rival(beam: Beam, lead: [Clause], rows: [Size]) -> F64? {
  proved require beam.table.has_rows(rows)
  proved require beam.table.has_clauses(lead)

  all_rows = beam.table.all_rows

  // The held-back cases count too, and may raise its share by about this many rows.
  margin = all_rows.size.isqrt()
  if not is_broad(beam.table.tally_where(all_rows, lead).cases + margin, all_rows.size) {
    return none
  }

  beam.table.tally(rows).rate() + F64(beam.options.min_gap.units) / 10_000.0
}

// Returns the lead and its promising parts, since the held-back cases may bear out only some of its
// terms.
fn with_parts(beam: Beam, lead: [Clause], rows: [Size]) -> List<List<Clause>> {
  proved require beam.table.has_rows(rows)
  proved require beam.table.has_clauses(lead)

  claim every each in result { beam.is_well_formed(each, lead.size) }

  var found: List<List<Clause>> = [lead]
  for part in proper_sublists(lead) {
    if is_promising(beam, part, rows) { found.push(plainest(beam, part, rows)) }
  }

  found
}

// Whether fewer than `min_rows` of the rows meet the clauses, or fewer than that don't.
fn has_small_side(table: Table, clauses: [Clause], rows: [Size], min_rows: Size) -> Bool {
  proved require table.has_rows(rows) and table.has_clauses(clauses)

  inside = table.select(rows, clauses).size
  min(inside, rows.size - inside) < min_rows
}

// This is two thirds of the searched cases that a group of the minimum size has on average, so that
// such a group is seldom pruned for an unlucky split.
fn min_searched_size(options: Options) -> Size {
  max(1, options.min_size * (100 - options.held_back_percent) / 150)
}

// Returns the strongest promising condition, or the worst spot inside it if there's a clear one.
// That spot would otherwise be set aside unseen. What's around it is left for a later lead.
fn find_lead(beam: Beam, rows: [Size], aim: Aim) -> List<Clause>? {
  proved require beam.table.has_rows(rows)

  claim if result is some(lead) { beam.is_well_formed(lead, beam.options.max_terms) }

  var candidates = beam.explore(rows, aim)

  // By ruling out one healthy category of many, a `!=` would have the extra harm of all the weak
  // ones.
  if aim.bar is not none {
    candidates.retain(candidate => not regrouping.lumps_together(beam, candidate.clauses, rows))
  }

  var lead = try first_promising(beam, candidates, rows)
  for _ in 0..candidates.size {
    invariant beam.are_well_formed(candidates, beam.options.max_terms)

    candidates = worse_across(beam, plainest(beam, lead, rows), candidates, rows)
    worse = first_promising(beam, candidates, rows) else break
    if worse == lead { break }
    lead = worse
  }

  for _ in 1..beam.options.max_terms {
    if lead.size == beam.options.max_terms { break }
    inner = beam.refinements(lead, rows, aim).filter(candidate => candidate.lift >= min_inner_lift)
    lead = first_promising(beam, inner, rows) else break
  }

  lead
}

// If the lead puts categories together, returns the worse candidates that stand out within them.
// Those may be all that makes a category weak, so they should be set aside first.
fn worse_across(
  beam: Beam,
  lead: [Clause],
  candidates: [Candidate],
  rows: [Size],
) -> List<Candidate> {
  proved require every candidate in candidates { beam.table.has_clauses(candidate.clauses) }
  proved require beam.table.has_rows(rows) and beam.table.has_clauses(lead)

  claim every worse in result {
    any candidate in candidates { identical(candidate, worse) }
  }

  table = beam.table
  broad = lead.filter(clause => table.test(clause) is :one_of(_) | :other_than(_))
  if broad.is_empty() or beam.options.max_categories == 1 { return [] }

  inside = table.select(rows, lead)
  rate = table.tally(inside).rate()
  candidates.filter(
    candidate => candidate.tally.rate() > rate and broad.all(clause => {
      score_within_categories(table, clause.column, candidate.clauses, inside) >= min_inner_lift
    })
  )
}

// Returns one standard score for how the rows that meet the clauses compare with the others in the
// same category.
fn score_within_categories(table: Table, column: Size, clauses: [Clause], rows: [Size]) -> F64 {
  proved require column < table.columns.size and table.has_rows(rows) and table.has_clauses(clauses)

  everyone = Map.of(table.breakdown(column, rows).categories, each => (each.code, each.tally))
  var sum = 0.0, count = 0.0
  for category in table.breakdown(column, table.select(rows, clauses)).categories {
    if everyone.get(category.code) is some(whole) and category.tally.cases < whole.cases {
      sum += category.tally.standard_score(whole)
      count += 1.0
    }
  }

  // By luck, something stands out within one or two of many categories.
  if count == 0.0 {
    0.0
  } else {
    less_luck(sum / count.sqrt(), (F64(everyone.size) / count).ln())
  }
}

fn first_promising(beam: Beam, candidates: [Candidate], rows: [Size]) -> List<Clause>? {
  proved require every candidate in candidates { beam.table.has_clauses(candidate.clauses) }
  proved require beam.table.has_rows(rows)

  claim if result is some(lead) {
    any candidate in candidates { beam.is_well_formed(lead, candidate.clauses.size) }
  }

  var tried = Set<List<Clause>>()
  for candidate in candidates {
    if candidate.lift < min_lift { continue }
    lead = simplified(beam.table, candidate.clauses, rows)
    if tried.add(lead) and is_promising(beam, lead, rows) { return lead }
  }

  none
}
