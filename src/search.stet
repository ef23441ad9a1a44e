// Proposes conditions. It finds the strongest lead, sets that lead's cases aside and starts again,
// so that one large weak spot can't crowd out the others.
//
// This is all guesswork. A slip here can lose a weak spot, but it can't report a false one.
import ./beam { Aim, Bar, Beam, Candidate, less_luck }
import ./cases { Case, Goal }
import ./chance
import ./conditions { Condition, proper_sublists }
import ./cores
import ./distinct { is_broad }
import ./evidence { Evidence }
import ./options { Options }
import ./packing
import ./regrouping
import ./slices { without_slices }
import ./table { Clause, Table, fewer_clauses_include, replaced }
import ./tally { Tally }
import ./trimming

// The p-value at which a difference among the searched cases is worth following up. It's about one
// over the number of ways to choose a term.
pub const promising = 0.005

// A candidate with less lift than this is far from promising, so it's spared the exact tests.
pub const min_lift = 2.0

// Some corner of any large lead looks worse by luck, so it takes more than luck gives to pursue
// one.
const min_inner_lift = 4.0

// It's only given the cases that may be searched.
pub fn propose(searched: [Case], goal: Goal, options: Options) -> List<Condition> {
  claim every condition in result { condition.terms.size <= options.max_terms }

  min_rows = min_searched_size(options)
  var search = Beam { table: Table.new(searched, goal, min_rows), options, min_rows }
  safe_rows = min(2 * min_rows, options.min_size)
  var leads = follow_leads(search, search.table.all_rows(), safe_rows)

  // A group that's too small to report may have used up a lead, or taken the place of a wider
  // cut-off. So from the first that might be, the larger groups get a search of their own.
  if leads.rows_at_first_small is some(rows) {
    search.min_rows = safe_rows
    larger = follow_leads(search, rows, safe_rows)
    leads.proposals.add_all(larger.proposals)
    leads.followed.add_all(larger.followed)
    search.min_rows = min_rows
  }

  whole = without_slices(search, leads.proposals.keys(), leads.followed)
  packed = packing.repacked(search, whole, leads.followed)

  // With a `map` here, the proof fails in a project that imports us. See slow/importer.sh.
  var proposed = List<Condition>()
  for clauses in trimming.with_trimmed(search, packed) {
    // A condition has a term for each clause, and a set is one clause.
    invariant every condition in proposed { condition.terms.size <= options.max_terms }

    proposed.push(search.table.condition(clauses))
  }

  proposed
}

data Leads {
  proposals: Set<List<Clause>> = Set(),
  // The proposals whose rows were set aside.
  followed: Set<List<Clause>> = Set(),
  // The rows that were left when a lead first came up that may be too small to report.
  rows_at_first_small: List<Size>? = none,
}

// Returns the leads among these rows, and those of their parts that are promising.
fn follow_leads(search: Beam, start: [Size], safe_rows: Size) -> Leads {
  proved require search.table.has_rows(start)

  claim every clauses in result.proposals {
    search.is_well_formed(clauses, search.options.max_terms)
  }

  claim if result.rows_at_first_small is some(rows) { search.table.has_rows(rows) }

  all_rows = search.table.all_rows()

  var rows = copy start, leads = Leads {}, set_aside = List<Tally>()
  var rival_rate: F64? = none
  for _ in start {
    bar = bar_after(set_aside, search.table.tally(rows), rival_rate, search.options)
    strongest = find_lead(search, rows, all_rows, Aim { bar }) else break
    outer = plainest(search, strongest, rows, all_rows)

    // Only a core's rows are set aside, so that a later lead can find any other core beside it.
    lead = cores.innermost(search, outer, rows, bar)
    var found = with_parts(search, lead, rows, all_rows)
    if outer != lead { found.append(with_parts(search, outer, rows, all_rows)) }

    // Too few new rows in a lead do no harm if one of its parts has enough.
    may_be_too_small = found.any(each => has_small_side(search.table, each, all_rows, safe_rows))
      or found.all(each => has_small_side(search.table, each, rows, safe_rows))
    if may_be_too_small and leads.rows_at_first_small is none { leads.rows_at_first_small = rows }

    if rival_rate is none { rival_rate = rate_to_rival(search, lead, rows, all_rows) }

    leads.proposals.retain(earlier => not regrouping.supersedes(lead, earlier))
    leads.proposals.extend(found)
    _ = leads.followed.add(lead)
    set_aside.push(search.table.tally_where(rows, lead))
    rows = search.table.reject(rows, lead)
  }

  leads
}

// Some leads won't be confirmed, so the search wants twice as many as can be reported. The
// strongest needn't be the largest, so after that it goes on with any that would be among those
// with the most extra harm. `left` has the rows that are in none of the leads so far. While a broad
// lead would still get a place, it also goes on with any that reach `rival_rate`.
fn bar_after(leads: [Tally], left: Tally, rival_rate: F64?, options: Options) -> Bar? {
  extra_harms = leads.map(lead => lead.extra_harm(left.rate())).sorted_by(extra => -extra)
  lacks_rivals =
    rival_rate is some(rate) and leads.count(lead => lead.rate() >= rate) < options.max_spots
  Bar {
    extra_harm: try extra_harms.get(2 * options.max_spots - 1),
    everyone: left,
    or_rate: if lacks_rivals { rival_rate } else { none },
  }
}

// If the lead may be broad, returns the rate at which a later one could be shown without it.
fn rate_to_rival(search: Beam, lead: [Clause], rows: [Size], all_rows: [Size]) -> F64? {
  proved require search.table.has_rows(rows) and search.table.has_rows(all_rows)
  proved require search.table.has_clauses(lead)

  // The held-back cases count too, and may raise its share by about this many rows.
  margin = all_rows.size.isqrt()
  if not is_broad(search.table.tally_where(all_rows, lead).cases + margin, all_rows.size) {
    return none
  }

  search.table.tally(rows).rate() + F64(search.options.min_gap.units) / 10_000.0
}

// Returns the lead and its promising parts, since the held-back cases may bear out only some of its
// terms.
fn with_parts(search: Beam, lead: [Clause], rows: [Size], all_rows: [Size]) -> List<List<Clause>> {
  proved require search.table.has_rows(rows) and search.table.has_rows(all_rows)
  proved require search.table.has_clauses(lead)

  claim every each in result { search.is_well_formed(each, lead.size) }

  var found: List<List<Clause>> = [lead]
  for part in proper_sublists(lead) {
    if is_promising(search, part, rows, all_rows) {
      found.push(plainest(search, part, rows, all_rows))
    }
  }

  found
}

// Whether fewer than `min_rows` of the rows meet the clauses, or fewer than that don't.
fn has_small_side(table: Table, clauses: [Clause], rows: [Size], min_rows: Size) -> Bool {
  proved require table.has_rows(rows) and table.has_clauses(clauses)

  inside = table.select(rows, clauses).size
  min(inside, rows.size - inside) < min_rows
}

// This is two thirds of the searched cases that a group of the minimum size has on average, so that
// such a group is seldom pruned for an unlucky split.
fn min_searched_size(options: Options) -> Size {
  max(1, options.min_size * (100 - options.held_back_percent) / 150)
}

// Returns the strongest promising condition, or the worst spot inside it if there's a clear one.
// That spot would otherwise be set aside unseen. What's around it is left for a later lead.
fn find_lead(search: Beam, rows: [Size], all_rows: [Size], aim: Aim) -> List<Clause>? {
  proved require search.table.has_rows(rows) and search.table.has_rows(all_rows)

  claim if result is some(lead) { search.is_well_formed(lead, search.options.max_terms) }

  var candidates = search.explore(rows, aim)

  // By ruling out one healthy category of many, a `!=` would have the extra harm of all the weak
  // ones.
  if aim.bar is not none {
    candidates.retain(candidate => not regrouping.lumps_together(search, candidate.clauses, rows))
  }

  var lead = try first_promising(search, candidates, rows, all_rows)
  for _ in 0..candidates.size {
    invariant search.are_well_formed(candidates, search.options.max_terms)

    candidates = worse_across(search, plainest(search, lead, rows, all_rows), candidates, rows)
    worse = first_promising(search, candidates, rows, all_rows) else break
    if worse == lead { break }
    lead = worse
  }

  for _ in 1..search.options.max_terms {
    if lead.size == search.options.max_terms { break }
    inner =
      search.refinements(lead, rows, aim).filter(candidate => candidate.lift >= min_inner_lift)
    lead = first_promising(search, inner, rows, all_rows) else break
  }

  lead
}

// If the lead puts categories together, returns the worse candidates that stand out within them.
// Those may be all that makes a category weak, so they should be set aside first.
fn worse_across(
  search: Beam,
  lead: [Clause],
  candidates: [Candidate],
  rows: [Size],
) -> List<Candidate> {
  proved require every candidate in candidates { search.table.has_clauses(candidate.clauses) }
  proved require search.table.has_rows(rows) and search.table.has_clauses(lead)

  claim every worse in result {
    any candidate in candidates { identical(candidate, worse) }
  }

  table = search.table
  broad = lead.filter(clause => table.test(clause) is :one_of(_) | :other_than(_))
  if broad.is_empty() or search.options.max_categories == 1 { return [] }

  inside = table.select(rows, lead)
  rate = table.tally(inside).rate()
  candidates.filter(
    candidate => candidate.tally.rate() > rate and broad.all(clause => {
      score_within_categories(table, clause.column, candidate.clauses, inside) >= min_inner_lift
    })
  )
}

// Returns one standard score for how the rows that meet the clauses compare with the others in the
// same category.
fn score_within_categories(table: Table, column: Size, clauses: [Clause], rows: [Size]) -> F64 {
  proved require column < table.columns.size and table.has_rows(rows) and table.has_clauses(clauses)

  everyone = Map.of(table.breakdown(column, rows).categories, each => (each.code, each.tally))
  var sum = 0.0, count = 0.0
  for category in table.breakdown(column, table.select(rows, clauses)).categories {
    if everyone.get(category.code) is some(whole) and category.tally.cases < whole.cases {
      sum += category.tally.standard_score(whole)
      count += 1.0
    }
  }

  // By luck, something stands out within one or two of many categories.
  if count == 0.0 {
    0.0
  } else {
    less_luck(sum / count.sqrt(), (F64(everyone.size) / count).ln())
  }
}

fn first_promising(
  search: Beam,
  candidates: [Candidate],
  rows: [Size],
  all_rows: [Size],
) -> List<Clause>? {
  proved require every candidate in candidates { search.table.has_clauses(candidate.clauses) }
  proved require search.table.has_rows(rows) and search.table.has_rows(all_rows)

  claim if result is some(lead) {
    any candidate in candidates { search.is_well_formed(lead, candidate.clauses.size) }
  }

  var tried = Set<List<Clause>>()
  for candidate in candidates {
    if candidate.lift < min_lift { continue }
    lead = simplified(search.table, candidate.clauses, rows)
    if tried.add(lead) and is_promising(search, lead, rows, all_rows) { return lead }
  }

  none
}

// Drops each term that may only fit noise, or loosens it to `is present`. By luck alone, some
// cut-off such as `unit < 39` will usually look a little worse than having a unit at all.
pub fn simplified(table: Table, clauses: [Clause], rows: [Size]) -> List<Clause> {
  proved require table.has_rows(rows) and table.has_clauses(clauses)

  claim table.has_clauses(result) and result.size <= clauses.size

  var kept = copy clauses
  for clause in clauses {
    others = kept.filter(other => other != clause)
    loosened = replaced(kept, clause, clause.presence())
    near = table.select(rows, others)
    if not others.is_empty() and not stands_out(table, [clause], [], near) {
      kept = others
    } else if table.test(clause) is not :missing
        and not stands_out(table, [clause], [clause.presence()], near) {
      kept = loosened
    }
  }

  kept
}

// Regroups the categories, and then changes each `!=` to an `=` that picks the same rows, so long
// as the result is still promising.
pub fn plainest(search: Beam, clauses: [Clause], rows: [Size], all_rows: [Size]) -> List<Clause> {
  proved require search.table.has_rows(rows) and search.table.has_rows(all_rows)
  proved require search.table.has_clauses(clauses)

  claim search.is_well_formed(result, clauses.size)

  var plain = copy clauses
  for clause in clauses {
    if plain.has(clause) { plain = regrouped(search, plain, clause, rows, all_rows) }
  }

  for _ in clauses {
    rewordings = search.table.rewordings(plain)
    plain = rewordings.first_where(each => is_promising(search, each, rows, all_rows)) else break
  }

  plain
}

// Gives one of the clauses the categories that belong together, if the result is promising.
fn regrouped(
  search: Beam,
  clauses: [Clause],
  clause: Clause,
  rows: [Size],
  all_rows: [Size],
) -> List<Clause> {
  proved require search.table.has_rows(rows) and search.table.has_rows(all_rows)
  proved require search.table.has_clauses(clauses) and search.table.has_clause(clause)

  claim search.is_well_formed(result, clauses.size)

  others = clauses.filter(other => other != clause)
  for better in regrouping.replacements(search, clause, others, rows) {
    if better == clause { break }
    reworded = replaced(clauses, clause, better)
    if is_promising(search, reworded, rows, all_rows) { return reworded }

    // Some of the other clauses may only have served to keep healthy categories out of a `!=`.
    if search.table.test(clause) is :other_than(_) and better.selector is :set(_) {
      for part in reverse proper_sublists(reworded) {
        if part.has(better) and is_promising(search, part, rows, all_rows) { return part }
      }
    }
  }

  clauses
}

pub fn stands_out(table: Table, narrow: [Clause], wide: [Clause], rows: [Size]) -> Bool {
  proved require table.has_rows(rows) and table.has_clauses(narrow) and table.has_clauses(wide)

  wide_rows = table.select(rows, wide)
  group = table.tally_where(wide_rows, narrow)
  whole = table.tally_where(wide_rows, [])
  proof fewer_clauses_include(table, wide_rows, [], whole, narrow, group)
  chance.of_standing_out(group, whole) <= promising
}

// `rows` are those that no earlier lead has set aside. It has to beat its simpler parts among all
// the rows too, since that's how it will be confirmed.
pub fn is_promising(search: Beam, clauses: [Clause], rows: [Size], all_rows: [Size]) -> Bool {
  proved require search.table.has_rows(rows) and search.table.has_rows(all_rows)
  proved require search.table.has_clauses(clauses)

  // A longer condition or a set was picked from among far more, so it has to stand out further.
  // Proposing noise would raise the bar that the real weak spots have to clear.
  here = search.table.evidence(rows, clauses)
  max_chance = promising.powi(clauses.size) / search.table.luck(clauses).exp()
  if not (shows_promise(here, search.options)
      and chance.of_standing_out(here.new, here.uncovered) <= max_chance) {
    return false
  }

  overall = search.table.evidence(all_rows, clauses)
  shows_promise(Evidence { ..overall, uncovered: here.uncovered, new: here.new }, search.options)
}

fn shows_promise(evidence: Evidence, options: Options) -> Bool {
  proved require evidence.is_nested()

  evidence.shows_gap(options.min_gap) and evidence.p_value() <= promising
}
