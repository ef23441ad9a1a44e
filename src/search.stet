// Proposes conditions. It finds the strongest lead, sets that lead's cases aside and starts again,
// so that one large weak spot can't crowd out the others.
//
// This is all guesswork. A slip here can lose a weak spot, but it can't report a false one.
import ./beam { Bar, Beam }
import ./cases { Case, Goal }
import ./conditions { Condition }
import ./distinct { is_broad }
import ./leads { next_lead }
import ./options { Options }
import ./packing
import ./regrouping
import ./slices { without_slices }
import ./table { Clause, Table }
import ./tally { Tally }
import ./trimming

// It's only given the cases that may be searched.
pub fn propose(searched: [Case], goal: Goal, options: Options) -> List<Condition> {
  claim every condition in result { condition.terms.size <= options.max_terms }

  min_rows = min_searched_size(options)
  var beam = Beam { table: Table.new(searched, goal, min_rows), options, min_rows }
  safe_rows = min(2 * min_rows, options.min_size)
  var leads = follow_leads(beam, beam.table.all_rows, safe_rows)

  // A group that's too small to report may have used up a lead, or taken the place of a wider
  // cut-off. So from the first that might be, the larger groups get a search of their own.
  if leads.rows_at_first_small is some(rows) {
    beam.min_rows = safe_rows
    larger = follow_leads(beam, rows, safe_rows)
    leads.proposals.add_all(larger.proposals)
    leads.followed.add_all(larger.followed)
    beam.min_rows = min_rows
  }

  whole = without_slices(beam, leads.proposals.keys(), leads.followed)
  packed = packing.repacked(beam, whole, leads.followed)

  // With a `map` here, the proof fails in a project that imports us. See slow/importer.sh.
  var proposed = List<Condition>()
  for clauses in trimming.with_trimmed(beam, packed) {
    // A condition has a term for each clause, and a set is one clause.
    invariant every condition in proposed { condition.terms.size <= options.max_terms }

    proposed.push(beam.table.condition(clauses))
  }

  proposed
}

data Leads {
  proposals: Set<List<Clause>> = Set(),
  // The proposals whose rows were set aside.
  followed: Set<List<Clause>> = Set(),
  // The rows that were left when a lead first came up that may be too small to report.
  rows_at_first_small: List<Size>? = none,
}

// Returns the leads among these rows, and those of their parts that are promising.
fn follow_leads(beam: Beam, start: [Size], safe_rows: Size) -> Leads {
  proved require beam.table.has_rows(start)

  claim every clauses in result.proposals { beam.is_well_formed(clauses, beam.options.max_terms) }

  claim if result.rows_at_first_small is some(rows) { beam.table.has_rows(rows) }

  var rows = copy start, leads = Leads {}, set_aside = List<Tally>()
  var rival_rate: F64? = none
  for _ in start {
    bar = bar_after(set_aside, beam.table.tally(rows), rival_rate, beam.options)
    lead = next_lead(beam, rows, bar) else break
    if leads.rows_at_first_small is none and lead.may_be_too_small(beam.table, rows, safe_rows) {
      leads.rows_at_first_small = rows
    }

    if rival_rate is none { rival_rate = rate_to_rival(beam, lead.clauses, rows) }

    leads.proposals.retain(earlier => not regrouping.supersedes(lead.clauses, earlier))
    leads.proposals.extend(lead.proposals)
    _ = leads.followed.add(lead.clauses)
    set_aside.push(beam.table.tally_where(rows, lead.clauses))
    rows = beam.table.reject(rows, lead.clauses)
  }

  leads
}

// Some leads won't be confirmed, so the search wants twice as many as can be reported. The
// strongest needn't be the largest, so after that it goes on with any that would be among those
// with the most extra harm. `left` has the rows that are in none of the leads so far. While a broad
// lead would still get a place, it also goes on with any that reach `rival_rate`.
fn bar_after(leads: [Tally], left: Tally, rival_rate: F64?, options: Options) -> Bar? {
  extra_harms = leads.map(lead => lead.extra_harm(left.rate())).sorted_by(extra => -extra)
  lacks_rivals =
    rival_rate is some(rate) and leads.count(lead => lead.rate() >= rate) < options.max_spots
  Bar {
    extra_harm: try extra_harms.get(2 * options.max_spots - 1),
    everyone: left,
    or_rate: if lacks_rivals { rival_rate } else { none },
  }
}

// If the lead may be broad, returns the rate at which a later one could be shown without it.
fn rate_to_rival(beam: Beam, lead: [Clause], rows: [Size]) -> F64? {
  proved require beam.table.has_rows(rows)
  proved require beam.table.has_clauses(lead)

  all_rows = beam.table.all_rows

  // The held-back cases count too, and may raise its share by about this many rows.
  margin = all_rows.size.isqrt()
  if not is_broad(beam.table.tally_where(all_rows, lead).cases + margin, all_rows.size) {
    return none
  }

  beam.table.tally(rows).rate() + F64(beam.options.min_gap.units) / 10_000.0
}

// This is two thirds of the searched cases that a group of the minimum size has on average, so that
// such a group is seldom pruned for an unlucky split.
fn min_searched_size(options: Options) -> Size {
  max(1, options.min_size * (100 - options.held_back_percent) / 150)
}
