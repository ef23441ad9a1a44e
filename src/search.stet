// Proposes conditions. It finds the strongest lead, sets that lead's cases aside and starts again,
// so that one large weak spot can't crowd out the others.
//
// This is all guesswork. A slip here can lose a weak spot, but it can't report a false one.
import ./bar { SetAside }
import ./beam { Beam }
import ./cases { Case, Goal }
import ./conditions { Condition }
import ./leads { Lead, next_lead }
import ./options { Options }
import ./packing
import ./slices { without_slices }
import ./table { Clause, Table }
import ./trimming

// It's only given the cases that may be searched.
pub fn propose(searched: [Case], goal: Goal, options: Options) -> List<Condition> {
  claim every condition in result { condition.terms.size <= options.max_terms }

  min_rows = min_searched_size(options)
  var beam = Beam { table: Table.new(searched, goal, min_rows), options, min_rows }
  safe_rows = min(2 * min_rows, options.min_size)
  var leads = follow_leads(beam, beam.table.all_rows, safe_rows)

  // A group that's too small to report may have used up a lead, or taken the place of a wider
  // cut-off. So from the first that might be, the larger groups get a search of their own.
  if leads.rows_at_first_small is some(rows) {
    beam.min_rows = safe_rows
    larger = follow_leads(beam, rows, safe_rows)
    leads.proposals.add_all(larger.proposals)
    leads.followed.add_all(larger.followed)
    beam.min_rows = min_rows
  }

  whole = without_slices(beam, leads.proposals.keys(), leads.followed)
  packed = packing.repacked(beam, whole, leads.followed)

  // With a `map` here, the proof fails in a project that imports us. See slow/importer.sh.
  var proposed = List<Condition>()
  for clauses in trimming.with_trimmed(beam, packed) {
    // A condition has a term for each clause, and a set is one clause.
    invariant every condition in proposed { condition.terms.size <= options.max_terms }

    proposed.push(beam.table.condition(clauses))
  }

  proposed
}

data Leads {
  proposals: Set<List<Clause>> = Set(),
  // The proposals whose rows were set aside.
  followed: Set<List<Clause>> = Set(),
  // The rows that were left when a lead first came up that may be too small to report.
  rows_at_first_small: List<Size>? = none,
}

// Returns the leads among these rows, and those of their parts that are promising.
fn follow_leads(beam: Beam, start: [Size], safe_rows: Size) -> Leads {
  proved require beam.table.has_rows(start)

  claim every clauses in result.proposals { beam.is_well_formed(clauses, beam.options.max_terms) }

  claim if result.rows_at_first_small is some(rows) { beam.table.has_rows(rows) }

  Beam { table, options, .. } = beam
  var rows = copy start, leads = Leads {}, set_aside = SetAside()
  for _ in start {
    lead = next_lead(beam, rows, set_aside.bar(table.tally(rows), options.max_spots)) else break
    if leads.rows_at_first_small is none and lead.may_be_too_small(table, rows, safe_rows) {
      leads.rows_at_first_small = rows
    }

    leads.add(lead)
    set_aside.add(table, lead.clauses, rows, options.min_gap)
    rows = table.reject(rows, lead.clauses)
  }

  leads
}

fn Leads.add(edit self, lead: Lead) {
  @proposals.retain(earlier => not supersedes(lead.clauses, earlier))
  @proposals.extend(lead.proposals)
  _ = @followed.add(lead.clauses)
}

// Whether the two differ only in a set, and the lead's overlaps the earlier one and is as large.
// The earlier one was then just a part of another lead, and trying both would break them into
// pieces.
fn supersedes(lead: [Clause], earlier: [Clause]) -> Bool {
  [Clause { column, selector: :set(codes) }] =
    lead.filter(clause => not earlier.has(clause)) else return false
  [other] = earlier.filter(clause => not lead.has(clause)) else return false
  other.column == column
    and other.selector is :set(others)
    and others.size <= codes.size
    and others.any(code => codes.has(code))
}

// This is two thirds of the searched cases that a group of the minimum size has on average, so that
// such a group is seldom pruned for an unlucky split.
fn min_searched_size(options: Options) -> Size {
  max(1, options.min_size * (100 - options.held_back_percent) / 150)
}
