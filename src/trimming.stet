// Adds the smaller sets that a report may need. A set is rejected whole if one of its categories
// isn't weak below the spots above it, and those needn't be the leads that were found before it.
// Which they are depends on the held-back cases, so a set is proposed for each likely answer.
import ./beam { Beam }
import ./promise { is_promising }
import ./sets { is_weak }
import ./table { Clause, Table, replaced, selection_is_within }
import ./tally { Tally }
import ./thresholds { min_lift }

// The p-value on the searched cases at which the held-back ones will almost surely agree.
const convincing = 1e-6

// A trimmed set has a place of its own in the report, so it may call for more trimming. That seldom
// goes on for long.
const rounds = 3

// Returns the proposals, followed by their trimmed versions and what's left over from those.
pub fn with_trimmed(beam: Beam, proposals: [List<Clause>]) -> List<List<Clause>> {
  proved require every each in proposals { beam.is_well_formed(each, beam.options.max_terms) }

  claim every each in result { beam.is_well_formed(each, beam.options.max_terms) }

  var found = copy proposals
  if not found.any(clauses => has_set(clauses)) { return found }

  for _ in 0..rounds {
    count = found.size
    rivals = likely_spots(beam, found)
    for clauses in found.filter(each => has_set(each)) {
      unexplained = outside_other_spots(beam.table, clauses, rivals)
      for version in trimmed_versions(beam, clauses, rivals) {
        _ = found.push_unique(version)

        // The categories that it dropped may be a spot further down.
        below = beam.table.reject(unexplained, version)
        if new_version(beam, clauses, below, found) is some(rest) { found.push(rest) }
      }
    }

    if found.size == count { break }
  }

  found
}

fn has_set(clauses: [Clause]) -> Bool { clauses.any(clause => clause.selector is :set(_)) }

// A proposal that may be shown, with its tally on all the rows and a mark for each that it leaves
// out.
data Rival { clauses: List<Clause>, tally: Tally, is_outside: List<Bool>, is_sure: Bool }

// Guesses the report from the searched cases alone.
fn likely_spots(beam: Beam, proposals: [List<Clause>]) -> List<Rival> {
  proved require every clauses in proposals { beam.table.has_clauses(clauses) }

  claim every rival in result { beam.table.has_marks(rival.is_outside) }

  Beam { table, options, min_rows } = beam
  var rows = copy table.all_rows, rivals = List<Rival>()
  tallied = proposals.map(clauses => (clauses, table.tally_where(table.all_rows, clauses)))
  for (clauses, tally) in tallied.sorted_by(((_, each)) => -each.rate()) {
    here = table.evidence(rows, clauses)
    if here.new.cases < min_rows
        or here.new.standard_score(here.uncovered) < min_lift
        or trimmed(beam, clauses, rows) != clauses {
      continue
    }

    is_sure = here.new.cases >= options.min_size
      and here.shows_gap(options.min_gap)
      and here.p_value() <= convincing
    rivals.push(Rival {
      clauses,
      tally,
      is_outside: table.mark_outside(table.all_rows, clauses),
      is_sure,
    })

    if is_sure { rows = table.reject(rows, clauses) }
  }

  rivals
}

// Trims the proposal below the rivals that will surely be above it. Then it adds each doubtful one
// to those, both by itself and with the doubtful ones before it.
fn trimmed_versions(beam: Beam, clauses: [Clause], rivals: [Rival]) -> List<List<Clause>> {
  proved require beam.table.has_clauses(clauses)
  proved require every rival in rivals { beam.table.has_marks(rival.is_outside) }

  claim every version in result { beam.is_well_formed(version, clauses.size) }

  table = beam.table
  var rows = table.all_rows, doubtful = List<List<Bool>>()
  tally = table.tally_where(rows, clauses)
  for rival in rivals {
    // The held-back cases move the difference in rates by less than this, 99 times in 100.
    margin = (1.0 / F64(rival.tally.cases) + 1.0 / F64(tally.cases)).sqrt()
    if rival.is_sure and rival.tally.rate() > tally.rate() + margin {
      rows = table.keep_marked(rows, rival.is_outside)
    } else if rival.clauses != clauses and rival.tally.rate() > tally.rate() - margin {
      doubtful.push(rival.is_outside)
    }
  }

  var versions = List<List<Clause>>(), fewest_rows = copy rows
  if new_version(beam, clauses, rows, []) is some(version) { versions.push(version) }
  for is_outside in doubtful {
    fewer_rows = table.keep_marked(rows, is_outside)
    fewest_rows = table.keep_marked(fewest_rows, is_outside)
    if new_version(beam, clauses, fewer_rows, versions) is some(each) { versions.push(each) }
    if new_version(beam, clauses, fewest_rows, versions) is some(each) { versions.push(each) }
  }

  versions
}

// Returns the rows that are in no sure spot, apart from the proposal's own.
fn outside_other_spots(table: Table, clauses: [Clause], rivals: [Rival]) -> List<Size> {
  proved require every rival in rivals { table.has_marks(rival.is_outside) }

  claim table.has_rows(result)

  var rows = table.all_rows
  for rival in rivals {
    if rival.is_sure and rival.clauses != clauses {
      rows = table.keep_marked(rows, rival.is_outside)
    }
  }

  rows
}

// Returns the proposal as trimmed among these rows, if that's promising and isn't known already.
fn new_version(
  beam: Beam,
  clauses: [Clause],
  rows: [Size],
  known: [List<Clause>],
) -> List<Clause>? {
  proved require beam.table.has_rows(rows) and beam.table.has_clauses(clauses)

  claim if result is some(version) { beam.is_well_formed(version, clauses.size) }

  version = try trimmed(beam, clauses, rows)
  if version == clauses or known.has(version) or not is_promising(beam, version, rows) {
    return none
  }

  version
}

// Drops the categories that aren't weak among these rows. Returns none if that leaves too little of
// a set.
fn trimmed(beam: Beam, clauses: [Clause], rows: [Size]) -> List<Clause>? {
  proved require beam.table.has_rows(rows) and beam.table.has_clauses(clauses)

  claim if result is some(kept) { beam.is_well_formed(kept, clauses.size) }

  table = beam.table
  whole = table.tally(rows)
  var kept = copy clauses, inside = table.select(rows, clauses)
  proof selection_is_within(table, rows, clauses)

  // A category that's dropped joins those left, so the others have to be judged again.
  for _ in 0..beam.options.max_terms * beam.options.max_categories {
    invariant table.has_rows(inside) and table.is_within(inside, rows)

    fewer = try trimmed_once(beam, kept, inside, whole.without(table.tally(inside)))
    if fewer == kept { break }
    kept = fewer
    proof selection_is_within(table, inside, kept)
    inside = table.select(inside, kept)
  }

  kept
}

// Trims the first set that needs it. `inside` has the rows that meet the clauses.
fn trimmed_once(beam: Beam, clauses: [Clause], inside: [Size], left: Tally) -> List<Clause>? {
  proved require beam.table.has_rows(inside) and beam.table.has_clauses(clauses)

  claim if result is some(kept) { beam.is_well_formed(kept, clauses.size) }

  table = beam.table
  for clause in clauses {
    :set(codes) = clause.selector else continue
    weak = table.category_tallies(clause.column, inside).categories
      .filter(category => is_weak(category.tally, left, table.goal, beam.options.min_gap))
    if weak.size < codes.size {
      fewer = try table.clause_for(clause.column, weak.map(category => category.code))
      return replaced(clauses, clause, fewer)
    }
  }

  clauses
}
