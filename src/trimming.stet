// Adds the smaller sets that a report may need. A set is rejected whole if one of its categories
// isn't weak below the spots above it, and those needn't be the leads that were found before it.
// Which they are depends on the held-back cases, so a set is proposed for each likely answer.
import ./beam { Beam }
import ./search { is_promising, min_lift }
import ./sets { is_weak }
import ./table { Clause, Table, replaced }
import ./tally { Tally }

// The p-value on the searched cases at which the held-back ones will almost surely agree.
const convincing = 1e-6

// A trimmed set has a place of its own in the report, so it may call for more trimming. That seldom
// goes on for long.
const rounds = 3

// Returns the proposals, followed by their trimmed versions and what's left over from those.
pub fn with_trimmed(search: Beam, proposals: [List<Clause>]) -> List<List<Clause>> {
  proved require every each in proposals { search.is_well_formed(each, search.options.max_terms) }

  claim every each in result { search.is_well_formed(each, search.options.max_terms) }

  var found = copy proposals
  if not found.any(clauses => has_set(clauses)) { return found }

  for _ in 0..rounds {
    invariant every each in found { search.is_well_formed(each, search.options.max_terms) }

    count = found.size
    rivals = likely_spots(search, found)
    for clauses in found.filter(each => has_set(each)) {
      for version in trimmed_versions(search, clauses, rivals) {
        _ = found.push_unique(version)
        if leftover(search, clauses, version, rivals) is some(rest) { _ = found.push_unique(rest) }
      }
    }

    if found.size == count { break }
  }

  found
}

fn has_set(clauses: [Clause]) -> Bool { clauses.any(clause => clause.selector is :set(_)) }

// A proposal that may be shown, and its tally on all the rows.
data Rival { clauses: List<Clause>, tally: Tally, is_sure: Bool }

// Guesses the report from the searched cases alone.
fn likely_spots(search: Beam, proposals: [List<Clause>]) -> List<Rival> {
  proved require every clauses in proposals { search.table.has_clauses(clauses) }

  claim every rival in result { search.table.has_clauses(rival.clauses) }

  Beam { table, options, min_rows } = search
  all_rows = table.all_rows()
  var rows = copy all_rows, rivals = List<Rival>()
  tallied = proposals.map(clauses => (clauses, table.tally_where(all_rows, clauses)))
  for (clauses, tally) in tallied.sorted_by(((_, each)) => -each.rate()) {
    here = table.evidence(rows, clauses)
    if here.new.cases < min_rows
        or here.new.standard_score(here.uncovered) < min_lift
        or trimmed(search, clauses, rows) != clauses {
      continue
    }

    is_sure = here.new.cases >= options.min_size
      and here.shows_gap(options.min_gap)
      and here.p_value() <= convincing
    rivals.push(Rival { clauses, tally, is_sure })
    if is_sure { rows = table.reject(rows, clauses) }
  }

  rivals
}

// Trims the proposal below the rivals that will surely be above it. Then it adds each doubtful one
// to those, both by itself and with the doubtful ones before it.
fn trimmed_versions(search: Beam, clauses: [Clause], rivals: [Rival]) -> List<List<Clause>> {
  proved require search.table.has_clauses(clauses)
  proved require every rival in rivals { search.table.has_clauses(rival.clauses) }

  claim every version in result { search.is_well_formed(version, clauses.size) }

  table = search.table
  var rows = table.all_rows(), doubtful = List<List<Clause>>()
  tally = table.tally_where(rows, clauses)
  for rival in rivals {
    // The held-back cases move the difference in rates by less than this, 99 times in 100.
    margin = (1.0 / F64(rival.tally.cases) + 1.0 / F64(tally.cases)).sqrt()
    if rival.is_sure and rival.tally.rate() > tally.rate() + margin {
      rows = table.reject(rows, rival.clauses)
    } else if rival.clauses != clauses and rival.tally.rate() > tally.rate() - margin {
      doubtful.push(rival.clauses)
    }
  }

  var versions: List<List<Clause>?> = [promising_version(search, clauses, rows)]
  var fewest_rows = copy rows
  for rival in doubtful {
    fewest_rows = table.reject(fewest_rows, rival)
    versions.push(promising_version(search, clauses, table.reject(rows, rival)))
    versions.push(promising_version(search, clauses, fewest_rows))
  }

  versions.filter_map(version => version)
}

// Returns the proposal for the categories that `version` dropped, if they may be a spot further
// down.
fn leftover(search: Beam, clauses: [Clause], version: [Clause], rivals: [Rival]) -> List<Clause>? {
  proved require search.table.has_clauses(clauses) and search.table.has_clauses(version)
  proved require every rival in rivals { search.table.has_clauses(rival.clauses) }

  claim if result is some(rest) { search.is_well_formed(rest, clauses.size) }

  var rows = search.table.reject(search.table.all_rows(), version)
  for rival in rivals {
    if rival.is_sure and rival.clauses != clauses {
      rows = search.table.reject(rows, rival.clauses)
    }
  }

  promising_version(search, clauses, rows)
}

fn promising_version(search: Beam, clauses: [Clause], rows: [Size]) -> List<Clause>? {
  proved require search.table.has_rows(rows) and search.table.has_clauses(clauses)

  claim if result is some(version) { search.is_well_formed(version, clauses.size) }

  version = try trimmed(search, clauses, rows)
  if version == clauses or not is_promising(search, version, rows, search.table.all_rows()) {
    return none
  }

  version
}

// Drops the categories that aren't weak among these rows. Returns none if that leaves too little of
// a set.
fn trimmed(search: Beam, clauses: [Clause], rows: [Size]) -> List<Clause>? {
  proved require search.table.has_rows(rows) and search.table.has_clauses(clauses)

  claim if result is some(kept) { search.is_well_formed(kept, clauses.size) }

  // A category that's dropped joins those left, so the others have to be judged again.
  var kept = copy clauses
  for _ in 0..search.options.max_terms * search.options.max_categories {
    fewer = try trimmed_once(search, kept, rows)
    if fewer == kept { break }
    kept = fewer
  }

  kept
}

// Trims the first set that needs it.
fn trimmed_once(search: Beam, clauses: [Clause], rows: [Size]) -> List<Clause>? {
  proved require search.table.has_rows(rows) and search.table.has_clauses(clauses)

  claim if result is some(kept) { search.is_well_formed(kept, clauses.size) }

  table = search.table
  left = table.tally(table.reject(rows, clauses))
  for clause in clauses {
    :set(codes) = clause.selector else continue
    weak = table.breakdown(clause.column, table.select(rows, clauses)).categories
      .filter(category => is_weak(category.tally, left, table.goal, search.options.min_gap))
    if weak.size < codes.size {
      selector = try table.columns[clause.column].selector_for(weak.map(category => category.code))
      return replaced(clauses, clause, Clause { column: clause.column, selector })
    }
  }

  clauses
}
