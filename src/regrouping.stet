// Thinks again about the categories that a clause takes in, once the other clauses are known. The
// beam may have picked them before those were added, or along with some that were dropped since.
import ./beam { Beam }
import ./conditions { proper_sublists }
import ./promise { is_promising }
import ./sets { is_weak }
import ./table { Clause, replaced }
import ./tally { as_rate }
import ./thresholds { promising }

// Gives one of the clauses the categories that belong together, if the result is promising.
pub fn regrouped(beam: Beam, clauses: [Clause], clause: Clause, rows: [Size]) -> List<Clause> {
  proved require beam.table.has_rows(rows)
  proved require beam.table.has_clauses(clauses) and beam.table.has_clause(clause)

  claim beam.is_well_formed(result, clauses.size)

  others = clauses.filter(other => other != clause)
  for better in replacements(beam, clause, others, rows) {
    if better == clause { break }
    reworded = replaced(clauses, clause, better)
    if is_promising(beam, reworded, rows) { return reworded }

    // Some of the other clauses may only have served to keep healthy categories out of a `!=`.
    if beam.table.test(clause) is :other_than(_) and better.selector is :set(_) {
      for part in reverse proper_sublists(reworded) {
        if part.has(better) and is_promising(beam, part, rows) { return part }
      }
    }
  }

  clauses
}

// Returns the clauses that should take this one's place beside the others, with the best first.
fn replacements(beam: Beam, clause: Clause, others: [Clause], rows: [Size]) -> List<Clause> {
  proved require beam.table.has_rows(rows)
  proved require beam.table.has_clause(clause) and beam.table.has_clauses(others)

  claim beam.table.has_clauses(result)

  Beam { table, options, .. } = beam
  test = table.test(clause)
  if options.max_categories == 1
      or test is not (:equals(_) | :other_than(_) | :one_of(_))
      or others.any(other => other.column == clause.column) {
    return []
  }

  column = table.columns[clause.column]
  tiers = table.category_tallies(clause.column, table.select(rows, others)).tiers(beam.standard())
  tier = tiers.first_where(codes => codes.any(code => column.accepts(clause.selector, code)))
    else return []

  var found = List<Clause>()
  if tier.size > 1 {
    found.append(table.exclusions_for(clause.column, tier, others))
  }

  if test is :other_than(_) {
    gives_way = if tier.size <= options.max_categories {
      gives_way_to_one_set(beam, clause, tier, others, rows)
    } else {
      gives_way_to_several_sets(beam, clause, tier, others, rows)
    }

    if not gives_way { return found }
  }

  if table.clause_for(clause.column, tier.first_items(options.max_categories)) is some(named) {
    found.push(named)
  }

  found
}

// Whether a `!=` takes in cases that don't belong with the tier's, so that the tier's set would say
// it better.
fn gives_way_to_one_set(
  beam: Beam,
  clause: Clause,
  tier: [Size],
  others: [Clause],
  rows: [Size],
) -> Bool {
  proved require beam.table.has_rows(rows)
  proved require beam.table.has_clause(clause) and beam.table.has_clauses(others)

  Beam { table, options, .. } = beam
  named = table.clause_for(clause.column, tier) else return false
  clauses = others + [clause]
  categories =
    table.category_tallies(clause.column, table.select(table.all_rows, clauses)).categories
  if categories.any(category => not tier.has(category.code)) { return true }

  // No set can name the other cases, so they'd go unreported if they're weak.
  unnamed = table.tally(table.reject(table.select(rows, clauses), [named]))
  not is_weak(unnamed, table.tally(table.reject(rows, clauses)), table.goal, options.min_gap)
}

// The same, for a tier that's too large for one set. It takes plain evidence to turn one spot into
// several, and the report has to have room for them.
fn gives_way_to_several_sets(
  beam: Beam,
  clause: Clause,
  tier: [Size],
  others: [Clause],
  rows: [Size],
) -> Bool {
  proved require beam.table.has_rows(rows) and tier.size > beam.options.max_categories
  proved require beam.table.has_clause(clause) and beam.table.has_clauses(others)

  Beam { table, options, .. } = beam
  if tier.size > options.max_categories * options.max_spots { return false }

  named = table.clause_for(clause.column, tier) else return false
  inside = table.select(rows, others + [clause])
  if table.chance_of_standing_out(inside, [named]) > promising / table.luck([named]).exp() {
    return false
  }

  // The first set leaves the others' cases, and none may be shown unless it easily beats those.
  first = table.clause_for(clause.column, tier[..options.max_categories]) else return false
  left = table.tally(table.reject(rows, others + [first]))
  table.tally_where(inside, [named]).rate() - left.rate() >= 2.0 * as_rate(options.min_gap)
}

// Whether one of the clauses is a `!=` that takes in both weak categories and plainly healthier
// ones.
pub fn lumps_together(beam: Beam, clauses: [Clause], rows: [Size]) -> Bool {
  proved require beam.table.has_rows(rows) and beam.table.has_clauses(clauses)

  table = beam.table
  for clause in clauses {
    if table.test(clause) is not :other_than(_) { continue }

    tallies = table.category_tallies(clause.column, table.select(rows, clauses))
    if not tallies.tiers(beam.standard()).is_empty() { return true }
  }

  false
}
