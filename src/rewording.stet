// Finds simpler words for a condition that the beam has built.
import ./beam { Beam }
import ./promise { is_promising, stands_out }
import ./regrouping { regrouped }
import ./table { Clause, Table, replaced }

// Drops each term that may only fit noise, or loosens it to `is present`. By luck alone, some
// cut-off such as `unit < 39` will usually look a little worse than having a unit at all.
pub fn simplified(table: Table, clauses: [Clause], rows: [Size]) -> List<Clause> {
  proved require table.has_rows(rows) and table.has_clauses(clauses)

  claim table.has_clauses(result) and result.size <= clauses.size

  var kept = copy clauses
  for clause in clauses {
    others = kept.filter(other => other != clause)
    loosened = replaced(kept, clause, clause.presence())
    near = table.select(rows, others)
    if not others.is_empty() and not stands_out(table, [clause], [], near) {
      kept = others
    } else if table.test(clause) is not :missing
        and not stands_out(table, [clause], [clause.presence()], near) {
      kept = loosened
    }
  }

  kept
}

// Regroups the categories, and then changes each `!=` to an `=` that picks the same rows, so long
// as the result is still promising.
pub fn plainest(beam: Beam, clauses: [Clause], rows: [Size]) -> List<Clause> {
  proved require beam.table.has_rows(rows)
  proved require beam.table.has_clauses(clauses)

  claim beam.is_well_formed(result, clauses.size)

  var plain = copy clauses
  for clause in clauses {
    if plain.has(clause) { plain = regrouped(beam, plain, clause, rows) }
  }

  for _ in clauses {
    rewordings = beam.table.rewordings(plain)
    plain = rewordings.first_where(each => is_promising(beam, each, rows)) else break
  }

  plain
}
