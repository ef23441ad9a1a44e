// Drops proposals that only slice a wider one at an arbitrary cut-off, such as one end of a severe
// range inside it. If a slice happened to have the higher rate it would be shown first, and break
// up the wider spot or hide it.
import ./beam { Beam }
import ./search { is_promising, stands_out }
import ./table { Clause, Table }

// Some of the proposals are `leads`.
pub fn without_slices(
  search: Beam,
  proposals: [List<Clause>],
  leads: Set<List<Clause>>,
) -> List<List<Clause>> {
  proved require every each in proposals { search.is_well_formed(each, search.options.max_terms) }

  claim every each in result { search.is_well_formed(each, search.options.max_terms) }

  followed = proposals.filter(clauses => leads.has(clauses))
  proposals.filter(narrow => not proposals.any(wide => is_slice(search, narrow, wide, followed)))
}

// Whether `narrow` is just `wide` with tighter cut-offs, and is no worse apart from the leads
// inside it.
fn is_slice(search: Beam, narrow: [Clause], wide: [Clause], leads: [List<Clause>]) -> Bool {
  proved require search.table.has_clauses(narrow) and search.table.has_clauses(wide)
  proved require every lead in leads { search.table.has_clauses(lead) }

  table = search.table
  if outline(table, narrow) != outline(table, wide) or not is_inside(table, narrow, wide) {
    return false
  }

  all_rows = table.all_rows()
  var rows = copy all_rows, unexplained = copy all_rows
  for lead in leads {
    if is_inside(table, lead, narrow) { rows = table.reject(rows, lead) }
    if outline(table, lead) != outline(table, wide) {
      unexplained = table.reject(unexplained, lead)
    }
  }

  // The wider one can't take its place if it's only weak through other leads.
  not stands_out(table, narrow, wide, rows) and is_promising(search, wide, unexplained, all_rows)
}

// Returns the clauses, with each number's cut-offs loosened to `is present`.
fn outline(table: Table, clauses: [Clause]) -> Set<Clause> {
  proved require table.has_clauses(clauses)

  Set.of(clauses.map(clause => {
    if table.test(clause) is :at_least(_) | :below(_) { clause.presence() } else { clause }
  }))
}

// Whether `outer` has all of the rows that `inner` has, and more.
fn is_inside(table: Table, inner: [Clause], outer: [Clause]) -> Bool {
  proved require table.has_clauses(inner) and table.has_clauses(outer)

  all_rows = table.all_rows()
  rows = table.select(all_rows, inner)
  table.select(rows, outer).size == rows.size and rows.size < table.select(all_rows, outer).size
}
