// Drops proposals that only slice a wider one at an arbitrary cut-off, such as one end of a severe
// range inside it. If a slice happened to have the higher rate it would be shown first, and break
// up the wider spot or hide it.
import ./beam { Beam }
import ./promise { is_promising, stands_out }
import ./table { Clause, Table }

// Some of the proposals are `leads`.
pub fn without_slices(
  beam: Beam,
  proposals: [List<Clause>],
  leads: Set<List<Clause>>,
) -> List<List<Clause>> {
  proved require every each in proposals { beam.is_well_formed(each, beam.options.max_terms) }

  claim every each in result { beam.is_well_formed(each, beam.options.max_terms) }

  // They go one at a time, so that none is dropped on account of another that's gone too.
  var kept = copy proposals
  for narrow in proposals {
    followed = kept.filter(clauses => leads.has(clauses))
    if kept.any(wide => is_slice(beam, narrow, wide, followed)) {
      kept.retain(clauses => clauses != narrow)
    }
  }

  kept
}

// Whether `narrow` is just `wide` with tighter cut-offs, and is no worse apart from the leads
// inside it.
fn is_slice(beam: Beam, narrow: [Clause], wide: [Clause], leads: [List<Clause>]) -> Bool {
  proved require beam.table.has_clauses(narrow) and beam.table.has_clauses(wide)
  proved require every lead in leads { beam.table.has_clauses(lead) }

  table = beam.table
  if narrow == wide
      or outline(table, narrow) != outline(table, wide)
      or not is_inside(table, narrow, wide) {
    return false
  }

  rows = without(table, table.all_rows, leads.filter(lead => is_inside(table, lead, narrow)))
  if stands_out(table, narrow, wide, rows) { return false }

  // The wider one can't take its place if it's only as weak through other leads.
  var beside = List<List<Clause>>(), unlike = List<List<Clause>>()
  for lead in leads {
    if outline(table, lead) != outline(table, wide) {
      unlike.push(lead)
    } else if not takes_in(table, lead, narrow) {
      beside.push(lead)
    }
  }

  not stands_out(table, narrow, wide, without(table, rows, beside))
    and is_promising(beam, wide, without(table, table.all_rows, unlike))
}

// Returns those of the rows that are in none of the leads.
fn without(table: Table, rows: [Size], leads: [List<Clause>]) -> List<Size> {
  proved require table.has_rows(rows) and every lead in leads { table.has_clauses(lead) }

  claim table.has_rows(result)

  var left = copy rows
  for lead in leads { left = table.reject(left, lead) }
  left
}

// Returns the clauses, with each number's cut-offs loosened to `is present`.
fn outline(table: Table, clauses: [Clause]) -> Set<Clause> {
  proved require table.has_clauses(clauses)

  Set.of(clauses.map(clause => {
    if table.test(clause) is :at_least(_) | :below(_) { clause.presence() } else { clause }
  }))
}

// Whether `outer` has all of the rows that `inner` has, and more.
fn is_inside(table: Table, inner: [Clause], outer: [Clause]) -> Bool {
  proved require table.has_clauses(inner) and table.has_clauses(outer)

  takes_in(table, outer, inner) and not takes_in(table, inner, outer)
}

fn takes_in(table: Table, outer: [Clause], inner: [Clause]) -> Bool {
  proved require table.has_clauses(inner) and table.has_clauses(outer)

  rows = table.select(table.all_rows, inner)
  table.select(rows, outer).size == rows.size
}
