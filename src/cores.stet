// Looks inside a lead for a core: a group that plainly fails more than twice as often as the rest
// of it. A small one stands out less than the lead does, and would be set aside with it unseen.
import ./bar { Bar }
import ./beam { Aim, Beam }
import ./conditions { proper_sublists }
import ./promise { is_promising }
import ./rewording { plainest, simplified }
import ./table { Clause, Table, in_order }
import ./tally { is_far_above }
import ./thresholds { min_lift, promising }

// Returns the lead's core, or the core of that and so on. It's the lead itself if there's none.
pub fn innermost(beam: Beam, lead: [Clause], rows: [Size], bar: Bar?) -> List<Clause> {
  proved require beam.table.has_rows(rows)
  proved require beam.is_well_formed(lead, beam.options.max_terms)

  claim beam.is_well_formed(result, beam.options.max_terms)

  var core = copy lead
  for _ in rows { core = find_core(beam, core, rows, bar) else break }
  core
}

fn find_core(beam: Beam, lead: [Clause], rows: [Size], bar: Bar?) -> List<Clause>? {
  proved require beam.table.has_rows(rows) and beam.table.has_clauses(lead)

  claim if result is some(core) { beam.is_well_formed(core, beam.options.max_terms) }

  table = beam.table
  inside = table.select(rows, lead)
  whole = table.tally(inside)
  if whole.harm() == whole.cases { return none }

  for candidate in beam.explore(inside, Aim { within: whole, bar }) {
    if candidate.lift < min_lift or not is_plain(table, candidate.clauses, inside) { continue }

    clauses = simplified(table, candidate.clauses, inside)
    if spelled_out(beam, clauses, lead, inside, rows) is some(core) { return core }
  }

  none
}

// Any corner of a weak spot beats the healthy cases, so the held-back ones wouldn't refuse a lucky
// one. It has to stand out further than a lead does.
fn is_plain(table: Table, clauses: [Clause], inside: [Size]) -> Bool {
  proved require table.has_rows(inside) and table.has_clauses(clauses)

  table.chance_of_standing_out(inside, clauses)
    <= promising.powi(clauses.size + 1) / table.luck(clauses).exp()
}

// The clauses pick a group from the lead's rows, which are those `inside`. This adds as many of the
// lead's own as it takes to pick that group from all the `rows`. A city needs none of its
// country's.
fn spelled_out(
  beam: Beam,
  clauses: [Clause],
  lead: [Clause],
  inside: [Size],
  rows: [Size],
) -> List<Clause>? {
  proved require beam.table.has_rows(inside) and beam.table.has_rows(rows)
  proved require beam.table.has_clauses(clauses) and beam.table.has_clauses(lead)

  claim if result is some(core) { beam.is_well_formed(core, beam.options.max_terms) }

  around = lead.filter(outer => not clauses.any(inner => inner.overrides(outer)))
  var contexts: List<List<Clause>> = [[]]
  contexts.append(proper_sublists(around))
  _ = contexts.push_unique(around)
  for context in reverse contexts {
    core = in_order(context + clauses)
    if core.size <= beam.options.max_terms
        and is_core(beam.table, core, inside, rows)
        and is_promising(beam, core, rows) {
      plain = plainest(beam, core, rows)
      return if is_core(beam.table, plain, inside, rows) { plain } else { core }
    }
  }

  none
}

// Whether most of the group's rows are `inside`, and it's far worse than the others there.
fn is_core(table: Table, clauses: [Clause], inside: [Size], rows: [Size]) -> Bool {
  proved require table.has_rows(inside) and table.has_rows(rows) and table.has_clauses(clauses)

  (group, lead) = (table.tally_where(rows, clauses), table.tally(inside))
  overlap = table.tally_where(inside, clauses)
  2 * overlap.cases > group.cases
    and group.rate() > lead.rate()
    and is_far_above(group.rate(), lead.rate_without(overlap))
}
