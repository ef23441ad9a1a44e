// Tests whether a condition is promising, which means that it's worth trying on the held-back
// cases.
import ./beam { Beam }
import ./chance
import ./evidence { Evidence }
import ./options { Options }
import ./table { Clause, Table }
import ./thresholds { promising }

// `rows` are those that no earlier lead has set aside. It has to beat its simpler parts among all
// the rows too, since that's how it will be confirmed.
pub fn is_promising(beam: Beam, clauses: [Clause], rows: [Size]) -> Bool {
  proved require beam.table.has_rows(rows)
  proved require beam.table.has_clauses(clauses)

  // A longer condition or a set was picked from among far more, so it has to stand out further.
  // Proposing noise would raise the bar that the real weak spots have to clear.
  here = beam.table.evidence(rows, clauses)
  max_chance = promising.powi(clauses.size) / beam.table.luck(clauses).exp()
  if not (shows_promise(here, beam.options)
      and chance.of_standing_out(here.new, here.uncovered) <= max_chance) {
    return false
  }

  overall = beam.table.evidence(beam.table.all_rows, clauses)
  shows_promise(Evidence { ..overall, uncovered: here.uncovered, new: here.new }, beam.options)
}

fn shows_promise(evidence: Evidence, options: Options) -> Bool {
  proved require evidence.is_nested()

  evidence.shows_gap(options.min_gap) and evidence.p_value() <= promising
}

pub fn stands_out(table: Table, narrow: [Clause], wide: [Clause], rows: [Size]) -> Bool {
  proved require table.has_rows(rows) and table.has_clauses(narrow) and table.has_clauses(wide)

  table.chance_of_standing_out(table.select(rows, wide), narrow) <= promising
}
