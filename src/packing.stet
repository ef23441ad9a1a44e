// Packs equally weak categories into as few proposals as will hold them. Each lead picks its
// categories from its own rows, so the sets in different leads' parts overlap at random. Below one
// of those, the others could only be shown in pieces.
import ./beam { Beam }
import ./table { Clause, Table, joined }
import ./thresholds { min_lift }
import ./tiers { CategoryTallies }

// Proposals with the same pattern differ only in which of a column's categories they name.
data Pattern { column: Size, others: List<Clause> }

// A proposal, and the codes of those categories.
data Member { clauses: List<Clause>, codes: List<Size> }

// Returns the proposals, with full sets in place of any that overlap or would fit in fewer. Some of
// them are `leads`, and the others are parts of those.
pub fn repacked(
  beam: Beam,
  proposals: [List<Clause>],
  leads: Set<List<Clause>>,
) -> List<List<Clause>> {
  proved require every each in proposals { beam.is_well_formed(each, beam.options.max_terms) }

  claim every each in result { beam.is_well_formed(each, beam.options.max_terms) }

  var found = copy proposals, patterns = Set<Pattern>()
  for clauses in proposals {
    for at, clause in clauses {
      // Beside another set, a set's categories were picked to suit just that one's.
      pattern = Pattern { column: clause.column, others: clauses[..at] + clauses[at + 1..] }
      if pattern.others.any(other => other.selector is :set(_)) or not patterns.add(pattern) {
        continue
      }

      found = with_pattern_packed(beam, found, pattern, leads)
    }
  }

  found
}

fn with_pattern_packed(
  beam: Beam,
  proposals: [List<Clause>],
  pattern: Pattern,
  leads: Set<List<Clause>>,
) -> List<List<Clause>> {
  proved require every each in proposals { beam.is_well_formed(each, beam.options.max_terms) }
  proved require pattern.column < beam.table.columns.size
  proved require beam.is_well_formed(pattern.others, beam.options.max_terms - 1)

  claim every each in result { beam.is_well_formed(each, beam.options.max_terms) }

  Beam { table, options, .. } = beam
  Pattern { column, others } = pattern
  members = proposals.filter_map(clauses => as_member(table, clauses, pattern, leads.has(clauses)))
  if members.size < 2 { return proposals }

  tallies = table.category_tallies(column, table.select(table.all_rows, others))
  var found = copy proposals
  for pool in equally_weak(beam, members, tallies) {
    // A lead's categories are weak even below the leads before it, so they're the best kept
    // together.
    named = pool
      .sorted_by(member => (not leads.has(member.clauses), -member.codes.size))
      .flat_map(member => member.codes)
    codes = Set.of(named).keys()
    if codes.size == named.size and pool.size == codes.size.ceil_div(options.max_categories) {
      continue
    }

    // A lead stays, in case the categories that join it turn out not to belong.
    found.retain(clauses => leads.has(clauses) or not pool.any(member => member.clauses == clauses))
    for chunk in codes.chunks(options.max_categories) {
      clause = table.clause_for(column, chunk) else continue
      _ = found.push_unique(joined(others, clause))
    }
  }

  found
}

// An `=` only counts in a lead. In a part, its category may be weak through that part's lead alone.
fn as_member(table: Table, clauses: [Clause], pattern: Pattern, is_lead: Bool) -> Member? {
  proved require table.has_clauses(clauses)

  [clause] = clauses.filter(each => each.column == pattern.column) else return none
  if clauses.filter(each => each != clause) != pattern.others { return none }
  match clause.selector {
    :set(codes) => Member { clauses, codes }
    :choice(family, at) => {
      choice = table.columns[clause.column].families[family][at]
      if is_lead and choice.test is :equals(_) {
        Member { clauses, codes: [choice.from] }
      } else {
        none
      }
    }
  }
}

// Sorts the members into pools, worst first. One starts a new pool if the categories that it would
// add are clearly milder.
fn equally_weak(beam: Beam, members: [Member], tallies: CategoryTallies) -> List<List<Member>> {
  proved require tallies.is_valid()

  var pools = List<List<Member>>(), pool = List<Member>()
  for member in members.sorted_by(each => -tallies.tally(each.codes).rate()) {
    codes = pool.flat_map(each => each.codes)
    pooled = tallies.tally(codes)
    added = tallies.tally(member.codes.filter(code => not codes.has(code)))
    if pooled.exceeds(added, beam.options.min_gap)
        and pooled.standard_score(tallies.tally(codes + member.codes)) >= min_lift {
      pools.push(replace(edit pool, []))
    }

    pool.push(member)
  }

  pools + [pool]
}
