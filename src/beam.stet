// Builds conditions a term at a time, and keeps only the most striking ones of each length.
import ./bar { Bar }
import ./columns { Histogram }
import ./options { Options }
import ./table { Clause, Table, joined }
import ./tally { Tally, is_far_above }
import ./tiers { Standard }

pub data Beam { table: Table, options: Options, min_rows: Size }

// What a candidate needs besides the minimum gap.
pub data Aim {
  // The rows of a lead, if it has to be far worse than the rest of those.
  within: Tally? = none,
  bar: Bar? = none,
}

fn Aim.is_met_by(self, group: Tally) -> Bool {
  if @within is some(lead) and not is_far_above(group.rate(), lead.rate_without(group)) {
    return false
  }

  bar = @bar else return true
  bar.is_cleared_by(group)
}

// With the small groups gone, the beam would fill with terms that nearly every row meets. Those are
// slow to extend, and can just as well be added last. The nine tenths here only steers the beam. It
// isn't the rule on broad spots, and needn't change with it.
fn Aim.may_extend(self, group: Tally) -> Bool {
  whole = (@within else @bar?.everyone) else return true
  10 * group.cases <= 9 * whole.cases
}

pub data Candidate {
  clauses: List<Clause>,
  tally: Tally,
  // How far it stands out from the condition that it extends, or from its newest term alone,
  // whichever is less. Ranking by how it compares with all the rows would fill the beam with one
  // strong term joined to every irrelevant one.
  lift: F64,
  // Whether it's worse than the condition that it extends by the minimum gap, and meets the aim.
  has_gap: Bool,
  // See `Table.luck`.
  luck: F64,
}

pub fn Beam.standard(self) -> Standard {
  Standard { goal: @table.goal, gap: @options.min_gap, min_rows: @min_rows }
}

pub spec fn Beam.are_well_formed(self, candidates: [Candidate], max_size: Int) -> Bool {
  every candidate in candidates { @is_well_formed(candidate.clauses, max_size) }
}

pub spec fn Beam.is_well_formed(self, clauses: [Clause], max_size: Int) -> Bool {
  @table.has_clauses(clauses) and clauses.size <= max_size
}

spec fn Beam.is_overview(self, histograms: [Histogram]) -> Bool {
  histograms.size == @table.columns.size
    and every at, column in @table.columns { histograms[at].code_count() == column.code_count }
}

// Returns conditions that may be weak spots among these rows, with the most striking first.
pub fn Beam.explore(self, rows: [Size], aim: Aim = Aim {}) -> List<Candidate> {
  proved require @table.has_rows(rows)

  claim @are_well_formed(result, @options.max_terms)

  overview = @overview(rows)
  var parents: List<List<Clause>> = [[]], found = List<Candidate>(), longer = List<Candidate>()
  for length in 0..@options.max_terms {
    invariant @are_well_formed(found, length) and @are_well_formed(longer, length + 1)
    invariant every parent in parents { @is_well_formed(parent, length) }

    // A range adds two terms at once, so it waits for the others of its length.
    extended = parents.flat_map(parent => @extensions(parent, rows, overview, aim))
    prove @are_well_formed(extended, length + 2)
    var children = extended.filter(child => child.clauses.size <= length + 1) + longer
    longer = extended.filter(child => child.clauses.size > length + 1)
    prove @are_well_formed(children, length + 1)
    children.sort_by(child => -child.lift)

    // A child without the gap is still extended, since a small weak spot barely shows in its parts.
    parents = @leading(children, child => aim.may_extend(child.tally)).map(child => child.clauses)
    found.append(@leading(children, child => child.has_gap))
  }

  everyone = @table.tally(rows)
  found.sort_by(candidate => -less_luck(candidate.tally.standard_score(everyone), candidate.luck))
  found
}

// Returns the conditions with one more term or range that are worse than `parent` by the minimum
// gap, with the most striking first.
pub fn Beam.refinements(self, parent: [Clause], rows: [Size], aim: Aim) -> List<Candidate> {
  proved require @table.has_rows(rows) and @table.has_clauses(parent)

  claim @are_well_formed(result, max(parent.size + 1, @options.max_terms))

  children = @extensions(parent, rows, @overview(rows), aim)
  @leading(children.sorted_by(child => -child.lift), child => child.has_gap)
}

// Returns the first few different candidates that are wanted.
fn Beam.leading(
  self,
  candidates: [Candidate],
  is_wanted: pure fn(Candidate) -> Bool,
) -> List<Candidate> {
  claim every leader in result {
    any candidate in candidates { identical(candidate, leader) }
  }

  var seen = Set<List<Clause>>(), kept = List<Candidate>()
  for candidate in candidates {
    if kept.size == @options.search_width { break }
    if is_wanted(candidate) and seen.add(candidate.clauses) { kept.push(candidate) }
  }

  kept
}

// Returns each column's histogram.
fn Beam.overview(self, rows: [Size]) -> List<Histogram> {
  proved require @table.has_rows(rows)

  claim @is_overview(result)

  List.filled_by(@table.columns.size, column => @table.histogram(column, rows))
}

// A condition to extend, and a column to extend it by.
data Branch {
  parent: [Clause],
  column: Size,
  // The column's histograms, for the parent's rows and for all of those being searched.
  inside: read Histogram,
  overall: read Histogram,
  aim: Aim,
}

spec fn Beam.has_branch(self, branch: Branch) -> Bool {
  @table.has_clauses(branch.parent)
    and branch.column < @table.columns.size
    and branch.inside.code_count() == @table.columns[branch.column].code_count
    and branch.overall.code_count() == @table.columns[branch.column].code_count
}

// Returns the best ways to add to `parent`, from the sets, the ranges and each family that it
// hasn't used.
fn Beam.extensions(
  self,
  parent: [Clause],
  rows: [Size],
  overview: [Histogram],
  aim: Aim,
) -> List<Candidate> {
  proved require @table.has_rows(rows) and @table.has_clauses(parent) and @is_overview(overview)

  claim @are_well_formed(result, parent.size + 2)
  claim @are_well_formed(result, max(parent.size + 1, @options.max_terms))

  inside = if parent.is_empty() { copy overview } else { @overview(@table.select(rows, parent)) }
  var children = List<Candidate>()
  for column, histogram in inside {
    // A set has its column to itself.
    if parent.any(clause => clause.column == column and clause.selector is :set(_)) { continue }

    branch = Branch { parent, column, inside: histogram, overall: overview[column], aim }
    children.append(@with_choices(branch))
    if parent.any(clause => clause.column == column) { continue }

    if @options.max_categories > 1 { children.append(@with_sets(branch)) }

    if parent.size + 2 <= @options.max_terms { children.append(@with_ranges(branch)) }
  }

  children
}

// Returns the parent with the best choices from each family that it hasn't used.
fn Beam.with_choices(self, branch: Branch) -> List<Candidate> {
  proved require @has_branch(branch)

  claim @are_well_formed(result, branch.parent.size + 1)

  Branch { parent, column, inside, overall, aim } = branch
  luck = @table.luck(parent)
  var children = List<Candidate>()
  for family, choices in @table.columns[column].families {
    if parent.any(
      clause => clause.column == column and clause.selector is :choice(used, _) and used == family
    ) {
      continue
    }

    for (at, pick) in @best_choices(column, family, inside, parent.is_empty(), aim) {
      children.push(Candidate {
        clauses: joined(parent, Clause { column, selector: :choice(family, at) }),
        tally: pick.tally,
        lift: pick.lift(overall.tally(choices[at]), parent.is_empty()),
        has_gap: pick.has_gap,
        luck,
      })
    }
  }

  children
}

// Returns the parent with a set for each of the column's tiers.
fn Beam.with_sets(self, branch: Branch) -> List<Candidate> {
  proved require @has_branch(branch)

  claim @are_well_formed(result, branch.parent.size + 1)

  Branch { parent, column, inside, overall, aim } = branch
  tallies = @table.columns[column].category_tallies(inside)
  var children = List<Candidate>()
  for tier in tallies.tiers(@standard()) {
    if tier.size == 1 { continue }

    codes = tier.first_items(@options.max_categories)
    pick = @pick(tallies.tally(codes), tallies.whole, parent.is_empty(), aim) else continue
    clause = @table.clause_for(column, codes) else continue
    alone = @table.columns[column].category_tallies(overall).tally(codes)
    luck = @table.luck([clause])
    children.push(Candidate {
      clauses: joined(parent, clause),
      tally: pick.tally,
      lift: less_luck(pick.lift(alone, parent.is_empty()), luck),
      has_gap: pick.has_gap,
      luck: @table.luck(parent) + luck,
    })
  }

  children
}

// Returns the parent with both ends of each run of numbers that stands out.
fn Beam.with_ranges(self, branch: Branch) -> List<Candidate> {
  proved require @has_branch(branch)

  claim @are_well_formed(result, branch.parent.size + 2)

  Branch { parent, column, inside, overall, aim } = branch
  var children = List<Candidate>()
  for run in @table.columns[column].striking_runs(inside, @min_rows) {
    (low, high) = @table.columns[column].ends_of(run) else continue
    pick =
      @pick(inside.between(run.from, run.to), inside.total(), parent.is_empty(), aim) else continue
    children.push(Candidate {
      clauses: joined(joined(parent, Clause { column, selector: low }), Clause {
        column,
        selector: high,
      }),
      tally: pick.tally,
      lift: pick.lift(overall.between(run.from, run.to), parent.is_empty()),
      has_gap: pick.has_gap,
      luck: @table.luck(parent),
    })
  }

  children
}

// Takes from a standard score about what luck may have added, so that a set only comes before a
// plainer term if it's really better.
pub fn less_luck(score: F64, luck: F64) -> F64 { score - luck / max(score, 1.0) }

data Pick { tally: Tally, score: F64, has_gap: Bool }

// Judges the rows that a term picks from its parent's. Returns none if they're too few or too many.
inline fn Beam.pick(self, tally: Tally, whole: Tally, is_first_term: Bool, aim: Aim) -> Pick? {
  proved require whole.includes(tally)

  baseline = if is_first_term { whole.without(tally) } else { whole }
  if min(tally.cases, baseline.cases) < @min_rows or tally.cases == whole.cases { return none }

  // At best, more terms would leave just the rows that got worse.
  if not aim.is_met_by(Tally { cases: tally.worse, worse: tally.worse }) { return none }

  gap = @options.min_gap
  Pick {
    tally,
    score: tally.standard_score(whole),
    has_gap: tally.reaches(gap) and tally.exceeds(baseline, gap) and aim.is_met_by(tally),
  }
}

// `alone` is what the term picks from all the rows.
fn Pick.lift(self, alone: Tally, is_first_term: Bool) -> F64 {
  if is_first_term { @score } else { min(@score, @tally.standard_score(alone)) }
}

// Returns the family's choice that stands out most from `whole`. If that one lacks the gap, it's
// followed by the best that has it, so that a long, mild trend can't hide a severe extreme.
fn Beam.best_choices(
  self,
  column: Size,
  family: Size,
  histogram: Histogram,
  is_first_term: Bool,
  aim: Aim,
) -> List<(Size, Pick)> {
  proved require column < @table.columns.size and family < @table.columns[column].families.size
  proved require histogram.code_count() == @table.columns[column].code_count

  claim every pick in result { pick.0 < @table.columns[column].families[family].size }

  whole = histogram.total()
  usual_rate = whole.rate()
  var best: (Size, Pick)? = none, with_gap: (Size, Pick)? = none
  var best_score = -F64.infinity(), score_with_gap = -F64.infinity(), previous = Tally {}
  for at, choice in @table.columns[column].families[family] {
    invariant if best is some(earlier) { earlier.0 < at }
    invariant if with_gap is some(earlier) { earlier.0 < at }

    // Most choices can't win, as they pick the same rows as the last, or no worse ones than usual.
    tally = histogram.tally(choice)
    if replace(edit previous, tally) == tally { continue }
    if best_score > 0.0 and tally.extra_harm(usual_rate) <= 0.0 { continue }

    pick = @pick(tally, whole, is_first_term, aim) else continue
    if pick.score > best_score { (best, best_score) = ((at, pick), pick.score) }
    if pick.has_gap and pick.score > score_with_gap {
      (with_gap, score_with_gap) = ((at, pick), pick.score)
    }
  }

  first = best else return []
  if not first.1.has_gap and with_gap is some(second) { [first, second] } else { [first] }
}
