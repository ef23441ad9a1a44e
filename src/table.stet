// The searched cases, in the form that the search works on.
import ./cases { Case, Goal }
import ./chance
import ./columns { Choice, Column, Histogram, Outcome, Selector }
import ./conditions { Condition, Term, Test, proper_sublists }
import ./evidence { Evidence }
import ./tally { Tally }
import ./tiers { CategoryTallies }

pub type Table {
  pub readonly goal: Goal,
  pub readonly columns: List<Column>,
  // A row is the position of a case. These are all of them, in order.
  pub readonly all_rows: List<Size>,
  outcomes: List<Outcome>,
}
  claim every column in @columns { column.codes.size == @outcomes.size }
  claim every row in @all_rows { row < @outcomes.size }

// A term on one of the table's columns. A list of these stands for a condition, and is kept sorted
// so that equal conditions are equal lists.
pub data Clause { column: Size, selector: Selector }

pub fn in_order(clauses: [Clause]) -> List<Clause> {
  clauses.sorted_by(clause => match clause.selector {
    :choice(family, at) => (clause.column, family, at)
    :set(_) => (clause.column, Size(0), Size(0))  // A set has its column to itself.
  })
}

// The clause that only asks for this one's attribute to be present.
pub fn Clause.presence(self) -> Clause { Clause { column: @column, selector: :choice(0, 0) } }

// Whether a condition can't have both. A set has its column to itself, and a family is used once.
pub fn Clause.overrides(self, other: Clause) -> Bool {
  @column == other.column
    and not (@selector is :choice(family, _)
      and other.selector is :choice(used, _)
      and used != family)
}

pub fn joined(clauses: [Clause], clause: Clause) -> List<Clause> {
  claim result.size == clauses.size + 1
  claim every each in result { each == clause or clauses.has(each) }

  in_order(clauses + [clause])
}

pub fn replaced(clauses: [Clause], unwanted: Clause, wanted: Clause) -> List<Clause> {
  in_order(clauses.map(clause => if clause == unwanted { wanted } else { clause }))
}

pub spec fn Table.has_rows(self, rows: [Size]) -> Bool {
  every row in rows { row < @outcomes.size }
}

pub spec fn Table.has_marks(self, is_marked: [Bool]) -> Bool { is_marked.size == @outcomes.size }

pub spec fn Table.has_clause(self, clause: Clause) -> Bool {
  clause.column < @columns.size and @columns[clause.column].has_selector(clause.selector)
}

pub spec fn Table.has_clauses(self, clauses: [Clause]) -> Bool {
  every clause in clauses { @has_clause(clause) }
}

pub fn Table.new(cases: [Case], goal: Goal, min_rows: Size) -> Table {
  outcomes = cases.map(case => Outcome.of(case, goal))
  all_rows = List.filled_by(cases.size, row => Size(row))
  Table { goal, columns: columns.of_cases(cases, outcomes, min_rows), all_rows, outcomes }
}

pub fn Table.test(self, clause: Clause) -> Test {
  proved require @has_clause(clause)

  @columns[clause.column].test(clause.selector)
}

// Returns the set or the `=` that names these codes of a column, if there is one.
pub fn Table.clause_for(self, column: Size, codes: [Size]) -> Clause? {
  proved require column < @columns.size

  claim if result is some(clause) { @has_clause(clause) }

  Clause { column, selector: try @columns[column].selector_for(codes) }
}

pub fn Table.condition(self, clauses: [Clause]) -> Condition {
  proved require @has_clauses(clauses)

  terms = clauses.map(clause => Term {
    attribute: @columns[clause.column].attribute,
    test: @test(clause),
  })

  Condition { terms }
}

// Returns the logarithm of the number of ways to fill up the sets, given one category of each. The
// more ways there are, the further the best of them stands out by luck. It's 0 without a set.
pub fn Table.luck(self, clauses: [Clause]) -> F64 {
  proved require @has_clauses(clauses)

  var luck = 0.0
  for clause in clauses {
    :set(codes) = clause.selector else continue
    luck += chance.ln_choose(@columns[clause.column].names.size - 1, codes.size - 1)
  }

  luck
}

// Returns those of the rows that meet all of the clauses.
pub fn Table.select(self, rows: [Size], clauses: [Clause]) -> List<Size> {
  proved require @has_rows(rows) and @has_clauses(clauses)

  claim @has_rows(result) and result == rows.filter(row => @admits(row, clauses))

  if clauses.is_empty() { return rows }

  var kept = @narrow(rows, clauses[0])
  for at in 1..clauses.size {
    invariant kept == rows.filter(row => @admits(row, clauses[..at]))

    spec before = clauses[..at]
    spec clause = clauses[at]
    spec after = clauses[..at + 1]
    proof filters_combine(
      rows,
      row => @admits(row, before),
      row => @admits(row, [clause]),
      row => @admits(row, after),
    )
    kept = @narrow(kept, clauses[at])
  }

  kept
}

fn Table.narrow(self, rows: [Size], clause: Clause) -> List<Size> {
  proved require @has_rows(rows) and @has_clause(clause)

  claim result == rows.filter(row => @admits(row, [clause]))

  column = @columns[clause.column]
  is_accepted = List.filled_by(column.code_count, code => column.accepts(clause.selector, code))
  keep_where(rows, row => is_accepted[column.codes[row]])
}

// This gives what `rows.filter` would. The search spends much of its time here, and which rows are
// kept is hard for a processor to predict, so it writes every row and doesn't branch.
inline fn keep_where(rows: [Size], is_kept: pure fn(Size) -> Bool) -> List<Size> {
  claim result == rows.filter(is_kept)

  var kept = List.filled(rows.size, Size(0)), count = 0
  for at, row in rows {
    // A row that isn't kept is written just past the others, where the next one overwrites it.
    invariant kept[..count] == rows[..at].filter(is_kept)

    kept[count] = row
    count += Int(is_kept(row))
  }

  kept.truncate(count)
  kept
}

// Returns the rows that `select` leaves out.
pub fn Table.reject(self, rows: [Size], clauses: [Clause]) -> List<Size> {
  proved require @has_rows(rows) and @has_clauses(clauses)

  claim @has_rows(result)

  @keep_marked(rows, @mark_outside(rows, clauses))
}

// Marks each of the table's rows, apart from those that `select` returns.
pub fn Table.mark_outside(self, rows: [Size], clauses: [Clause]) -> List<Bool> {
  proved require @has_rows(rows) and @has_clauses(clauses)

  claim @has_marks(result)

  var is_outside = List.filled(@outcomes.size, true)
  for row in @select(rows, clauses) { is_outside[row] = false }
  is_outside
}

pub fn Table.keep_marked(self, rows: [Size], is_marked: [Bool]) -> List<Size> {
  proved require @has_rows(rows) and @has_marks(is_marked)

  claim @has_rows(result)

  keep_where(rows, row => is_marked[row])
}

// Returns each way to change one `!=` to an `=` on its attribute, and still pick the same rows.
pub fn Table.rewordings(self, clauses: [Clause]) -> List<List<Clause>> {
  proved require @has_clauses(clauses)

  claim every reworded in result { @has_clauses(reworded) and reworded.size == clauses.size }

  var found = List<List<Clause>>()
  for clause in clauses {
    if @test(clause) is not :other_than(_) { continue }

    // A category that all of these rows have isn't the one that's ruled out, so it adds no rows.
    inside = @select(@all_rows, clauses)
    for family, choices in @columns[clause.column].families {
      [Choice { test: :equals(_), .. }] = choices else continue
      equals = Clause { column: clause.column, selector: :choice(family, 0) }
      if @reject(inside, [equals]).is_empty() { found.push(replaced(clauses, clause, equals)) }
    }
  }

  found
}

// Returns each `!=` that, beside the other clauses, picks the same rows as these of the column's
// codes do.
pub fn Table.exclusions_for(self, column: Size, codes: [Size], others: [Clause]) -> List<Clause> {
  proved require column < @columns.size and @has_clauses(others)

  claim @has_clauses(result)

  histogram = @histogram(column, @select(@all_rows, others))
  wanted = @columns[column].category_tallies(histogram).tally(codes)
  var found = List<Clause>()
  for family, choices in @columns[column].families {
    for at, choice in choices {
      code = choice.except else continue
      if histogram.tally(choice) == wanted and not codes.has(code) {
        found.push(Clause { column, selector: :choice(family, at) })
      }
    }
  }

  found
}

pub fn Table.tally(self, rows: [Size]) -> Tally {
  proved require @has_rows(rows)

  claim @is_tally_of(result, rows)

  Tally {
    cases: rows.size,
    worse: rows.count(row => @outcomes[row] == :worse),
    better: rows.count(row => @outcomes[row] == :better),
  }
}

pub fn Table.tally_where(self, rows: [Size], clauses: [Clause]) -> Tally {
  proved require @has_rows(rows) and @has_clauses(clauses)

  claim @is_tally_of(result, rows.filter(row => @admits(row, clauses)))

  @tally(@select(rows, clauses))
}

pub fn Table.histogram(self, column: Size, rows: [Size]) -> Histogram {
  proved require column < @columns.size and @has_rows(rows)

  @columns[column].histogram(rows, @outcomes)
}

pub fn Table.category_tallies(self, column: Size, rows: [Size]) -> CategoryTallies {
  proved require column < @columns.size and @has_rows(rows)

  claim result.is_valid()

  @columns[column].category_tallies(@histogram(column, rows))
}

// Returns the chance that those of the rows that meet the clauses would stand out this far by luck.
pub fn Table.chance_of_standing_out(self, rows: [Size], clauses: [Clause]) -> F64 {
  proved require @has_rows(rows) and @has_clauses(clauses)

  proof selection_is_within(self, rows, clauses)
  chance.of_standing_out(@tally_where(rows, clauses), @tally(rows))
}

// Returns the evidence for a condition, as if no rows but these existed.
pub fn Table.evidence(self, rows: [Size], clauses: [Clause]) -> Evidence {
  proved require @has_rows(rows) and @has_clauses(clauses)

  claim result.is_nested()

  group = @tally_where(rows, clauses)
  everyone = @tally_where(rows, [])
  sublists = proper_sublists(clauses)
  parts = sublists.map(part => @tally_where(rows, part))

  proof fewer_clauses_include(self, rows, [], everyone, clauses, group)
  prove every at, part in parts { part.includes(group) } by {
    fewer_clauses_include(self, rows, sublists[at], part, clauses, group)
  }

  Evidence { goal: @goal, group, parts, uncovered: everyone, new: group }
}

// Whether the row meets all of the clauses.
pub spec fn Table.admits(self, row: Size, clauses: [Clause]) -> Bool {
  every clause in clauses {
    row < @outcomes.size
      and @has_clause(clause)
      and @columns[clause.column].accepts(clause.selector, @columns[clause.column].codes[row])
  }
}

pub spec fn Table.is_tally_of(self, counted: Tally, rows: [Size]) -> Bool {
  counted.cases == rows.size
    and counted.worse == rows.count(row => @outcomes.get(row) == :worse)
    and counted.better == rows.count(row => @outcomes.get(row) == :better)
}

// Dropping clauses loses none of the rows that met them.
proof fn fewer_clauses_include(
  table: Table,
  rows: [Size],
  fewer: [Clause],
  whole: Tally,
  clauses: [Clause],
  inner: Tally,
) {
  require conditions.is_sublist(fewer, clauses)
  require table.is_tally_of(whole, rows.filter(row => table.admits(row, fewer)))
  require table.is_tally_of(inner, rows.filter(row => table.admits(row, clauses)))

  claim whole.includes(inner)

  tally.filters_nest(
    rows,
    row => table.admits(row, fewer),
    row => table.admits(row, clauses),
    row => table.outcomes.get(row) == :worse,
    row => table.outcomes.get(row) == :better,
  )
}

// Whether `inner` has no more rows of any outcome than `rows` has.
pub spec fn Table.is_within(self, inner: [Size], rows: [Size]) -> Bool {
  worse = inner.count(row => @outcomes.get(row) == :worse)
  better = inner.count(row => @outcomes.get(row) == :better)
  all_worse = rows.count(row => @outcomes.get(row) == :worse)
  all_better = rows.count(row => @outcomes.get(row) == :better)
  worse <= all_worse
    and better <= all_better
    and 0 <= inner.size - worse - better <= rows.size - all_worse - all_better
}

pub proof fn selection_is_within(table: Table, rows: [Size], clauses: [Clause]) {
  claim table.is_within(rows.filter(row => table.admits(row, clauses)), rows)

  // All the rows are what a filter that refuses none would keep.
  tally.filters_nest(
    rows,
    _ => true,
    row => table.admits(row, clauses),
    row => table.outcomes.get(row) == :worse,
    row => table.outcomes.get(row) == :better,
  )
}

proof fn filters_combine(
  rows: [Size],
  first: fn(Size) -> Bool,
  second: fn(Size) -> Bool,
  both: fn(Size) -> Bool,
) {
  require every row in rows { both(row) == (first(row) and second(row)) }

  claim rows.filter(first).filter(second) == rows.filter(both)

  if rows.size > 0 { filters_combine(rows[..rows.size - 1], first, second, both) }
}
