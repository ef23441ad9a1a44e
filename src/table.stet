// The searched cases, in the form that the search works on.

must only panic explicitly

import ./cases { Case, Goal }
import ./columns { Choice, Column, Histogram, Outcome }
import ./conditions { Condition, Term, proper_sublists }
import ./evidence { Evidence }
import ./tally { Tally }

pub type Table { goal: Goal, pub readonly columns: List<Column>, outcomes: List<Outcome> }
  claim every column in @columns { column.codes.size == @outcomes.size }

// A term, given by where its Choice is in the table. A list of these stands for a condition, and
// is kept sorted so that equal conditions are equal lists.
pub data Clause { column: Size, family: Size, choice: Size }

pub Clause is Ordered

// The clause that only asks for this one's attribute to be present.
pub fn Clause.presence(self) -> Clause { Clause { column: @column, family: 0, choice: 0 } }

pub spec fn Table.has_rows(self, rows: [Size]) -> Bool {
  every row in rows { row < @outcomes.size }
}

pub spec fn Table.has_clause(self, clause: Clause) -> Bool {
  clause.column < @columns.size
    and clause.family < @columns[clause.column].families.size
    and clause.choice < @columns[clause.column].families[clause.family].size
}

pub spec fn Table.has_clauses(self, clauses: [Clause]) -> Bool {
  every clause in clauses { @has_clause(clause) }
}

pub fn Table.new(cases: [Case], goal: Goal, min_rows: Size) -> Table {
  Table {
    goal,
    columns: columns.of_cases(cases, min_rows),
    outcomes: cases.map(case => Outcome.of(case, goal)),
  }
}

pub fn Table.all_rows(self) -> List<Size> {
  claim @has_rows(result)

  List.filled_by(@outcomes.size, row => Size(row))
}

pub fn Table.choice(self, clause: Clause) -> read Choice {
  proved require @has_clause(clause)

  @columns[clause.column].families[clause.family][clause.choice]
}

pub fn Table.condition(self, clauses: [Clause]) -> Condition {
  proved require @has_clauses(clauses)

  terms = clauses.map(clause => Term {
    attribute: @columns[clause.column].attribute,
    test: @choice(clause).test,
  })

  Condition { terms }
}

pub fn Table.meets(self, row: Size, clauses: [Clause]) -> Bool {
  proved require row < @outcomes.size and @has_clauses(clauses)

  clauses.all(clause => @choice(clause).accepts(@columns[clause.column].codes[row]))
}

// Returns those of the rows that meet all of the clauses.
pub fn Table.select(self, rows: [Size], clauses: [Clause]) -> List<Size> {
  proved require @has_rows(rows) and @has_clauses(clauses)

  claim @has_rows(result)

  rows.filter(row => @meets(row, clauses))
}

pub fn Table.tally(self, rows: [Size]) -> Tally {
  proved require @has_rows(rows)

  Tally {
    cases: rows.size,
    worse: rows.count(row => @outcomes[row] == :worse),
    better: rows.count(row => @outcomes[row] == :better),
  }
}

pub fn Table.histogram(self, column: Size, rows: [Size]) -> Histogram {
  proved require column < @columns.size and @has_rows(rows)

  @columns[column].histogram(rows, @outcomes)
}

pub fn Table.evidence(self, rows: [Size], clauses: [Clause]) -> Evidence {
  proved require @has_rows(rows) and @has_clauses(clauses)

  Evidence {
    goal: @goal,
    group: @tally(@select(rows, clauses)),
    everyone: @tally(rows),
    parts: proper_sublists(clauses).map(part => @tally(@select(rows, part))),
  }
}
