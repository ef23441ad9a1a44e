// The searched cases, in the form that the search works on.
import ./cases { Case, Goal }
import ./columns { Choice, Column, Histogram, Outcome }
import ./conditions { Condition, Term, proper_sublists }
import ./evidence { Evidence }
import ./tally { Tally }

pub type Table { goal: Goal, pub readonly columns: List<Column>, outcomes: List<Outcome> }

// A term, given by where its Choice is in the table. A list of these stands for a condition, and
// is kept sorted so that equal conditions are equal lists.
pub data Clause { column: Size, family: Size, choice: Size }

pub Clause is Ordered

// The clause that only asks for this one's attribute to be present.
pub fn Clause.presence(self) -> Clause { Clause { column: @column, family: 0, choice: 0 } }

pub fn Table.new(cases: [Case], goal: Goal, min_rows: Size) -> Table {
  Table {
    goal,
    columns: columns.of_cases(cases, min_rows),
    outcomes: cases.map(case => Outcome.of(case, goal)),
  }
}

pub fn Table.all_rows(self) -> List<Size> { List.filled_by(@outcomes.size, row => Size(row)) }

pub fn Table.choice(self, clause: Clause) -> read Choice {
  @columns[clause.column].families[clause.family][clause.choice]
}

pub fn Table.condition(self, clauses: [Clause]) -> Condition {
  terms = clauses.map(clause => Term {
    attribute: @columns[clause.column].attribute,
    test: @choice(clause).test,
  })

  Condition { terms }
}

pub fn Table.meets(self, row: Size, clauses: [Clause]) -> Bool {
  clauses.all(clause => @choice(clause).accepts(@columns[clause.column].codes[row]))
}

// Returns those of the rows that meet all of the clauses.
pub fn Table.select(self, rows: [Size], clauses: [Clause]) -> List<Size> {
  rows.filter(row => @meets(row, clauses))
}

pub fn Table.tally(self, rows: [Size]) -> Tally {
  Tally {
    cases: rows.size,
    worse: rows.count(row => @outcomes[row] == :worse),
    better: rows.count(row => @outcomes[row] == :better),
  }
}

pub fn Table.histogram(self, column: Size, rows: [Size]) -> Histogram {
  @columns[column].histogram(rows, @outcomes)
}

pub fn Table.evidence(self, rows: [Size], clauses: [Clause]) -> Evidence {
  Evidence {
    goal: @goal,
    group: @tally(@select(rows, clauses)),
    everyone: @tally(rows),
    parts: proper_sublists(clauses).map(part => @tally(@select(rows, part))),
  }
}
