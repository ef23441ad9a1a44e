import ./cases { Value }
import ./conditions { Term }
import ./counts { Counts }
import ./helpers { Block, cases_of }

fn tests_of(column: Column) -> List<Text> {
  column.families.flat_map(
    family => family.map(choice => "{Term { attribute: column.attribute, test: choice.test }}")
  )
}

test "a rare category or attribute gets no test of its own" {
  cases = cases_of([
    Block { attributes: "x=b", size: 3, failed: 0 },
    Block { attributes: "x=a", size: 3, failed: 0 },
    Block { attributes: "x=c y=1", size: 2, failed: 0 },
  ])

  expect of_cases(cases, 3).flat_map(tests_of)
    == ["x is present", "x is missing", `x = "a"`, `x = "b"`, `x != "a"`, `x != "b"`]
}

type Letter = a | b | c
type Cell = absent | letter(Letter) | number(i8)
data Row { cell: Cell, passed: Bool, passed_before: Bool }

fn Row.case(self) -> Case {
  var attributes = Map<Text, Value>()
  match @cell {
    :absent => {}
    :letter(letter) => attributes["x"] = :category(letter.name)
    :number(number) => attributes["x"] = :number(F64(number) / 8.0)
  }

  Case { id: "", attributes, passed: @passed, passed_before: @passed_before }
}

test "each choice accepts and tallies the cases that meet its test" (rows: List<Row>, goal: Goal) {
  cases = rows.map(row => row.case())
  outcomes = cases.map(case => Outcome.of(case, goal))
  for column in of_cases(cases, 2) {
    histogram = column.histogram(List.filled_by(cases.size, row => Size(row)), outcomes)
    for choice in column.families.flat_map(family => family) {
      term = Term { attribute: "x", test: choice.test }
      var counts = Counts {}
      for row, case in cases {
        expect choice.accepts(column.codes[row]) == term.matches(case)
        if term.matches(case) { counts.add(case) }
      }

      expect histogram.tally(choice) == Tally.of(counts, goal)
    }
  }
}
