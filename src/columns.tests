import ./cases { Value }
import ./conditions { Term }
import ./helpers { Block, cases_of, counted }

fn columns_of(cases: [Case], min_rows: Size) -> List<Column> {
  of_cases(cases, cases.map(case => Outcome.of(case, :failures)), min_rows)
}

fn tests_of(column: Column) -> List<Text> {
  column.families.flat_map(
    family => family.map(choice => "{Term { attribute: column.attribute, test: choice.test }}")
  )
}

test "a rare category or attribute gets no test of its own" {
  cases = cases_of([
    Block { attributes: "x=b", size: 3, failed: 0 },
    Block { attributes: "x=a", size: 3, failed: 0 },
    Block { attributes: "x=c y=1", size: 2, failed: 0 },
  ])

  expect columns_of(cases, 3).flat_map(tests_of)
    == ["x is present", "x is missing", `x = "a"`, `x = "b"`, `x != "a"`, `x != "b"`]
}

type Letter = a | b | c
type Cell = absent | letter(Letter) | number(i8)
data Row { cell: Cell, passed: Bool, passed_before: Bool }

fn Row.case(self) -> Case {
  var attributes = Map<Text, Value>()
  match @cell {
    :absent => {}
    :letter(letter) => attributes["x"] = :category(letter.name)
    :number(number) => attributes["x"] = :number(F64(number) / 8.0)
  }

  Case { id: "", attributes, passed: @passed, passed_before: @passed_before }
}

test "each choice accepts and tallies the cases that meet its test" (rows: List<Row>, goal: Goal) {
  cases = rows.map(row => row.case())
  outcomes = cases.map(case => Outcome.of(case, goal))
  for column in columns_of(cases, 2) {
    histogram = column.histogram(List.filled_by(cases.size, row => Size(row)), outcomes)
    for choice in column.families.flat_map(family => family) {
      term = Term { attribute: "x", test: choice.test }
      for row, case in cases {
        expect choice.accepts(column.codes[row]) == term.matches(case)
      }

      counts = counted(cases.filter(case => term.matches(case)))
      expect histogram.tally(choice) == Tally.of(counts, goal)
    }
  }
}

test "a set can name a category of five cases, though it's too small for a test of its own" {
  cases = cases_of([
    Block { attributes: "x=d", size: 10, failed: 0 },
    Block { attributes: "x=c", size: 4, failed: 0 },
    Block { attributes: "x=b", size: 6, failed: 0 },
    Block { attributes: "x=a", size: 5, failed: 0 },
    Block { attributes: "x=1", size: 5, failed: 0 },
    Block { attributes: "", size: 5, failed: 0 },
  ])

  [column] = columns_of(cases, 10) else panic("there's one attribute")
  expect tests_of(column) == ["x is present", "x is missing", `x = "d"`, `x != "d"`]
  expect column.names == ["a", "b", "d"]

  set = Selector.set([column.first_named_code(), column.first_named_code() + 2])
  term = Term { attribute: "x", test: column.test(set) }
  expect "{term}" == `x in ("a", "d")`
  for row, case in cases {
    expect column.accepts(set, column.codes[row]) == term.matches(case)
  }
}
