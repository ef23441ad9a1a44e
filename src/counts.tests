import ./cases { Value }
import ./conditions { Term }

fn case_in(area: Str, id: Str, passed_before: Bool?, passed: Bool) -> Case {
  attributes = Map<Text, Value>.of_pairs([("area", :category(area))])
  Case { id, attributes, passed, passed_before }
}

const rural = Condition { terms: [Term { attribute: "area", test: :equals("rural") }] }

fn counts_where(cases: [Case], condition: Condition) -> Counts {
  is_inside = cases.map(case => condition.matches(case))
  Sheet.new(cases, Options {}).group(cases, condition, is_inside, Options {}).counts
}

test "each kind of result is counted, in a group and in the rest" {
  cases = [
    case_in("rural", "a", true, false),
    case_in("rural", "b", true, false),
    case_in("rural", "c", false, true),
    case_in("rural", "d", false, false),
    case_in("rural", "e", none, false),
    case_in("rural", "f", true, true),
    case_in("urban", "g", true, false),
  ]

  counts = counts_where(cases, rural)
  expect counts == Counts { cases: 6, failed: 4, failed_before: 2, broke: 2, fixed: 1 }
  overall = counts_where(cases, Condition { terms: [] })
  expect overall.without(counts) == Counts { cases: 1, failed: 1, broke: 1 }
}
