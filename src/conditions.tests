// Says which of a fixed row of values meet the test, ending with a case that has no value.
fn accepted(test: Test) -> Text {
  values: List<Value> = [:category("a"), :category("b"), :number(1.0), :number(2.0), :number(3.0)]
  attributes = values.map(value => Map<Text, Value>.of_pairs([("x", value)])) + [Map<Text, Value>()]
  term = Term { attribute: "x", test }
  attributes
    .map(each => if term.matches(Case { id: "", attributes: each, passed: true }) {
      "y"
    } else {
      "-"
    })
    .join("")
}

expect accepted(:equals("a")) == "y-----"
expect accepted(:other_than("a")) == "-yyyy-"
expect accepted(:one_of(["a", "b"])) == "yy----"
expect accepted(:one_of(["c", "b", "1", ""])) == "-y----"
expect accepted(:one_of([])) == "------"
expect accepted(:below(2.0)) == "--y---"
expect accepted(:at_least(2.0)) == "---yy-"
expect accepted(:present) == "yyyyy-"
expect accepted(:missing) == "-----y"

const short_and_rural = Condition {
  terms: [
    Term { attribute: "area", test: :equals("rural") },
    Term { attribute: "length", test: :below(12.125) },
  ],
}

test "a case has to meet every term" {
  area = each("rural", "urban")
  length = each(12.0, 13.0)
  attributes = Map<Text, Value>.of_pairs([("area", :category(area)), ("length", :number(length))])
  case = Case { id: "", attributes, passed: true }
  expect short_and_rural.matches(case) == (area == "rural" and length == 12.0)
}

expect "{short_and_rural}" == `area = "rural" and length < 12.125`

expect short_and_rural.simpler_parts().map(part => "{part}")
  == [`area = "rural"`, "length < 12.125"]

test "no sublist is left out or repeated" {
  size = each(1..=6)
  sublists = proper_sublists(List.filled_by(size, i => i))
  expect sublists.size == (1 << size) - 2 and Set.of(sublists).size == sublists.size
  expect sublists.all(items => 0 < items.size < size and items.is_sorted())
  expect sublists.all(items => Set.of(items).size == items.size)
}

fn on_x(tests: [Test]) -> Condition {
  Condition { terms: tests.map(test => Term { attribute: "x", test }) }
}

test "conditions differ only in their cut-offs if all else about their terms is the same" {
  range = on_x([:at_least(1.0), :below(5.0)])
  expect range.differs_only_in_cut_offs(on_x([:below(9.0), :at_least(2.0)]))

  different = [
    range,
    on_x([:at_least(1.0)]),
    on_x([:below(1.0)]),
    on_x([:present]),
    on_x([:at_least(1.0), :other_than("a")]),
    on_x([:at_least(1.0), :other_than("b")]),
    on_x([:one_of(["a", "b"])]),
    on_x([:one_of(["a", "b", "c"])]),
    Condition { terms: [Term { attribute: "y", test: :at_least(1.0) }] },
  ]

  (one, other) = (each(0..9), each(0..9))
  expect different[one].differs_only_in_cut_offs(different[other]) == (one == other)
}

expect "{on_x([:one_of(["é", "a", "Z", "b\", \"c"])])}" == `x in ("Z", "a", "b\", \"c", "é")`

expect on_x([:one_of(["a", "b", "c"])]).simpler_parts().is_empty()
