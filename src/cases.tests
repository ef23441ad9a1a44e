fn sized(id: Str, size: F64, passed_before: Bool? = none) -> Case {
  Case { id, attributes: Map.of_pairs([("size", Value.number(size))]), passed: true, passed_before }
}

test "an id can't be used twice" {
  cases = [sized("a", 1.0), sized("b", 1.0), sized("a", 2.0)]
  expect validate(cases, :failures) fails :duplicate_id("a")
}

test "a number may be infinite, but not NaN" {
  validate([sized("a", F64.infinity())], :failures)
  expect validate([sized("a", F64.nan())], :failures) fails :not_a_number("a", "size")
}

test "only a search for regressions needs every previous result" {
  cases = [sized("a", 1.0, false), sized("b", 1.0)]
  validate(cases, :failures)
  expect validate(cases, :regressions) fails :no_previous_result("b")
}

expect "{InvalidCase.not_a_number("a", "size")}" == `attribute "size" of case "a" is NaN`
