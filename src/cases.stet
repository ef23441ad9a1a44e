// The test results that a caller supplies.
import ./quoting { quote }

pub type Value = category(Text) | number(F64)

pub data Case {
  // No two cases may have the same id.
  id: Text,
  // Cases needn't all have the same attributes.
  attributes: Map<Text, Value>,
  passed: Bool,
  // The previous version's result, which only a search for regressions needs.
  passed_before: Bool? = none,
}

// What a search looks for.
pub type Goal = failures | regressions

// Each of these holds the id of the case that's at fault.
pub type InvalidCase =
  // A repeated case would count as fresh evidence.
  | duplicate_id(Text)
  // NaN is on neither side of any cut-off. This also holds the attribute's name.
  | not_a_number(Text, Text)
  // It can't be known whether the case got worse.
  | no_previous_result(Text)

InvalidCase is Shown {
  fn text(self) -> Text {
    match self {
      :duplicate_id(id) => "more than one case has the id {quote(id)}"
      :not_a_number(id, name) => "attribute {quote(name)} of case {quote(id)} is NaN"
      :no_previous_result(id) => "case {quote(id)} has no result for the previous version"
    }
  }
}

pub fn Case.is_broken(self) -> Bool { @passed_before == true and not @passed }

pub fn Case.is_fixed(self) -> Bool { @passed_before == false and @passed }

// Whether this case is an example of what the search looks for.
pub fn Case.is_harmed(self, goal: Goal) -> Bool {
  match goal {
    :failures => not @passed
    :regressions => @is_broken()
  }
}

// Fails for the first case that can't be searched.
pub fn validate(cases: [Case], goal: Goal) fails InvalidCase {
  claim fails == not are_valid(cases, goal)

  var ids = Set<Str>()
  for case in cases {
    if not ids.add(case.id) { fail :duplicate_id(case.id) }
    if goal == :regressions and case.passed_before is none { fail :no_previous_result(case.id) }
    for name, value in case.attributes {
      if value is :number(number) and number.is_nan() { fail :not_a_number(case.id, name) }
    }
  }
}

pub spec fn are_valid(cases: [Case], goal: Goal) -> Bool {
  every at, case in cases {
    (every earlier in cases[..at] { earlier.id != case.id })
      and (goal == :failures or case.passed_before is not none)
      and every _, value in case.attributes { not (value is :number(number) and number.is_nan()) }
  }
}
