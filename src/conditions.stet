// Conditions over a case's attributes.
import json
import ./cases { Case, Value }

// A case that lacks the attribute only meets `missing`.
pub type Test = equals(Text) | other_than(Text) | below(F64) | at_least(F64) | present | missing

pub data Term { attribute: Text, test: Test }

// A case has to meet all of the terms. A range of numbers takes two.
pub data Condition { terms: List<Term> }

pub fn Term.matches(self, case: Case) -> Bool {
  spec found = case.attributes.get(@attribute)

  claim result == match @test {
    :equals(category) => found == Value.category(category)
    :other_than(category) => found is not none and found != Value.category(category)
    :below(cut) => found is some(:number(number)) and number < cut
    :at_least(cut) => found is some(:number(number)) and cut <= number
    :present => case.attributes.has(@attribute)
    :missing => not case.attributes.has(@attribute)
  }

  value = case.attributes.get(@attribute) else return @test is :missing
  match @test {
    :equals(wanted) => value is :category(category) and category == wanted
    :other_than(unwanted) => not (value is :category(category) and category == unwanted)
    :below(cut) => value is :number(number) and number < cut
    :at_least(cut) => value is :number(number) and number >= cut
    :present => true
    :missing => false
  }
}

pub fn Condition.matches(self, case: Case) -> Bool {
  claim result == every term in @terms { term.matches(case) }

  @terms.all(term => term.matches(case))
}

// No case is counted on both sides of a split, or lost between them.
pub proof fn opposites_split_cases(one: Term, other: Term, case: Case) {
  require one.attribute == other.attribute

  spec sides = Int(one.matches(case)) + Int(other.matches(case))
  spec found = case.attributes.get(one.attribute)

  claim if one.test is :present and other.test is :missing { sides == 1 }
  claim if one.test is :equals(category) and other.test == :other_than(category) {
    sides == Int(found is not none)
  }

  claim if one.test is :below(cut) and other.test == :at_least(cut) {
    sides == Int(found is some(:number(number)) and not number.is_nan())
  }
}

// Returns every condition that has some of these terms, but not all of them.
pub fn Condition.simpler_parts(self) -> List<Condition> {
  proper_sublists(@terms).map(terms => Condition { terms })
}

// Returns each way to keep some of the items but not all, shortest first.
pub fn proper_sublists<T: Copy + Owned>(items: [T]) -> List<List<T>> {
  var sublists: List<List<T>> = [[]]
  for item in items { sublists.append(sublists.map(sublist => sublist + [item])) }
  sublists.retain(sublist => 0 < sublist.size < items.size)
  sublists.sort_by(sublist => sublist.size)
  sublists
}

Term is Shown {
  fn text(self) -> Text {
    // A cut-off is never rounded here, since the text would then describe other cases.
    match @test {
      :equals(category) => "{@attribute} = {json.quote(category)}"
      :other_than(category) => "{@attribute} != {json.quote(category)}"
      :below(cut) => "{@attribute} < {cut}"
      :at_least(cut) => "{@attribute} >= {cut}"
      :present => "{@attribute} is present"
      :missing => "{@attribute} is missing"
    }
  }
}

Condition is Shown {
  fn text(self) -> Text { @terms.map(term => "{term}").join(" and ") }
}
