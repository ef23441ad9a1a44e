// Conditions over a case's attributes.
import ./cases { Case, Value }
import ./quoting { quote, quote_if_needed }
import ./rules

// A case that lacks the attribute only meets `missing`.
pub type Test =
  | equals(Text)
  | other_than(Text)
  // A set of categories.
  | one_of(List<Text>)
  | below(F64)
  | at_least(F64)
  | present
  | missing

pub data Term { attribute: Text, test: Test }

// A case has to meet all of the terms. A range of numbers takes two.
pub data Condition { terms: List<Term> }

pub fn Term.matches(self, case: Case) -> Bool {
  spec found = case.attributes.get(@attribute)

  claim result == match @test {
    :equals(category) => found == Value.category(category)
    :other_than(category) => found is not none and found != Value.category(category)
    :one_of(categories) => found is some(:category(category)) and categories.has(category)
    :below(cut) => found is some(:number(number)) and number < cut
    :at_least(cut) => found is some(:number(number)) and cut <= number
    :present => case.attributes.has(@attribute)
    :missing => not case.attributes.has(@attribute)
  }

  value = case.attributes.get(@attribute) else return @test is :missing
  match @test {
    :equals(wanted) => value is :category(category) and category == wanted
    :other_than(unwanted) => not (value is :category(category) and category == unwanted)
    :one_of(wanted) => value is :category(category) and wanted.has(category)
    :below(cut) => value is :number(number) and number < cut
    :at_least(cut) => value is :number(number) and number >= cut
    :present => true
    :missing => false
  }
}

pub fn Condition.matches(self, case: Case) -> Bool {
  claim result == every term in @terms { term.matches(case) }

  @terms.all(term => term.matches(case))
}

// Whether the two have the same terms, apart from the numbers after `<` and `>=`.
pub fn Condition.differs_only_in_cut_offs(self, other: Condition) -> Bool {
  claim result == rules.have_same_shape(self, other)

  @terms.all(term => other.terms.any(each => term.is_like(each)))
    and other.terms.all(term => @terms.any(each => term.is_like(each)))
}

fn Term.is_like(self, other: Term) -> Bool {
  @attribute == other.attribute and match @test {
    :below(_) => other.test is :below(_)
    :at_least(_) => other.test is :at_least(_)
    :equals(_) | :other_than(_) | :one_of(_) | :present | :missing => @test == other.test
  }
}

// Whether the two have the same terms, except that this one names only some of a set's categories.
pub fn Condition.is_piece_of(self, whole: Condition) -> Bool {
  [own] = @terms.filter(term => not whole.terms.has(term)) else return false
  [Term { attribute, test: :one_of(all) }] =
    whole.terms.filter(term => not @terms.has(term)) else return false
  own.attribute == attribute and match own.test {
    :equals(category) => all.has(category)
    :one_of(categories) => categories.all(category => all.has(category))
    :other_than(_) | :below(_) | :at_least(_) | :present | :missing => false
  }
}

// No case is counted on both sides of a split, or lost between them.
pub proof fn opposites_split_cases(one: Term, other: Term, case: Case) {
  require one.attribute == other.attribute

  spec sides = Int(one.matches(case)) + Int(other.matches(case))
  spec found = case.attributes.get(one.attribute)

  claim if one.test is :present and other.test is :missing { sides == 1 }
  claim if one.test is :equals(category) and other.test == :other_than(category) {
    sides == Int(found is not none)
  }

  claim if one.test is :below(cut) and other.test == :at_least(cut) {
    sides == Int(found is some(:number(number)) and not number.is_nan())
  }
}

// Returns every condition that has some of these terms, but not all of them.
pub fn Condition.simpler_parts(self) -> List<Condition> {
  claim every part in result { part.is_part_of(self) }
  claim every part: Condition {
    if part.is_part_of(self) {
      any listed in result { identical(listed, part) }
    }
  }

  proper_sublists(@terms).map(terms => Condition { terms })
}

// Returns each way to keep some of the items but not all, shortest first.
pub fn proper_sublists<T: Copy + Owned>(items: [T]) -> List<List<T>> {
  claim every kept in result { is_sublist(kept, items) and 0 < kept.size < items.size }
  claim every kept: List<T> {
    if is_sublist(kept, items) and 0 < kept.size < items.size {
      any listed in result { identical(listed, kept) }
    }
  }

  var sublists: List<List<T>> = [[]]
  for at, item in items {
    invariant every kept in sublists { is_sublist(kept, items[..at]) }
    invariant every kept: List<T> {
      if is_sublist(kept, items[..at]) {
        any listed in sublists { identical(listed, kept) }
      }
    }

    sublists.append(sublists.map(sublist => sublist + [item]))
  }

  sublists.retain(sublist => 0 < sublist.size < items.size)
  sublists.sort_by(sublist => sublist.size)
  sublists
}

// Whether this is what's left of `whole` when some of its terms are dropped, but not all of them.
pub spec fn Condition.is_part_of(self, whole: Condition) -> Bool {
  is_sublist(@terms, whole.terms) and 0 < @terms.size < whole.terms.size
}

// Whether `kept` is what's left of the items when any number of them are dropped.
pub spec fn is_sublist<T: Exact>(kept: [T], items: [T]) -> Bool {
  claim if result {
    every each in kept {
      any item in items { identical(item, each) }
    }
  }

  if kept.size == 0 { return true }
  if items.size == 0 { return false }
  earlier = items[..items.size - 1]
  is_sublist(kept, earlier)
    or (identical(kept[kept.size - 1], items[items.size - 1])
      and is_sublist(kept[..kept.size - 1], earlier))
}

Term is Shown {
  fn text(self) -> Text {
    name = quote_if_needed(@attribute)

    // A cut-off is never rounded here, since the text would then describe other cases.
    match @test {
      :equals(category) => "{name} = {quote(category)}"
      :other_than(category) => "{name} != {quote(category)}"
      :one_of(categories) => "{name} in ({categories.sorted().map(each => quote(each)).join(", ")})"
      :below(cut) => "{name} < {cut}"
      :at_least(cut) => "{name} >= {cut}"
      :present => "{name} is present"
      :missing => "{name} is missing"
    }
  }
}

Condition is Shown {
  fn text(self) -> Text { @terms.map(term => "{term}").join(" and ") }
}
