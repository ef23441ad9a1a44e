// Decides whether the sets in a condition may be reported. It never changes one, since the spots
// above depend on the held-back cases, which have no say in which categories are put together.
import ./cases { Case, Goal, Value }
import ./conditions { Condition }
import ./options { Gap, Options }
import ./rules
import ./spots { Spot, is_covered }
import ./tally { Tally }

// The fewest of a spot's searched cases that each category in its set can have.
pub const min_category_size = 5

// Whether a category's new cases are weak enough for a set, beside the cases that the spot leaves.
pub fn is_weak(new: Tally, left: Tally, goal: Goal, gap: Gap) -> Bool {
  new.exceeds(left, gap) and (goal == :failures or new.reaches(gap))
}

pub fn are_well_formed(condition: Condition, options: Options) -> Bool {
  claim result == rules.has_well_formed_sets(condition, options)

  condition.terms.all(term => {
    :one_of(categories) = term.test else return true
    2 <= categories.size <= options.max_categories
      and is_rising(categories)
      and condition.terms.count(other => other.attribute == term.attribute) == 1
  })
}

fn is_rising(categories: [Text]) -> Bool {
  for at in 1..categories.size {
    if not (categories[at - 1] < categories[at]) { return false }
  }

  true
}

// Whether each category in the condition's sets earns its place below these spots.
pub fn are_earned(
  condition: Condition,
  above: [Spot],
  cases: [Case],
  goal: Goal,
  options: Options,
) -> Bool {
  claim result == rules.has_earned_sets(condition, above, cases, goal, options)

  if not condition.terms.any(term => term.test is :one_of(_)) { return true }

  inside = cases.filter(case => condition.matches(case) and not options.holds_back(case.id))
  left = tally_where(cases, goal, case => {
    not options.holds_back(case.id) and not condition.matches(case) and not is_covered(case, above)
  })

  spec left_cases = cases.filter(case => {
    not options.holds_back(case.id)
      and not condition.matches(case)
      and not rules.is_in_any(case, above)
  })

  for term in condition.terms {
    :one_of(categories) = term.test else continue
    for category in categories {
      having =
        inside.filter(case => case.attributes.get(term.attribute) == Value.category(category))
      if not earns_its_place(having, left, above, goal, options.min_gap, proof_only(left_cases)) {
        return false
      }
    }
  }

  true
}

// Of the searched cases, `having` are the spot's that have the category, and it leaves
// `left_cases`.
fn earns_its_place(
  having: [Case],
  left: Tally,
  above: [Spot],
  goal: Goal,
  gap: Gap,
  left_cases: ProofOnly<List<Case>>,
) -> Bool {
  proved require left.cases == left_cases.size and left.harm() == rules.harm_in(left_cases, goal)

  claim result == rules.earns_its_place(having, left_cases, above, goal, gap)

  new = tally_where(having, goal, case => not is_covered(case, above))
  having.size >= min_category_size and is_weak(new, left, goal, gap)
}

fn tally_where(cases: [Case], goal: Goal, is_counted: pure fn(Case) -> Bool) -> Tally {
  claim result.cases == cases.filter(is_counted).size
  claim result.harm() == rules.harm_in(cases.filter(is_counted), goal)

  var tally = Tally {}
  for at, case in cases {
    invariant tally.worse <= at and tally.better <= at
    invariant tally.cases == cases[..at].filter(is_counted).size
    invariant tally.harm() == rules.harm_in(cases[..at].filter(is_counted), goal)

    if not is_counted(case) { continue }
    tally.cases += 1
    if case.is_harmed(goal) { tally.worse += 1 }
    if goal == :regressions and case.is_fixed() { tally.better += 1 }
  }

  tally
}
