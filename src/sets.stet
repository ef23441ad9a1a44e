// Decides whether the sets in a condition may be reported. It never changes one, since the spots
// above depend on the held-back cases, which have no say in which categories are put together.
import ./cases { Case, Goal }
import ./conditions { Condition, Term }
import ./options { Gap, Options }
import ./rules
import ./spots { Spot, is_covered }
import ./tally { Tally }

// The fewest of a spot's searched cases that each category in its set can have.
pub const min_category_size = 5

// Whether a category's new cases are weak enough for a set, beside the cases that the spot leaves.
pub fn is_weak(new: Tally, left: Tally, goal: Goal, gap: Gap) -> Bool {
  new.exceeds(left, gap) and (goal == :failures or new.reaches(gap))
}

pub fn are_well_formed(condition: Condition, options: Options) -> Bool {
  claim result == rules.has_well_formed_sets(condition, options)

  condition.terms.all(term => {
    :one_of(categories) = term.test else return true
    2 <= categories.size <= options.max_categories
      and is_rising(categories)
      and condition.terms.count(other => other.attribute == term.attribute) == 1
  })
}

fn is_rising(categories: [Text]) -> Bool {
  for at in 1..categories.size {
    if not (categories[at - 1] < categories[at]) { return false }
  }

  true
}

// Whether each category in the condition's sets earns its place below these spots.
pub fn are_earned(
  condition: Condition,
  above: [Spot],
  cases: [Case],
  goal: Goal,
  options: Options,
) -> Bool {
  claim result == rules.has_earned_sets(condition, above, cases, goal, options)

  if not condition.terms.any(term => term.test is :one_of(_)) { return true }

  inside = cases.filter(case => condition.matches(case) and not options.holds_back(case.id))
  left = tally_where(cases, goal, case => {
    not (options.holds_back(case.id) or condition.matches(case) or is_covered(case, above))
  })

  condition.terms.all(term => {
    :one_of(categories) = term.test else return true
    categories.all(category => {
      equals = Term { attribute: term.attribute, test: :equals(category) }
      new = tally_where(inside, goal, case => equals.matches(case) and not is_covered(case, above))
      inside.count(case => equals.matches(case)) >= min_category_size
        and is_weak(new, left, goal, options.min_gap)
    })
  })
}

fn tally_where(cases: [Case], goal: Goal, is_counted: pure fn(Case) -> Bool) -> Tally {
  Tally {
    cases: cases.count(case => is_counted(case)),
    worse: cases.count(case => case.is_harmed(goal) and is_counted(case)),
    better: cases.count(case => goal == :regressions and case.is_fixed() and is_counted(case)),
  }
}
