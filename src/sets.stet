// Decides whether the sets in a condition may be reported. It never changes one, since the spots
// above depend on the held-back cases, which have no say in which categories are put together.
import ./cases { Case, Goal, Value }
import ./conditions { Condition, Term }
import ./marks
import ./options { Gap, Options }
import ./rules
import ./spots { Spot }
import ./tally { Tally }
import ./trial { Trial }

// The fewest of a spot's searched cases that each category in its set can have.
pub const min_category_size = 5

// Whether a category's new cases are weak enough for a set, beside the cases that the spot leaves.
pub fn is_weak(new: Tally, left: Tally, goal: Goal, gap: Gap) -> Bool {
  new.exceeds(left, gap) and (goal == :failures or new.reaches(gap))
}

pub fn are_well_formed(condition: Condition, options: Options) -> Bool {
  claim result == rules.has_well_formed_sets(condition, options)

  condition.terms.all(term => {
    :one_of(categories) = term.test else return true
    2 <= categories.size <= options.max_categories
      and is_rising(categories)
      and condition.terms.count(other => other.attribute == term.attribute) == 1
  })
}

fn is_rising(categories: [Text]) -> Bool {
  for at in 1..categories.size {
    if not (categories[at - 1] < categories[at]) { return false }
  }

  true
}

// Whether each category in the condition's sets earns its place below these spots.
pub fn are_earned(
  condition: Condition,
  is_inside: [Bool],
  is_uncovered: [Bool],
  cases: [Case],
  trial: Trial,
  above: ProofOnly<List<Spot>>,
) -> Bool {
  proved require trial.is_for(cases)
  proved require marks.agree(is_inside, cases, case => condition.matches(case))
  proved require marks.agree(is_uncovered, cases, case => not rules.is_in_any(case, above))

  claim result == rules.has_earned_sets(condition, above, cases, trial.goal, trial.options)

  if not condition.terms.any(term => term.test is :one_of(_)) { return true }

  Trial { goal, options, sheet, marker, .. } = trial
  is_searched_inside = marks.without(is_inside, sheet.is_held_back)
  is_left = marks.without(marks.without(is_uncovered, is_inside), sheet.is_held_back)
  left = Tally.of(sheet.count(is_left, proof_only(cases)), goal)
  proof marks.marked_is_filter(cases, is_left, case => {
    not options.holds_back(case.id)
      and not condition.matches(case)
      and not rules.is_in_any(case, above)
  })

  spec left_cases = marks.marked(cases, is_left)
  for term in condition.terms {
    :one_of(categories) = term.test else continue
    for category in categories {
      alone = Term { attribute: term.attribute, test: :equals(category) }
      has_it = marker.narrow(cases, is_searched_inside, alone)
      proof marks.marked_is_two_filters(
        cases,
        has_it,
        case => condition.matches(case) and not options.holds_back(case.id),
        case => case.attributes.get(term.attribute) == Value.category(category),
      )
      if not earns_its_place(
        cases,
        has_it,
        is_uncovered,
        left,
        trial,
        above,
        proof_only(left_cases),
      ) {
        return false
      }
    }
  }

  true
}

// Of the searched cases, `has_it` marks the spot's that have the category, and the spot leaves
// `left_cases`.
fn earns_its_place(
  cases: [Case],
  has_it: [Bool],
  is_uncovered: [Bool],
  left: Tally,
  trial: Trial,
  above: ProofOnly<List<Spot>>,
  left_cases: ProofOnly<List<Case>>,
) -> Bool {
  spec having = marks.marked(cases, has_it)

  proved require trial.is_for(cases) and has_it.size == cases.size
  proved require marks.agree(is_uncovered, cases, case => not rules.is_in_any(case, above))
  proved require left.cases == left_cases.size
  proved require left.harm() == rules.harm_in(left_cases, trial.goal)

  claim result
    == rules.earns_its_place(having, left_cases, above, trial.goal, trial.options.min_gap)

  sheet = trial.sheet
  is_new = marks.both(has_it, is_uncovered)
  proof marks.fewer_marks_filter(cases, has_it, is_new, case => not rules.is_in_any(case, above))
  new = Tally.of(sheet.count(is_new, proof_only(cases)), trial.goal)
  sheet.count(has_it, proof_only(cases)).cases >= min_category_size
    and is_weak(new, left, trial.goal, trial.options.min_gap)
}
