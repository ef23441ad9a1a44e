// What the claims say of a weak spot. These are written from the spec's words, apart from the code
// that they judge, and are never compiled.
import ./breakdown { BreakdownEntry }
import ./cases { Case, Goal, Value }
import ./chance
import ./conditions { Condition, Term }
import ./counts { Counts, Group }
import ./options { Gap, Options }
import ./report { Report }
import ./spots { Spot }
import ./tally { Tally }
import ./rule_lemmas

pub spec fn is_sound(report: Report, cases: [Case], goal: Goal, options: Options) -> Bool {
  report.goal == goal
    and report.counts.describe(cases)
    and report.held_back.describe(cases.filter(case => options.holds_back(case.id)))
    and report.spots.size <= options.max_spots
    and are_sound(report.spots, cases, report.proposal_count, goal, options)
    and never_repeat(report.spots, cases)
    and every spot in report.spots { spot.condition.terms.size <= options.max_terms }
}

pub spec fn are_sound(
  spots: [Spot],
  cases: [Case],
  proposal_count: Size,
  goal: Goal,
  options: Options,
) -> Bool {
  every at, spot in spots {
    stands_below(spot, spots[..at], cases, proposal_count, goal, options)
      and is_in_its_place(
        spot.condition,
        spot.counts,
        spots[..at],
        cases,
        proposal_count,
        goal,
        options,
      )
  }
}

// Every rule about a spot that's shown below these, apart from the one on order.
pub spec fn stands_below(
  spot: Spot,
  above: [Spot],
  cases: [Case],
  proposal_count: Size,
  goal: Goal,
  options: Options,
) -> Bool {
  all_hold(spot, cases, goal, options)
    and has_true_p_value(spot, proposal_count, goal)
    and all_hold_below(spot, above, cases, goal, options)
    and adds_to(spot, above, cases, options)
}

pub spec fn could_be_shown(
  condition: Condition,
  above: [Spot],
  cases: [Case],
  proposal_count: Size,
  goal: Goal,
  options: Options,
) -> Bool {
  any spot: Spot {
    identical(spot.condition, condition)
      and stands_below(spot, above, cases, proposal_count, goal, options)
  }
}

// A spot is only below a milder one if it couldn't be shown in that one's place.
pub spec fn is_in_its_place(
  condition: Condition,
  counts: Counts,
  above: [Spot],
  cases: [Case],
  proposal_count: Size,
  goal: Goal,
  options: Options,
) -> Bool {
  every place, earlier in above {
    if rate(counts, goal) > rate(earlier.counts, goal) {
      not could_be_shown(condition, above[..place], cases, proposal_count, goal, options)
    }
  }
}

// Whether the report counts each of the proposals as tried, and has no other condition.
pub spec fn comes_from(report: Report, proposals: [Condition]) -> Bool {
  report.proposal_count == proposals.size and every spot in report.spots {
    any proposal in proposals { identical(proposal, spot.condition) }
  }
}

pub spec fn all_hold(spot: Spot, cases: [Case], goal: Goal, options: Options) -> Bool {
  has_exact_counts(spot, cases, options)
    and has_no_small_group(spot, options.min_size)
    and has_well_formed_sets(spot.condition, options)
    and is_breakdown_of(spot.breakdown, spot.condition, cases, goal, options)
    and are_parts_of(spot.parts, spot.condition)
    and beats_its_parts(spot, goal, options.min_gap)
    and beats_those_left(spot, goal, options.min_gap)
    and (goal == :failures or has_lost_ground(spot, options.min_gap))
    and spot.p_value <= options.significance
    and is_significant_overall(spot.new, spot.left, goal, options)
}

pub spec fn all_hold_below(
  spot: Spot,
  above: [Spot],
  cases: [Case],
  goal: Goal,
  options: Options,
) -> Bool {
  has_true_examples(spot, above, cases, goal, options)
    and has_earned_sets(spot.condition, above, cases, goal, options)
}

pub spec fn has_exact_counts(spot: Spot, cases: [Case], options: Options) -> Bool {
  condition = spot.condition
  spot.counts.describe(cases.filter(case => condition.matches(case)))
    and spot.rest.describe(cases.filter(case => not condition.matches(case)))
    and spot.held_back.describe(
      cases.filter(case => condition.matches(case) and options.holds_back(case.id))
    )
    and spot.held_back_rest.describe(
      cases.filter(case => not condition.matches(case) and options.holds_back(case.id))
    )
    and every part in spot.parts { part.is_exact(cases, options) }
}

// `remaining` has the cases that are in no spot above this one.
pub spec fn has_exact_new_counts(spot: Spot, remaining: [Case], options: Options) -> Bool {
  condition = spot.condition
  spot.new.describe(remaining.filter(case => condition.matches(case)))
    and spot.left.describe(remaining.filter(case => not condition.matches(case)))
    and spot.held_back_new.describe(
      remaining.filter(case => condition.matches(case) and options.holds_back(case.id))
    )
    and spot.held_back_left.describe(
      remaining.filter(case => not condition.matches(case) and options.holds_back(case.id))
    )
}

// They're the first of the caller's own cases that are new and show the harm, and as many as were
// asked for.
pub spec fn has_true_examples(
  spot: Spot,
  above: [Spot],
  cases: [Case],
  goal: Goal,
  options: Options,
) -> Bool {
  harmed = cases.filter(case => is_example(case, spot.condition, above, goal))
  identical(spot.examples, harmed[..min(harmed.size, options.max_examples)])
    and (every example in spot.examples {
      any case in cases { identical(case, example) }
    })
    and have_different_ids(spot.examples)
}

pub spec fn is_example(case: Case, condition: Condition, above: [Spot], goal: Goal) -> Bool {
  condition.matches(case)
    and not is_in_any(case, above)
    and not case.passed
    and (goal == :failures or case.passed_before == true)
}

pub spec fn have_different_ids(cases: [Case]) -> Bool {
  every later in 0..cases.size {
    every earlier in 0..later { cases[earlier].id != cases[later].id }
  }
}

spec fn has_no_small_group(spot: Spot, min_size: Int) -> Bool {
  spot.counts.cases >= min_size
    and spot.rest.cases >= min_size
    and spot.new.cases >= min_size
    and spot.left.cases >= min_size
    and (every part in spot.parts { part.counts.cases >= min_size })
    and every entry in spot.breakdown { entry.counts.cases >= min_size }
}

pub spec fn has_well_formed_sets(condition: Condition, options: Options) -> Bool {
  every term in condition.terms {
    if term.test is :one_of(categories) {
      2 <= categories.size <= options.max_categories
        and (every at in 1..categories.size { categories[at - 1] < categories[at] })
        and condition.terms.count(other => other.attribute == term.attribute) == 1
    }
  }
}

pub spec fn has_earned_sets(
  condition: Condition,
  above: [Spot],
  cases: [Case],
  goal: Goal,
  options: Options,
) -> Bool {
  inside = cases.filter(case => condition.matches(case) and not options.holds_back(case.id))
  left = cases.filter(case => {
    not options.holds_back(case.id) and not condition.matches(case) and not is_in_any(case, above)
  })

  every term in condition.terms {
    if term.test is :one_of(categories) {
      every category in categories {
        having =
          inside.filter(case => case.attributes.get(term.attribute) == Value.category(category))
        earns_its_place(having, left, above, goal, options.min_gap)
      }
    }
  }
}

// Of the searched cases, `having` are the spot's that have the category, and the spot leaves
// `left`.
pub spec fn earns_its_place(
  having: [Case],
  left: [Case],
  above: [Spot],
  goal: Goal,
  gap: Gap,
) -> Bool {
  new = having.filter(case => not is_in_any(case, above))
  having.size >= 5
    and new.size > 0
    and left.size > 0
    and (harm_in(new, goal) * left.size - harm_in(left, goal) * new.size) * 10_000
      >= gap.units * new.size * left.size
    and (goal == :failures or harm_in(new, goal) * 10_000 >= gap.units * new.size)
}

pub spec fn harm_in(cases: [Case], goal: Goal) -> Int {
  match goal {
    :failures => cases.count(case => not case.passed)
    :regressions => cases.count(case => case.passed_before == true and not case.passed)
      - cases.count(case => case.passed_before == false and case.passed)
  }
}

// Whether the entries are those of the categories in the condition's sets, in the right order. Only
// a category that's too small may be left out.
pub spec fn is_breakdown_of(
  entries: [BreakdownEntry],
  condition: Condition,
  cases: [Case],
  goal: Goal,
  options: Options,
) -> Bool {
  (every entry in entries { is_exact_entry(entry, condition, cases, options) })
    and (every entry in entries {
      any term in condition.terms { names(term, entry) }
    })
    and (every term in condition.terms { is_broken_down(term, entries, condition, cases, options) })
    and are_in_order(entries, condition.terms, goal)
}

pub spec fn is_exact_entry(
  entry: BreakdownEntry,
  condition: Condition,
  cases: [Case],
  options: Options,
) -> Bool {
  entry.counts.describe(
    cases.filter(case => is_in_entry(case, condition, entry.attribute, entry.category))
  )
    and entry.held_back.describe(cases.filter(case => {
      is_in_entry(case, condition, entry.attribute, entry.category) and options.holds_back(case.id)
    }))
}

pub spec fn is_in_entry(case: Case, condition: Condition, attribute: Text, category: Text) -> Bool {
  condition.matches(case) and case.attributes.get(attribute) == Value.category(category)
}

pub spec fn names(term: Term, entry: BreakdownEntry) -> Bool {
  term.attribute == entry.attribute
    and term.test is :one_of(categories)
    and categories.has(entry.category)
}

// If the term is a set, each of its categories that's large enough has an entry.
pub spec fn is_broken_down(
  term: Term,
  entries: [BreakdownEntry],
  condition: Condition,
  cases: [Case],
  options: Options,
) -> Bool {
  :one_of(categories) = term.test else return true
  every category in categories {
    having = cases.filter(case => is_in_entry(case, condition, term.attribute, category))
    having.size < options.min_size or any entry in entries {
      entry.attribute == term.attribute and entry.category == category
    }
  }
}

// The sets go in the order of the terms, and each one's entries go worst first.
pub spec fn are_in_order(entries: [BreakdownEntry], terms: [Term], goal: Goal) -> Bool {
  every later in 0..entries.size {
    every earlier in 0..later {
      if entries[earlier].attribute == entries[later].attribute {
        goes_before(entries[earlier], entries[later], goal)
      } else {
        any at in 0..terms.size {
          names(terms[at], entries[later])
            and any term in terms[..at] { names(term, entries[earlier]) }
        }
      }
    }
  }
}

pub spec fn goes_before(a: BreakdownEntry, b: BreakdownEntry, goal: Goal) -> Bool {
  rate(a.counts, goal) > rate(b.counts, goal)
    or (rate(a.counts, goal) == rate(b.counts, goal) and a.category < b.category)
}

// Whether the groups are all of the condition's simpler parts, and nothing else.
pub spec fn are_parts_of(parts: [Group], condition: Condition) -> Bool {
  (every part in parts { part.condition.is_part_of(condition) }) and every simpler: Condition {
    if simpler.is_part_of(condition) {
      any part in parts { identical(part.condition, simpler) }
    }
  }
}

pub spec fn beats_its_parts(spot: Spot, goal: Goal, gap: Gap) -> Bool {
  every part in spot.parts {
    is_worse(spot.counts, part.counts, goal, gap)
      and is_worse(spot.held_back, part.held_back, goal, gap)
  }
}

pub spec fn beats_those_left(spot: Spot, goal: Goal, gap: Gap) -> Bool {
  is_worse(spot.new, spot.left, goal, gap)
    and is_worse(spot.held_back_new, spot.held_back_left, goal, gap)
}

// A group that stood still is no regression, and nor is one whose new cases did.
pub spec fn has_lost_ground(spot: Spot, gap: Gap) -> Bool {
  got_worse(spot.counts, gap)
    and got_worse(spot.held_back, gap)
    and got_worse(spot.new, gap)
    and got_worse(spot.held_back_new, gap)
}

spec fn got_worse(counts: Counts, gap: Gap) -> Bool {
  counts.cases > 0 and harm(counts, :regressions) * 10_000 >= gap.units * counts.cases
}

// Each spot's new cases are those in no spot above it. They're at least half of its cases if it
// differs from one of those only in its cut-offs.
pub spec fn are_distinct(spots: [Spot], cases: [Case], options: Options) -> Bool {
  every at, spot in spots { adds_to(spot, spots[..at], cases, options) }
}

// No spot is an earlier one over again, even in other words.
pub spec fn never_repeat(spots: [Spot], cases: [Case]) -> Bool {
  every at, spot in spots {
    every earlier in spots[..at] {
      any case in cases {
        spot.condition.matches(case) and not earlier.condition.matches(case)
      }
    }
  }
}

pub spec fn rate(counts: Counts, goal: Goal) -> F64 { F64(harm(counts, goal)) / F64(counts.cases) }

pub spec fn is_in_any(case: Case, spots: [Spot]) -> Bool {
  spots.any(spot => spot.condition.matches(case))
}

pub spec fn adds_to(spot: Spot, above: [Spot], cases: [Case], options: Options) -> Bool {
  has_exact_new_counts(spot, cases.filter(case => not is_in_any(case, above)), options)
    and every earlier in above {
      if have_same_shape(spot.condition, earlier.condition) {
        2 * spot.new.cases >= spot.counts.cases
      }
    }
}

pub spec fn have_same_shape(a: Condition, b: Condition) -> Bool {
  (every term in a.terms { has_term_like(b, term) })
    and every term in b.terms { has_term_like(a, term) }
}

spec fn has_term_like(condition: Condition, term: Term) -> Bool {
  any other in condition.terms {
    other.attribute == term.attribute
      and (other.test == term.test
        or (other.test is :below(_) and term.test is :below(_))
        or (other.test is :at_least(_) and term.test is :at_least(_)))
  }
}

// It's the chance for the least convincing comparison on the held-back cases, times the number of
// proposals.
pub spec fn has_true_p_value(spot: Spot, proposal_count: Size, goal: Goal) -> Bool {
  group = tally_of(spot.held_back, goal)
  parts = spot.parts.map(part => tally_of(part.held_back, goal))
  new = tally_of(spot.held_back_new, goal)
  any largest: F64, uncovered: Tally {
    uncovered.includes(new)
      and uncovered.without(new) == tally_of(spot.held_back_left, goal)
      and is_largest_chance(largest, group, parts, new, uncovered, goal)
      and identical(spot.p_value, largest * F64(proposal_count))
  }
}

// The new cases pass the tests against those left on all the cases too, with no correction.
pub spec fn is_significant_overall(
  new: Counts,
  left: Counts,
  goal: Goal,
  options: Options,
) -> Bool {
  any uncovered: Tally {
    is_above_chances(options.significance, tally_of(new, goal), uncovered, goal)
      and uncovered.without(tally_of(new, goal)) == tally_of(left, goal)
  }
}

// The new cases are compared with those left, and the group with each part and, for a regression,
// with its own past. `uncovered` has both the new cases and those left.
pub spec fn is_largest_chance(
  largest: F64,
  group: Tally,
  parts: [Tally],
  new: Tally,
  uncovered: Tally,
  goal: Goal,
) -> Bool {
  is_above_chances(largest, new, uncovered, goal)
    and (every part in parts { is_above_chances(largest, group, part, goal) })
    and (goal == :failures or chance.of_worsening(group) <= largest)
    and (is_one_of_chances(largest, new, uncovered, goal)
      or (any part in parts { is_one_of_chances(largest, group, part, goal) })
      or (goal == :regressions and chance.of_worsening(group) == largest))
}

// The chances are those of standing out and, for a regression, of outpacing and of worsening.
pub spec fn is_above_chances(bound: F64, group: Tally, whole: Tally, goal: Goal) -> Bool {
  whole.includes(group)
    and chance.of_standing_out(group, whole) <= bound
    and (goal == :failures
      or (chance.of_outpacing(group, whole) <= bound and chance.of_worsening(group) <= bound))
}

pub spec fn is_one_of_chances(value: F64, group: Tally, whole: Tally, goal: Goal) -> Bool {
  whole.includes(group)
    and (chance.of_standing_out(group, whole) == value
      or (goal == :regressions
        and (chance.of_outpacing(group, whole) == value or chance.of_worsening(group) == value)))
}

pub spec fn tally_of(counts: Counts, goal: Goal) -> Tally {
  Tally {
    cases: counts.cases,
    worse: if goal == :failures { counts.failed } else { counts.broke },
    better: if goal == :failures { 0 } else { counts.fixed },
  }
}

// This is harm(a) / a.cases - harm(b) / b.cases >= gap, without the divisions.
pub spec fn is_worse(a: Counts, b: Counts, goal: Goal, gap: Gap) -> Bool {
  a.cases > 0
    and b.cases > 0
    and (harm(a, goal) * b.cases - harm(b, goal) * a.cases) * 10_000
      >= gap.units * a.cases * b.cases
}

spec fn harm(counts: Counts, goal: Goal) -> Int {
  if goal == :failures { counts.failed } else { counts.broke - counts.fixed }
}
