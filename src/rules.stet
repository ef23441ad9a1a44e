// What the claims say of a weak spot. These are written from the spec's words, apart from the code
// that they judge, and are never compiled.
import ./cases { Case, Goal }
import ./chance
import ./conditions { Condition }
import ./counts { Counts, Group }
import ./options { Gap, Options }
import ./report { Report }
import ./spots { Spot }
import ./tally { Tally }
import ./rule_lemmas

pub spec fn is_sound(report: Report, cases: [Case], goal: Goal, options: Options) -> Bool {
  report.goal == goal
    and report.counts.describe(cases)
    and report.held_back.describe(cases.filter(case => options.holds_back(case.id)))
    and report.spots.size <= options.max_spots
    and are_distinct(report.spots, cases, goal, options.min_gap)
    and never_repeat(report.spots, cases)
    and are_worst_first(report.spots, goal)
    and every spot in report.spots {
      spot.condition.terms.size <= options.max_terms
        and all_hold(spot, cases, goal, options)
        and has_true_p_value(spot, report.held_back, report.proposal_count, goal)
    }
}

// Whether the report counts each of the proposals as tried, and has no other condition.
pub spec fn comes_from(report: Report, proposals: [Condition]) -> Bool {
  report.proposal_count == proposals.size and every spot in report.spots {
    any proposal in proposals { identical(proposal, spot.condition) }
  }
}

pub spec fn all_hold(spot: Spot, cases: [Case], goal: Goal, options: Options) -> Bool {
  has_exact_counts(spot, cases, options)
    and has_true_examples(spot, cases, goal, options)
    and has_no_small_group(spot, options.min_size)
    and lists_its_parts(spot)
    and beats_its_parts(spot, goal, options.min_gap)
    and beats_the_rest(spot, goal, options.min_gap)
    and spot.p_value <= options.significance
}

pub spec fn has_exact_counts(spot: Spot, cases: [Case], options: Options) -> Bool {
  condition = spot.condition
  spot.counts.describe(cases.filter(case => condition.matches(case)))
    and spot.rest.describe(cases.filter(case => not condition.matches(case)))
    and spot.held_back.describe(
      cases.filter(case => condition.matches(case) and options.holds_back(case.id))
    )
    and spot.held_back_rest.describe(
      cases.filter(case => not condition.matches(case) and options.holds_back(case.id))
    )
    and every part in spot.parts { part.is_exact(cases, options) }
}

// They're the first of the caller's own cases that show the harm, and as many as were asked for.
pub spec fn has_true_examples(spot: Spot, cases: [Case], goal: Goal, options: Options) -> Bool {
  harmed = cases.filter(case => is_example(case, spot.condition, goal))
  identical(spot.examples, harmed[..min(harmed.size, options.max_examples)])
    and (every example in spot.examples {
      any case in cases { identical(case, example) }
    })
    and have_different_ids(spot.examples)
}

pub spec fn is_example(case: Case, condition: Condition, goal: Goal) -> Bool {
  condition.matches(case) and not case.passed and (goal == :failures or case.passed_before == true)
}

pub spec fn have_different_ids(cases: [Case]) -> Bool {
  every later in 0..cases.size {
    every earlier in 0..later { cases[earlier].id != cases[later].id }
  }
}

spec fn has_no_small_group(spot: Spot, min_size: Int) -> Bool {
  spot.counts.cases >= min_size
    and spot.rest.cases >= min_size
    and every part in spot.parts { part.counts.cases >= min_size }
}

pub spec fn lists_its_parts(spot: Spot) -> Bool {
  (every part in spot.parts { part.condition.is_part_of(spot.condition) })
    and every simpler: Condition {
      if simpler.is_part_of(spot.condition) {
        any part in spot.parts { identical(part.condition, simpler) }
      }
    }
}

pub spec fn beats_its_parts(spot: Spot, goal: Goal, gap: Gap) -> Bool {
  every part in spot.parts {
    is_worse(spot.counts, part.counts, goal, gap)
      and is_worse(spot.held_back, part.held_back, goal, gap)
  }
}

// It also has to show some harm of its own, so a group that stood still is no regression.
pub spec fn beats_the_rest(spot: Spot, goal: Goal, gap: Gap) -> Bool {
  is_worse(spot.counts, spot.rest, goal, gap)
    and is_worse(spot.held_back, spot.held_back_rest, goal, gap)
    and harm(spot.counts, goal) > 0
    and harm(spot.held_back, goal) > 0
}

// At least half of each spot's cases are in no spot above it, and those cases are worse than the
// ones that are then left.
pub spec fn are_distinct(spots: [Spot], cases: [Case], goal: Goal, gap: Gap) -> Bool {
  every at, spot in spots { adds_to(spot, spots[..at], cases, goal, gap) }
}

// No spot is an earlier one over again, even in other words.
pub spec fn never_repeat(spots: [Spot], cases: [Case]) -> Bool {
  every at, spot in spots {
    every earlier in spots[..at] {
      any case in cases {
        spot.condition.matches(case) and not earlier.condition.matches(case)
      }
    }
  }
}

pub spec fn are_worst_first(spots: [Spot], goal: Goal) -> Bool {
  every at, spot in spots {
    every earlier in spots[..at] { not (rate(spot.counts, goal) > rate(earlier.counts, goal)) }
  }
}

spec fn rate(counts: Counts, goal: Goal) -> F64 { F64(harm(counts, goal)) / F64(counts.cases) }

pub spec fn is_in_any(case: Case, spots: [Spot]) -> Bool {
  spots.any(spot => spot.condition.matches(case))
}

pub spec fn adds_to(spot: Spot, above: [Spot], cases: [Case], goal: Goal, gap: Gap) -> Bool {
  condition = spot.condition
  any added: Counts, left: Counts {
    added.describe(cases.filter(case => not is_in_any(case, above) and condition.matches(case)))
      and left.describe(
        cases.filter(case => not is_in_any(case, above) and not condition.matches(case))
      )
      and 2 * added.cases >= spot.counts.cases
      and is_worse(added, left, goal, gap)
  }
}

// It's the chance for the least convincing comparison on the held-back cases, times the number of
// proposals. `held_back` counts all of those cases.
pub spec fn has_true_p_value(
  spot: Spot,
  held_back: Counts,
  proposal_count: Size,
  goal: Goal,
) -> Bool {
  group = tally_of(spot.held_back, goal)
  wholes = [tally_of(held_back, goal)] + spot.parts.map(part => tally_of(part.held_back, goal))
  any largest: F64 {
    is_largest_chance(largest, group, wholes, goal)
      and identical(spot.p_value, largest * F64(proposal_count))
  }
}

pub spec fn is_largest_chance(largest: F64, group: Tally, wholes: [Tally], goal: Goal) -> Bool {
  (every whole in wholes { is_above_chances(largest, group, whole, goal) })
    and any whole in wholes { is_one_of_chances(largest, group, whole, goal) }
}

// The chances are those of standing out and, for a regression, of outpacing and of worsening.
spec fn is_above_chances(bound: F64, group: Tally, whole: Tally, goal: Goal) -> Bool {
  whole.includes(group)
    and chance.of_standing_out(group, whole) <= bound
    and (goal == :failures
      or (chance.of_outpacing(group, whole) <= bound and chance.of_worsening(group) <= bound))
}

spec fn is_one_of_chances(value: F64, group: Tally, whole: Tally, goal: Goal) -> Bool {
  whole.includes(group)
    and (chance.of_standing_out(group, whole) == value
      or (goal == :regressions
        and (chance.of_outpacing(group, whole) == value or chance.of_worsening(group) == value)))
}

spec fn tally_of(counts: Counts, goal: Goal) -> Tally {
  Tally {
    cases: counts.cases,
    worse: if goal == :failures { counts.failed } else { counts.broke },
    better: if goal == :failures { 0 } else { counts.fixed },
  }
}

// This is harm(a) / a.cases - harm(b) / b.cases >= gap, without the divisions.
pub spec fn is_worse(a: Counts, b: Counts, goal: Goal, gap: Gap) -> Bool {
  a.cases > 0
    and b.cases > 0
    and (harm(a, goal) * b.cases - harm(b, goal) * a.cases) * 10_000
      >= gap.units * a.cases * b.cases
}

spec fn harm(counts: Counts, goal: Goal) -> Int {
  if goal == :failures { counts.failed } else { counts.broke - counts.fixed }
}
