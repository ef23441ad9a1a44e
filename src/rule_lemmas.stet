// The lemmas that prove the rules. A reader only needs rules.stet to see what is claimed.
import ./cases { Case, Goal }
import ./conditions { Condition }
import ./counts { Counts, Group }
import ./evidence { Evidence }
import ./options { Options }
import ./rules
import ./spots { Spot }
import ./tally
import ./trial { Trial }

// When every previous result is known, the failures have risen by what broke less what was fixed.
pub proof fn failures_rise_by_harm(cases: [Case]) {
  require every case in cases { case.passed_before is not none }

  claim cases.count(case => not case.passed) - cases.count(case => case.passed_before == false)
    == cases.count(case => case.passed_before == true and not case.passed)
      - cases.count(case => case.passed_before == false and case.passed)

  if cases.size > 0 { failures_rise_by_harm(cases[..cases.size - 1]) }
}

// Taking a group's counts from everyone's leaves the counts of the cases outside it.
pub proof fn rest_is_exact(cases: [Case], everyone: Group, group: Group, options: Options) {
  require everyone.condition.terms.is_empty()
  require everyone.is_exact(cases, options) and group.is_exact(cases, options)
  require everyone.counts.includes(group.counts) and everyone.held_back.includes(group.held_back)

  claim everyone.counts.without(group.counts)
    .describe(cases.filter(case => not group.condition.matches(case)))
  claim everyone.held_back.without(group.held_back).describe(
    cases.filter(case => not group.condition.matches(case) and options.holds_back(case.id))
  )

  whole = everyone.condition
  inner = group.condition
  difference_is_exact(
    cases,
    everyone.counts,
    group.counts,
    case => whole.matches(case),
    case => inner.matches(case),
    case => not inner.matches(case),
  )
  difference_is_exact(
    cases,
    everyone.held_back,
    group.held_back,
    case => whole.matches(case) and options.holds_back(case.id),
    case => inner.matches(case) and options.holds_back(case.id),
    case => not inner.matches(case) and options.holds_back(case.id),
  )
}

proof fn difference_is_exact(
  cases: [Case],
  whole: Counts,
  inner: Counts,
  in_whole: fn(Case) -> Bool,
  in_inner: fn(Case) -> Bool,
  in_rest: fn(Case) -> Bool,
) {
  require every case in cases {
    Int(in_whole(case)) == Int(in_inner(case)) + Int(in_rest(case))
  }

  require whole.describe(cases.filter(in_whole)) and inner.describe(cases.filter(in_inner))
  require whole.includes(inner)

  claim whole.without(inner).describe(cases.filter(in_rest))

  counts_add_up(cases, in_whole, in_inner, in_rest, case => not case.passed)
  counts_add_up(cases, in_whole, in_inner, in_rest, case => case.passed_before == false)
  counts_add_up(
    cases,
    in_whole,
    in_inner,
    in_rest,
    case => case.passed_before == true and not case.passed,
  )
  counts_add_up(
    cases,
    in_whole,
    in_inner,
    in_rest,
    case => case.passed_before == false and case.passed,
  )
}

proof fn counts_add_up(
  cases: [Case],
  in_whole: fn(Case) -> Bool,
  in_inner: fn(Case) -> Bool,
  in_rest: fn(Case) -> Bool,
  is_counted: fn(Case) -> Bool,
) {
  require every case in cases {
    Int(in_whole(case)) == Int(in_inner(case)) + Int(in_rest(case))
  }

  claim cases.filter(in_whole).size == cases.filter(in_inner).size + cases.filter(in_rest).size
  claim cases.filter(in_whole).count(is_counted)
    == cases.filter(in_inner).count(is_counted) + cases.filter(in_rest).count(is_counted)

  if cases.size > 0 {
    counts_add_up(cases[..cases.size - 1], in_whole, in_inner, in_rest, is_counted)
  }
}

pub proof fn one_more_is_sound(above: [Spot], spot: Spot, cases: [Case], trial: Trial) {
  require trial.are_sound(above, cases) and trial.stands_below(spot, above, cases)
  require trial.is_in_its_place(spot.condition, spot.counts, above, cases)

  claim trial.are_sound(above + [spot], cases)
}

pub proof fn distinct_spots_never_repeat(spots: [Spot], cases: [Case], options: Options) {
  require rules.are_distinct(spots, cases, options)
  require every spot in spots { spot.new.cases > 0 }

  claim rules.never_repeat(spots, cases)

  prove every at, spot in spots {
    any case in cases {
      not rules.is_in_any(case, spots[..at]) and spot.condition.matches(case)
    }
  } by {
    prove rules.adds_to(spot, spots[..at], cases, options)
  }
}

// The counts of the cases that pass a wider test include those of the ones that pass a narrower
// one.
pub proof fn wider_includes(
  cases: [Case],
  whole: Counts,
  inner: Counts,
  in_whole: fn(Case) -> Bool,
  in_inner: fn(Case) -> Bool,
) {
  require every case in cases { in_whole(case) or not in_inner(case) }
  require whole.describe(cases.filter(in_whole)) and inner.describe(cases.filter(in_inner))

  claim whole.includes(inner)

  tally.filters_nest(cases, in_whole, in_inner, case => not case.passed, _ => false)
  tally.filters_nest(cases, in_whole, in_inner, case => case.passed_before == false, _ => false)
  tally.filters_nest(
    cases,
    in_whole,
    in_inner,
    case => case.passed_before == true and not case.passed,
    case => case.passed_before == false and case.passed,
  )
}

// Dropping terms from a condition loses none of its cases.
pub proof fn simpler_includes(cases: [Case], simpler: Group, group: Group, options: Options) {
  require conditions.is_sublist(simpler.condition.terms, group.condition.terms)
  require simpler.is_exact(cases, options) and group.is_exact(cases, options)

  claim simpler.counts.includes(group.counts) and simpler.held_back.includes(group.held_back)

  wider_includes(
    cases,
    simpler.counts,
    group.counts,
    case => simpler.condition.matches(case),
    case => group.condition.matches(case),
  )
  wider_includes(
    cases,
    simpler.held_back,
    group.held_back,
    case => simpler.condition.matches(case) and options.holds_back(case.id),
    case => group.condition.matches(case) and options.holds_back(case.id),
  )
}

// Whether each of the groups has the same counts as one of the others.
pub spec fn are_counted_in(groups: [Group], others: [Group]) -> Bool {
  every group in groups {
    any other in others {
      other.counts == group.counts and other.held_back == group.held_back
    }
  }
}

// Any two true lists of a condition's parts have the same counts.
pub proof fn parts_agree(
  parts: [Group],
  others: [Group],
  condition: Condition,
  cases: [Case],
  options: Options,
) {
  require rules.are_parts_of(parts, condition) and rules.are_parts_of(others, condition)
  require every part in parts { part.is_exact(cases, options) }
  require every other in others { other.is_exact(cases, options) }

  claim are_counted_in(parts, others)
}

// If `p_value` is significant then it's the spot's true one, and otherwise the true one isn't
// either.
pub spec fn is_settled_by(
  spot: Spot,
  p_value: F64,
  proposal_count: Size,
  goal: Goal,
  options: Options,
) -> Bool {
  is_true = rules.has_true_p_value(spot, proposal_count, goal)
  if p_value <= options.significance {
    is_true or not identical(spot.p_value, p_value)
  } else {
    not (is_true and spot.p_value <= options.significance)
  }
}

pub proof fn evidence_settles_p_value(
  spot: Spot,
  held_back: Evidence,
  chance: F64,
  proposal_count: Size,
  options: Options,
) {
  spec goal = held_back.goal
  spec parts = spot.parts.map(part => rules.tally_of(part.held_back, goal))

  require held_back.uncovered.includes(held_back.new) and held_back.has_p_value(chance)
  require held_back.group == rules.tally_of(spot.held_back, goal)
  require held_back.new == rules.tally_of(spot.held_back_new, goal)
  require held_back.uncovered.without(held_back.new) == rules.tally_of(spot.held_back_left, goal)
  require every part in parts { held_back.parts.has(part) }
  require every part in held_back.parts { parts.has(part) }

  claim is_settled_by(spot, chance * F64(proposal_count), proposal_count, goal, options)

  Evidence { group, new, uncovered, .. } = held_back
  prove every largest: F64 {
    rules.is_largest_chance(largest, group, parts, new, uncovered, goal)
      == rules.is_largest_chance(largest, group, held_back.parts, new, uncovered, goal)
  }

  prove chance.is_nan() or rules.is_largest_chance(chance, group, parts, new, uncovered, goal)
  prove every largest: F64 {
    if largest == chance and largest * F64(proposal_count) <= options.significance {
      chance * F64(proposal_count) <= options.significance
    }
  }
}
