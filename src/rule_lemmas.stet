// The lemmas that prove the rules. A reader only needs rules.stet to see what is claimed.
import ./cases { Case, Goal }
import ./conditions
import ./counts { Counts, Group }
import ./options { Options }
import ./rules
import ./spots { Spot }
import ./tally

// When every previous result is known, the failures have risen by what broke less what was fixed.
pub proof fn failures_rise_by_harm(cases: [Case]) {
  require every case in cases { case.passed_before is not none }

  claim cases.count(case => not case.passed) - cases.count(case => case.passed_before == false)
    == cases.count(case => case.passed_before == true and not case.passed)
      - cases.count(case => case.passed_before == false and case.passed)

  if cases.size > 0 { failures_rise_by_harm(cases[..cases.size - 1]) }
}

// Taking a group's counts from everyone's leaves the counts of the cases outside it.
pub proof fn rest_is_exact(cases: [Case], everyone: Group, group: Group, options: Options) {
  require everyone.condition.terms.is_empty()
  require everyone.is_exact(cases, options) and group.is_exact(cases, options)
  require everyone.counts.includes(group.counts) and everyone.held_back.includes(group.held_back)

  claim everyone.counts.without(group.counts)
    .describe(cases.filter(case => not group.condition.matches(case)))
  claim everyone.held_back.without(group.held_back).describe(
    cases.filter(case => not group.condition.matches(case) and options.holds_back(case.id))
  )

  whole = everyone.condition
  inner = group.condition
  difference_is_exact(
    cases,
    everyone.counts,
    group.counts,
    case => whole.matches(case),
    case => inner.matches(case),
    case => not inner.matches(case),
  )
  difference_is_exact(
    cases,
    everyone.held_back,
    group.held_back,
    case => whole.matches(case) and options.holds_back(case.id),
    case => inner.matches(case) and options.holds_back(case.id),
    case => not inner.matches(case) and options.holds_back(case.id),
  )
}

proof fn difference_is_exact(
  cases: [Case],
  whole: Counts,
  inner: Counts,
  in_whole: fn(Case) -> Bool,
  in_inner: fn(Case) -> Bool,
  in_rest: fn(Case) -> Bool,
) {
  require every case in cases {
    Int(in_whole(case)) == Int(in_inner(case)) + Int(in_rest(case))
  }

  require whole.describe(cases.filter(in_whole)) and inner.describe(cases.filter(in_inner))
  require whole.includes(inner)

  claim whole.without(inner).describe(cases.filter(in_rest))

  counts_add_up(cases, in_whole, in_inner, in_rest, case => not case.passed)
  counts_add_up(cases, in_whole, in_inner, in_rest, case => case.passed_before == false)
  counts_add_up(
    cases,
    in_whole,
    in_inner,
    in_rest,
    case => case.passed_before == true and not case.passed,
  )
  counts_add_up(
    cases,
    in_whole,
    in_inner,
    in_rest,
    case => case.passed_before == false and case.passed,
  )
}

proof fn counts_add_up(
  cases: [Case],
  in_whole: fn(Case) -> Bool,
  in_inner: fn(Case) -> Bool,
  in_rest: fn(Case) -> Bool,
  is_counted: fn(Case) -> Bool,
) {
  require every case in cases {
    Int(in_whole(case)) == Int(in_inner(case)) + Int(in_rest(case))
  }

  claim cases.filter(in_whole).size == cases.filter(in_inner).size + cases.filter(in_rest).size
  claim cases.filter(in_whole).count(is_counted)
    == cases.filter(in_inner).count(is_counted) + cases.filter(in_rest).count(is_counted)

  if cases.size > 0 {
    counts_add_up(cases[..cases.size - 1], in_whole, in_inner, in_rest, is_counted)
  }
}

pub proof fn one_more_is_sound(
  above: [Spot],
  spot: Spot,
  cases: [Case],
  proposal_count: Size,
  goal: Goal,
  options: Options,
) {
  require rules.are_sound(above, cases, proposal_count, goal, options)
  require rules.stands_below(spot, above, cases, proposal_count, goal, options)
  require rules.is_in_its_place(
    spot.condition, spot.counts, above, cases, proposal_count, goal, options,
  )

  claim rules.are_sound(above + [spot], cases, proposal_count, goal, options)
}

pub proof fn distinct_spots_never_repeat(spots: [Spot], cases: [Case], options: Options) {
  require rules.are_distinct(spots, cases, options)
  require every spot in spots { spot.new.cases > 0 }

  claim rules.never_repeat(spots, cases)

  prove every at, spot in spots {
    any case in cases {
      not rules.is_in_any(case, spots[..at]) and spot.condition.matches(case)
    }
  } by {
    prove rules.adds_to(spot, spots[..at], cases, options)
  }
}

// The counts of the cases that pass a wider test include those of the ones that pass a narrower
// one.
pub proof fn wider_includes(
  cases: [Case],
  whole: Counts,
  inner: Counts,
  in_whole: fn(Case) -> Bool,
  in_inner: fn(Case) -> Bool,
) {
  require every case in cases { in_whole(case) or not in_inner(case) }
  require whole.describe(cases.filter(in_whole)) and inner.describe(cases.filter(in_inner))

  claim whole.includes(inner)

  tally.filters_nest(cases, in_whole, in_inner, case => not case.passed, _ => false)
  tally.filters_nest(cases, in_whole, in_inner, case => case.passed_before == false, _ => false)
  tally.filters_nest(
    cases,
    in_whole,
    in_inner,
    case => case.passed_before == true and not case.passed,
    case => case.passed_before == false and case.passed,
  )
}

// Dropping terms from a condition loses none of its cases.
pub proof fn simpler_includes(cases: [Case], simpler: Group, group: Group, options: Options) {
  require conditions.is_sublist(simpler.condition.terms, group.condition.terms)
  require simpler.is_exact(cases, options) and group.is_exact(cases, options)

  claim simpler.counts.includes(group.counts) and simpler.held_back.includes(group.held_back)

  wider_includes(
    cases,
    simpler.counts,
    group.counts,
    case => simpler.condition.matches(case),
    case => group.condition.matches(case),
  )
  wider_includes(
    cases,
    simpler.held_back,
    group.held_back,
    case => simpler.condition.matches(case) and options.holds_back(case.id),
    case => group.condition.matches(case) and options.holds_back(case.id),
  )
}
