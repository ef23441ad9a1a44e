// Decides whether a proposed condition is a weak spot. Nothing here trusts the search.
import ./breakdown { BreakdownEntry }
import ./cases { Case, Goal }
import ./conditions { Condition }
import ./counts { Counts, Group }
import ./evidence { Evidence }
import ./options { Gap, Options }
import ./rules
import ./sets
import ./tally { Tally }
import ./rule_lemmas

pub data Spot {
  condition: Condition,
  // All the cases that meet the condition, and all that don't.
  counts: Counts,
  rest: Counts,
  // The same for just the held-back cases. The search picks conditions that look bad on the other
  // cases, so these give the fairer estimate of how bad the spot is.
  held_back: Counts,
  held_back_rest: Counts,
  // Of the cases that are in no spot above this one, those that meet the condition and those that
  // don't. For the first spot, these are the same as `counts` and `rest`.
  new: Counts,
  left: Counts,
  held_back_new: Counts,
  held_back_left: Counts,
  // Each condition that has only some of this one's terms.
  parts: List<Group>,
  // How each category of its sets does, apart from any that has fewer than `min_size` cases here.
  breakdown: List<BreakdownEntry>,
  // From the held-back cases, and multiplied by the number of conditions that were tried on them.
  p_value: F64,
  // The first few of its new cases that failed or, in a search for regressions, that broke.
  examples: List<Case>,
}

// What every proposal in a search is judged by.
pub data Trial { goal: Goal, options: Options, everyone: Group, proposal_count: Size }

pub spec fn Trial.is_for(self, cases: [Case]) -> Bool {
  rules.have_different_ids(cases)
    and @everyone.condition.terms.is_empty()
    and @everyone.is_exact(cases, @options)
}

// A proposal and its simpler parts, counted on all the cases. Whether it's a weak spot depends on
// the spots that are shown above it.
pub data Prospect { group: Group, parts: List<Group> }

// Returns none if the group or its rest is too small to report.
pub fn Prospect.measure(cases: [Case], condition: Condition, trial: Trial) -> Prospect? {
  claim if result is some(prospect) {
    identical(prospect.group.condition, condition) and prospect.is_valid(cases, trial)
  }

  options = trial.options
  group = Group.measure(cases, condition, options)
  rest_size = trial.everyone.counts.cases - group.counts.cases
  if group.counts.cases < options.min_size or rest_size < options.min_size { return none }

  parts = condition.simpler_parts().map(part => Group.measure(cases, part, options))
  Prospect { group, parts }
}

pub fn Prospect.of(spot: Spot) -> Prospect {
  Prospect {
    group: Group { condition: spot.condition, counts: spot.counts, held_back: spot.held_back },
    parts: spot.parts,
  }
}

pub spec fn Prospect.is_valid(self, cases: [Case], trial: Trial) -> Bool {
  min_size = trial.options.min_size
  min_size <= @group.counts.cases <= trial.everyone.counts.cases - min_size
    and @group.is_exact(cases, trial.options)
    and (every part in @parts { part.is_exact(cases, trial.options) })
    and rules.are_parts_of(@parts, @group.condition)
}

// The cases that are in no spot above a prospect, and those of them that meet its condition.
pub data Remainder { uncovered: Group, new: Group }

pub spec fn Remainder.is_exact(self, remaining: [Case], options: Options) -> Bool {
  @uncovered.condition.terms.is_empty()
    and @uncovered.is_exact(remaining, options)
    and @new.is_exact(remaining, options)
}

// Returns the prospect as a weak spot, if it's one both on all the cases and on the held-back ones
// alone.
pub fn confirm(
  cases: [Case],
  prospect: Prospect,
  remainder: Remainder,
  trial: Trial,
  above: [Spot],
) -> Spot? {
  spec remaining = cases.filter(case => not rules.is_in_any(case, above))

  proved require trial.is_for(cases) and prospect.is_valid(cases, trial)
  proved require remainder.is_exact(remaining, trial.options)
  proved require identical(remainder.new.condition, prospect.group.condition)

  claim if result is some(spot) { identical(Prospect.of(spot), prospect) }
  claim if result is some(spot) { rules.all_hold(spot, cases, trial.goal, trial.options) }
  claim if result is some(spot) { rules.has_exact_new_counts(spot, remaining, trial.options) }
  claim if result is some(spot) {
    rules.all_hold_below(spot, above, cases, trial.goal, trial.options)
  }

  claim if result is some(spot) {
    rules.has_true_p_value(spot, trial.proposal_count, trial.goal)
  }

  Trial { goal, options, everyone, proposal_count } = trial
  Prospect { group, parts } = prospect
  Remainder { uncovered, new } = remainder
  proof rule_lemmas.simpler_includes(cases, everyone, group, options)
  proof rule_lemmas.simpler_includes(remaining, uncovered, new, options)
  prove every part in parts {
    part.counts.includes(group.counts) and part.held_back.includes(group.held_back)
  } by {
    // A part has fewer terms, so it has all of the group's cases.
    rule_lemmas.simpler_includes(cases, part, group, options)
  }

  left = uncovered.counts.without(new.counts)
  if new.counts.cases < options.min_size or left.cases < options.min_size { return none }

  overall = Evidence {
    goal,
    group: Tally.of(group.counts, goal),
    parts: parts.map(part => Tally.of(part.counts, goal)),
    uncovered: Tally.of(uncovered.counts, goal),
    new: Tally.of(new.counts, goal),
  }

  held_back = Evidence {
    goal,
    group: Tally.of(group.held_back, goal),
    parts: parts.map(part => Tally.of(part.held_back, goal)),
    uncovered: Tally.of(uncovered.held_back, goal),
    new: Tally.of(new.held_back, goal),
  }

  if not (overall.shows_gap(options.min_gap) and held_back.shows_gap(options.min_gap)) {
    return none
  }

  // Each proposal is another chance for noise to pass, which Bonferroni's correction allows for.
  p_value = held_back.p_value() * F64(proposal_count)
  if not (p_value <= options.significance and overall.chance_of_new() <= options.significance) {
    return none
  }

  if not (sets.are_well_formed(group.condition, options)
      and sets.are_earned(group.condition, above, cases, goal, options)) {
    return none
  }

  spot = Spot {
    condition: group.condition,
    counts: group.counts,
    rest: everyone.counts.without(group.counts),
    held_back: group.held_back,
    held_back_rest: everyone.held_back.without(group.held_back),
    new: new.counts,
    left,
    held_back_new: new.held_back,
    held_back_left: uncovered.held_back.without(new.held_back),
    parts,
    breakdown: breakdown.measure(cases, group.condition, goal, options),
    p_value,
    examples: find_examples(cases, group.condition, above, goal, options.max_examples),
  }

  // The rest and those left were found by subtracting, which gives what filtering would.
  proof rule_lemmas.rest_is_exact(cases, everyone, group, options)
  proof rule_lemmas.rest_is_exact(remaining, uncovered, new, options)
  prove rules.beats_those_left(spot, goal, options.min_gap)
  prove rules.beats_its_parts(spot, goal, options.min_gap)

  // The p-value came from the same held-back counts that the spot gives.
  prove held_back.uncovered.without(rules.tally_of(spot.held_back_new, goal))
    == rules.tally_of(spot.held_back_left, goal)
  prove held_back.parts == spot.parts.map(part => rules.tally_of(part.held_back, goal))
  prove held_back.new == rules.tally_of(spot.held_back_new, goal)
    and held_back.group == rules.tally_of(spot.held_back, goal)
  spot
}

fn find_examples(
  cases: [Case],
  condition: Condition,
  above: [Spot],
  goal: Goal,
  limit: Size,
) -> List<Case> {
  proved require rules.have_different_ids(cases)

  spec harmed = cases.filter(case => rules.is_example(case, condition, above, goal))

  claim identical(result, harmed[..min(harmed.size, limit)])
  claim every example in result {
    any case in cases { identical(case, example) }
  }

  claim rules.have_different_ids(result)

  var examples = List<Case>()
  for case in cases {
    if examples.size == limit { break }
    if case.is_harmed(goal) and condition.matches(case) and not is_covered(case, above) {
      examples.push(case)
    }
  }

  examples
}

pub fn is_covered(case: Case, above: [Spot]) -> Bool {
  above.any(spot => spot.condition.matches(case))
}
