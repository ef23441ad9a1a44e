// Decides whether a proposed condition is a weak spot. Nothing here trusts the search.
import ./breakdown { BreakdownEntry }
import ./cases { Case, Goal }
import ./conditions { Condition }
import ./counts { Counts, Group }
import ./evidence { Evidence }
import ./marks
import ./options { Gap, Options }
import ./rule_lemmas
import ./rules
import ./sets
import ./tally { Tally }
import ./trial { Trial }

pub data Spot {
  condition: Condition,
  // All the cases that meet the condition, and all that don't.
  counts: Counts,
  rest: Counts,
  // The same for just the held-back cases. The search picks conditions that look bad on the other
  // cases, so these give the fairer estimate of how bad the spot is.
  held_back: Counts,
  held_back_rest: Counts,
  // Of the cases that are in no spot above this one, those that meet the condition and those that
  // don't. For the first spot, these are the same as `counts` and `rest`.
  new: Counts,
  left: Counts,
  held_back_new: Counts,
  held_back_left: Counts,
  // Each condition that has only some of this one's terms.
  parts: List<Group>,
  // How each category of its sets does, apart from any that has fewer than `min_size` cases here.
  breakdown: List<BreakdownEntry>,
  // From the held-back cases, and multiplied by the number of conditions that were tried on them.
  p_value: F64,
  // The first few of its new cases that failed or, in a search for regressions, that broke.
  examples: List<Case>,
}

// A proposal and its simpler parts, counted on all the cases. Whether it's a weak spot depends on
// the spots that are shown above it.
pub data Prospect {
  group: Group,
  parts: List<Group>,
  breakdown: List<BreakdownEntry>,
  is_inside: Frozen<List<Bool>>,
}

// Returns none if it can't be reported, whichever spots are above it.
pub fn Prospect.measure(cases: [Case], condition: Condition, trial: Trial) -> Prospect? {
  proved require trial.is_for(cases)

  claim if result is some(prospect) {
    identical(prospect.group.condition, condition) and prospect.is_valid(cases, trial)
  }

  Trial { options, everyone, sheet, marker, .. } = trial
  if not sets.are_well_formed(condition, options) { return none }

  is_inside = marker.mark(cases, condition)
  group = sheet.group(cases, condition, is_inside, options)
  rest_size = everyone.counts.cases - group.counts.cases
  if group.counts.cases < options.min_size or rest_size < options.min_size { return none }

  parts = condition.simpler_parts()
    .map(part => { sheet.group(cases, part, marker.mark(cases, part), options) })

  entries = breakdown.measure(cases, condition, is_inside, trial)
  Prospect { group, parts, breakdown: entries, is_inside: Frozen.of(is_inside) }
}

pub spec fn Prospect.is_valid(self, cases: [Case], trial: Trial) -> Bool {
  min_size = trial.options.min_size
  min_size <= @group.counts.cases <= trial.everyone.counts.cases - min_size
    and @group.is_exact(cases, trial.options)
    and (every part in @parts { part.is_exact(cases, trial.options) })
    and rules.are_parts_of(@parts, @group.condition)
    and rules.has_well_formed_sets(@group.condition, trial.options)
    and rules.is_breakdown_of(@breakdown, @group.condition, cases, trial.goal, trial.options)
    and (every entry in @breakdown { entry.counts.cases >= min_size })
    and marks.agree(@is_inside, cases, case => @group.condition.matches(case))
}

// The cases that are in no spot above a prospect.
pub data Remainder { uncovered: Group, is_uncovered: List<Bool> }

pub spec fn Remainder.is_below(self, above: [Spot], cases: [Case], options: Options) -> Bool {
  @uncovered.condition.terms.is_empty()
    and @uncovered.is_exact(cases.filter(case => not rules.is_in_any(case, above)), options)
    and marks.agree(@is_uncovered, cases, case => not rules.is_in_any(case, above))
}

pub fn Remainder.of(
  cases: [Case],
  take is_uncovered: List<Bool>,
  trial: Trial,
  above: ProofOnly<List<Spot>>,
) -> Remainder {
  proved require trial.is_for(cases)
  proved require marks.agree(is_uncovered, cases, case => not rules.is_in_any(case, above))

  claim result.is_below(above, cases, trial.options)

  Trial { options, everyone, sheet, .. } = trial
  uncovered = sheet.group_below(cases, everyone.condition, is_uncovered, proof_only(options), above)
  Remainder { uncovered, is_uncovered }
}

// Returns the prospect as a weak spot, if it can be shown below these.
pub fn confirm(
  cases: [Case],
  prospect: Prospect,
  remainder: Remainder,
  trial: Trial,
  above: [Spot],
) -> Spot? {
  spec remaining = cases.filter(case => not rules.is_in_any(case, above))

  proved require trial.is_for(cases) and prospect.is_valid(cases, trial)
  proved require remainder.is_below(above, cases, trial.options)

  claim if result is some(spot) {
    identical(spot.condition, prospect.group.condition) and spot.counts == prospect.group.counts
  }

  claim if result is some(spot) { rules.all_hold(spot, cases, trial.goal, trial.options) }
  claim if result is some(spot) { rules.adds_to(spot, above, cases, trial.options) }
  claim if result is some(spot) {
    rules.all_hold_below(spot, above, cases, trial.goal, trial.options)
  }

  claim if result is some(spot) {
    rules.has_true_p_value(spot, trial.proposal_count, trial.goal)
  }

  // It's only refused if the rules forbid it.
  claim if result is none {
    not trial.could_be_shown(prospect.group.condition, above, cases)
  }

  Trial { goal, options, everyone, sheet, .. } = trial
  Prospect { group, parts, is_inside, .. } = prospect
  Remainder { uncovered, is_uncovered } = remainder
  is_new = marks.both(is_inside, is_uncovered)
  new = sheet.group_below(cases, group.condition, is_new, proof_only(options), proof_only(above))
  proof rule_lemmas.simpler_includes(cases, everyone, group, options)
  proof rule_lemmas.simpler_includes(remaining, uncovered, new, options)
  prove every part in parts {
    part.counts.includes(group.counts) and part.held_back.includes(group.held_back)
  } by {
    // A part has fewer terms, so it has all of the group's cases.
    rule_lemmas.simpler_includes(cases, part, group, options)
  }

  // The rest and those left are found by subtracting, which gives what filtering would.
  proof rule_lemmas.rest_is_exact(cases, everyone, group, options)
  proof rule_lemmas.rest_is_exact(remaining, uncovered, new, options)

  // Any spot with this condition that kept the rules would have just these counts.
  prove every other: Spot {
    if identical(other.condition, group.condition) and trial.stands_below(other, above, cases) {
      other.has_counts(group, parts, uncovered, new) and other.passes(trial)
    }
  } by {
    rule_lemmas.parts_agree(other.parts, parts, group.condition, cases, options)
    rule_lemmas.parts_agree(parts, other.parts, group.condition, cases, options)
  }

  if repeats_a_slope(group, new.counts, above) { return none }
  p_value = try judge(group, parts, uncovered, new, trial)
  if not sets.are_earned(
    group.condition,
    is_inside,
    is_uncovered,
    cases,
    trial,
    proof_only(above),
  ) {
    return none
  }

  spot = Spot {
    condition: group.condition,
    counts: group.counts,
    rest: everyone.counts.without(group.counts),
    held_back: group.held_back,
    held_back_rest: everyone.held_back.without(group.held_back),
    new: new.counts,
    left: uncovered.counts.without(new.counts),
    held_back_new: new.held_back,
    held_back_left: uncovered.held_back.without(new.held_back),
    parts,
    breakdown: prospect.breakdown,
    p_value,
    examples: find_examples(
      cases,
      is_new,
      goal,
      options.max_examples,
      proof_only(group.condition),
      proof_only(above),
    ),
  }

  prove spot.has_counts(group, parts, uncovered, new)
  spot
}

// Failures that grow with a number would otherwise fill the report, with a spot for each step.
fn repeats_a_slope(group: Group, new: Counts, above: [Spot]) -> Bool {
  2 * new.cases < group.counts.cases
    and above.any(earlier => group.condition.differs_only_in_cut_offs(earlier.condition))
}

// Returns the p-value, if the counts show a weak spot both on all the cases and on the held-back
// ones alone.
fn judge(group: Group, parts: [Group], uncovered: Group, new: Group, trial: Trial) -> F64? {
  proved require uncovered.counts.includes(new.counts)
    and uncovered.held_back.includes(new.held_back)
  proved require every part in parts {
    part.counts.includes(group.counts) and part.held_back.includes(group.held_back)
  }

  claim every spot: Spot {
    if spot.has_counts(group, parts, uncovered, new)
        and result is some(p_value)
        and identical(spot.p_value, p_value) {
      spot.passes(trial)
    }
  }

  claim every spot: Spot {
    if spot.has_counts(group, parts, uncovered, new) and spot.passes(trial) { result is not none }
  }

  Trial { goal, options, proposal_count, .. } = trial
  left = uncovered.counts.without(new.counts)
  if new.counts.cases < options.min_size or left.cases < options.min_size { return none }

  overall = Evidence {
    goal,
    group: Tally.of(group.counts, goal),
    parts: parts.map(part => Tally.of(part.counts, goal)),
    uncovered: Tally.of(uncovered.counts, goal),
    new: Tally.of(new.counts, goal),
  }

  held_back = Evidence {
    goal,
    group: Tally.of(group.held_back, goal),
    parts: parts.map(part => Tally.of(part.held_back, goal)),
    uncovered: Tally.of(uncovered.held_back, goal),
    new: Tally.of(new.held_back, goal),
  }

  has_gaps = overall.shows_gap(options.min_gap) and held_back.shows_gap(options.min_gap)
  prove every spot: Spot {
    if spot.has_counts(group, parts, uncovered, new) {
      spot.has_gaps(goal, options.min_gap) == has_gaps
    }
  }

  if not has_gaps { return none }

  if not (overall.chance_of_new() <= options.significance) { return none }

  // Each proposal is another chance for noise to pass, which Bonferroni's correction allows for.
  chance = held_back.p_value()
  p_value = chance * F64(proposal_count)
  prove every spot: Spot {
    if spot.has_counts(group, parts, uncovered, new) {
      rule_lemmas.is_settled_by(spot, p_value, proposal_count, goal, options)
    }
  } by {
    rule_lemmas.evidence_settles_p_value(spot, held_back, chance, proposal_count, options)
  }

  if p_value <= options.significance { p_value } else { none }
}

spec fn Spot.has_counts(self, group: Group, parts: [Group], uncovered: Group, new: Group) -> Bool {
  @counts == group.counts
    and @held_back == group.held_back
    and @new == new.counts
    and @held_back_new == new.held_back
    and uncovered.counts.includes(new.counts)
    and uncovered.held_back.includes(new.held_back)
    and @left == uncovered.counts.without(new.counts)
    and @held_back_left == uncovered.held_back.without(new.held_back)
    and rule_lemmas.are_counted_in(@parts, parts)
    and rule_lemmas.are_counted_in(parts, @parts)
}

// The rules that its counts and its p-value settle by themselves.
spec fn Spot.passes(self, trial: Trial) -> Bool {
  Trial { goal, options, proposal_count, .. } = trial
  min(@new.cases, @left.cases) >= options.min_size
    and @has_gaps(goal, options.min_gap)
    and rules.has_true_p_value(self, proposal_count, goal)
    and @p_value <= options.significance
    and rules.is_significant_overall(@new, @left, goal, options)
}

spec fn Spot.has_gaps(self, goal: Goal, gap: Gap) -> Bool {
  rules.beats_its_parts(self, goal, gap)
    and rules.beats_those_left(self, goal, gap)
    and (goal == :failures or rules.has_lost_ground(self, gap))
}

fn find_examples(
  cases: [Case],
  is_new: [Bool],
  goal: Goal,
  limit: Size,
  condition: ProofOnly<Condition>,
  above: ProofOnly<List<Spot>>,
) -> List<Case> {
  proved require rules.have_different_ids(cases)
  proved require marks.agree(is_new, cases, case => {
    condition.matches(case) and not rules.is_in_any(case, above)
  })

  spec harmed = cases.filter(case => rules.is_example(case, condition, above, goal))

  claim identical(result, harmed[..min(harmed.size, limit)])
  claim every example in result {
    any case in cases { identical(case, example) }
  }

  claim rules.have_different_ids(result)

  var examples = List<Case>()
  for row, case in cases {
    if examples.size == limit { break }
    if is_new[row] and case.is_harmed(goal) { examples.push(case) }
  }

  examples
}
