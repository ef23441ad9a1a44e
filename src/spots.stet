// Decides whether a proposed condition is a weak spot. Nothing here trusts the search.
import ./cases { Case, Goal }
import ./conditions { Condition }
import ./counts { Counts, Group }
import ./evidence { Evidence }
import ./options { Gap, Options }
import ./rules
import ./tally { Tally }
import ./rule_lemmas

pub data Spot {
  condition: Condition,
  // All the cases that meet the condition, and all that don't.
  counts: Counts,
  rest: Counts,
  // The same for just the held-back cases. The search picks conditions that look bad on the other
  // cases, so these give the fairer estimate of how bad the spot is.
  held_back: Counts,
  held_back_rest: Counts,
  // Each condition that has only some of this one's terms.
  parts: List<Group>,
  // From the held-back cases, and multiplied by the number of conditions that were tried on them.
  p_value: F64,
  // The first few cases in the spot that failed or, in a search for regressions, that broke.
  examples: List<Case>,
}

// Returns the proposals that are weak spots both on all the cases and on the held-back ones alone.
pub fn confirm(cases: [Case], proposals: [Condition], goal: Goal, options: Options) -> List<Spot> {
  proved require rules.have_different_ids(cases)

  claim every spot in result { rules.all_hold(spot, cases, goal, options) }
  claim every spot in result {
    any proposal in proposals { identical(proposal, spot.condition) }
  }

  claim every spot in result {
    any held_back: Counts {
      held_back.describe(cases.filter(case => options.holds_back(case.id)))
        and rules.has_true_p_value(spot, held_back, proposals.size, goal)
    }
  }

  everyone = Group.measure(cases, Condition { terms: [] }, options)

  // This names the counts that the last claim needs, which spares the prover a long search.
  prove everyone.held_back.describe(cases.filter(case => options.holds_back(case.id))) by {
    // Every case meets a condition that has no terms.
    filter_same(
      cases,
      case => everyone.condition.matches(case) and options.holds_back(case.id),
      case => options.holds_back(case.id),
    )
  }

  proposals.filter_map(
    condition => examine(cases, everyone, condition, proposals.size, goal, options)
  )
}

fn examine(
  cases: [Case],
  everyone: Group,
  condition: Condition,
  proposal_count: Size,
  goal: Goal,
  options: Options,
) -> Spot? {
  proved require rules.have_different_ids(cases)
  proved require everyone.condition.terms.is_empty() and everyone.is_exact(cases, options)

  claim if result is some(spot) { rules.all_hold(spot, cases, goal, options) }
  claim if result is some(spot) { identical(spot.condition, condition) }
  claim if result is some(spot) {
    rules.has_true_p_value(spot, everyone.held_back, proposal_count, goal)
  }

  group = Group.measure(cases, condition, options)
  proof rule_lemmas.simpler_includes(cases, everyone, group, options)
  rest = everyone.counts.without(group.counts)
  if group.counts.cases < options.min_size or rest.cases < options.min_size { return none }

  parts = condition.simpler_parts().map(part => Group.measure(cases, part, options))
  prove every part in parts {
    part.counts.includes(group.counts) and part.held_back.includes(group.held_back)
  } by {
    rule_lemmas.simpler_includes(cases, part, group, options)
  }

  overall = Evidence {
    goal,
    group: Tally.of(group.counts, goal),
    everyone: Tally.of(everyone.counts, goal),
    parts: parts.map(part => Tally.of(part.counts, goal)),
  }

  held_back = Evidence {
    goal,
    group: Tally.of(group.held_back, goal),
    everyone: Tally.of(everyone.held_back, goal),
    parts: parts.map(part => Tally.of(part.held_back, goal)),
  }

  if not (overall.shows_gap(options.min_gap) and held_back.shows_gap(options.min_gap)) {
    return none
  }

  // Each proposal is another chance for noise to pass, which Bonferroni's correction allows for.
  p_value = held_back.p_value() * F64(proposal_count)
  if not (p_value <= options.significance) { return none }

  spot = Spot {
    condition,
    counts: group.counts,
    rest,
    held_back: group.held_back,
    held_back_rest: everyone.held_back.without(group.held_back),
    parts,
    p_value,
    examples: find_examples(cases, condition, goal, options.max_examples),
  }

  proof rule_lemmas.rest_is_exact(cases, everyone, group, options)
  prove rules.lists_its_parts(spot)
  prove rules.beats_the_rest(spot, goal, options.min_gap)
  prove rules.beats_its_parts(spot, goal, options.min_gap)
  spot
}

fn find_examples(cases: [Case], condition: Condition, goal: Goal, limit: Size) -> List<Case> {
  proved require rules.have_different_ids(cases)

  spec harmed = cases.filter(case => rules.is_example(case, condition, goal))

  claim identical(result, harmed[..min(harmed.size, limit)])
  claim every example in result {
    any case in cases { identical(case, example) }
  }

  claim rules.have_different_ids(result)

  var examples = List<Case>()
  for case in cases {
    if examples.size == limit { break }
    if case.is_harmed(goal) and condition.matches(case) { examples.push(case) }
  }

  examples
}
