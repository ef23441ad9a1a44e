// Searches labeled test results for short combinations of attributes under which a function does
// much worse, or got worse than its previous version.

pub module

// This lets a count such as `n += 1` go unproved, so the modules that keep counts also say
// `must not panic`. Whoever adds the package would be warned of them otherwise.
must only panic explicitly

import ./src/breakdown
import ./src/cases as input
import ./src/columns
import ./src/conditions
import ./src/counts
import ./src/distinct
import ./src/options as settings
import ./src/report
import ./src/rule_lemmas
import ./src/rules
import ./src/search
import ./src/spots
import ./src/trial { Trial }

// What a search is given.
pub type Case = input.Case
pub type Value = input.Value
pub type Options = settings.Options
pub type CategoryCount = settings.CategoryCount
pub type Gap = settings.Gap
pub type Percent = settings.Percent
pub type Positive = settings.Positive
pub type Probability = settings.Probability
pub type TermCount = settings.TermCount

// What it returns, or fails with.
pub type Report = report.Report
pub type Goal = input.Goal
pub type Spot = spots.Spot
pub type Group = counts.Group
pub type BreakdownEntry = breakdown.BreakdownEntry
pub type Counts = counts.Counts
pub type Condition = conditions.Condition
pub type Term = conditions.Term
pub type Test = conditions.Test
pub type InvalidCase = input.InvalidCase

// Finds groups of cases that fail much more often than the rest.
pub fn find_failures(cases: [Case], options: Options = Options {}) -> Report fails InvalidCase {
  claim terminates
  claim never panics except [columns.run_out_of_codes]
  claim fails == not input.are_valid(cases, :failures)
  claim if succeeds { rules.is_sound(result, cases, :failures, options) }

  // The conditions are among those that the search proposes when the held-back cases don't exist.
  claim if succeeds {
    searched = cases.filter(case => not options.holds_back(case.id))
    rules.comes_from(result, search.propose(searched, :failures, options))
  }

  find(cases, :failures, options)
}

// Finds groups of cases whose failure rate has risen, and by much more than that of the rest. Every
// case needs its `passed_before`.
pub fn find_regressions(cases: [Case], options: Options = Options {}) -> Report fails InvalidCase {
  claim terminates
  claim never panics except [columns.run_out_of_codes]
  claim fails == not input.are_valid(cases, :regressions)
  claim if succeeds { rules.is_sound(result, cases, :regressions, options) }
  claim if succeeds {
    every spot in result.spots { spot.counts.failed > spot.counts.failed_before }
  }

  // The conditions are among those that the search proposes when the held-back cases don't exist.
  claim if succeeds {
    searched = cases.filter(case => not options.holds_back(case.id))
    rules.comes_from(result, search.propose(searched, :regressions, options))
  }

  found = find(cases, :regressions, options)
  prove every spot in found.spots { spot.counts.failed > spot.counts.failed_before } by {
    rule_lemmas.failures_rise_by_harm(cases.filter(case => spot.condition.matches(case)))
  }

  found
}

fn find(cases: [Case], goal: Goal, options: Options) -> Report fails InvalidCase {
  claim fails == not input.are_valid(cases, goal)
  claim if succeeds { rules.is_sound(result, cases, goal, options) }
  claim if succeeds {
    searched = cases.filter(case => not options.holds_back(case.id))
    rules.comes_from(result, search.propose(searched, goal, options))
  }

  input.validate(cases, goal)

  proposals = search.propose(cases.filter(case => not options.holds_back(case.id)), goal, options)
  trial = Trial.new(cases, proposals, goal, options)
  proof filter_all(cases, case => trial.everyone.condition.matches(case))
  Report {
    goal,
    counts: trial.everyone.counts,
    held_back: trial.everyone.held_back,
    proposal_count: proposals.size,
    spots: distinct.choose(cases, proposals, trial),
  }
}
