// Searches labeled test results for short combinations of attributes under which a function does
// much worse, or got worse than its previous version.

pub module

import ./src/cases as input
import ./src/conditions
import ./src/counts
import ./src/distinct
import ./src/options as settings
import ./src/report
import ./src/search
import ./src/spots

pub type Percent = settings.Percent

pub type Probability = settings.Probability

pub type TermCount = settings.TermCount

pub type Gap = settings.Gap

pub type Positive = settings.Positive

pub type Case = input.Case
pub type Value = input.Value
pub type InvalidCase = input.InvalidCase
pub type Goal = input.Goal
pub type Options = settings.Options
pub type Condition = conditions.Condition
pub type Term = conditions.Term
pub type Test = conditions.Test
pub type Counts = counts.Counts
pub type Group = counts.Group
pub type Spot = spots.Spot
pub type Report = report.Report

// Finds groups of cases that fail much more often than the rest.
pub fn find_failures(cases: [Case], options: Options = Options {}) -> Report fails InvalidCase {
  find(cases, :failures, options)
}

// Finds groups of cases whose failure rate has risen, and by much more than that of the rest. Every
// case needs its `passed_before`.
pub fn find_regressions(cases: [Case], options: Options = Options {}) -> Report fails InvalidCase {
  find(cases, :regressions, options)
}

fn find(cases: [Case], goal: Goal, options: Options) -> Report fails InvalidCase {
  input.validate(cases, goal)

  proposals = search.propose(cases.filter(case => not options.holds_back(case.id)), goal, options)
  confirmed = spots.confirm(cases, proposals, goal, options)
  everyone = Group.measure(cases, Condition { terms: [] }, options)
  Report {
    goal,
    counts: everyone.counts,
    held_back: everyone.held_back,
    proposal_count: proposals.size,
    spots: distinct.choose(cases, confirmed, goal, options).map(at => confirmed[at]),
  }
}
