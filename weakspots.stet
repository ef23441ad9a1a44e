// Searches labeled test results for short combinations of attributes under which a function does
// much worse, or got worse than its previous version.

pub module

import ./src/cases as input
import ./src/conditions

pub type Goal = input.Goal

pub type Case = input.Case
pub type Value = input.Value
pub type InvalidCase = input.InvalidCase
pub type Condition = conditions.Condition
pub type Term = conditions.Term
pub type Test = conditions.Test
