// Counts a spot's cases by the categories of its sets. Nothing that judges a spot reads these.

must not panic

import ./cases { Case, Goal }
import ./conditions { Condition }
import ./counts { Counts }
import ./options { Options }
import ./tally { Tally }

// The cases that meet a spot's whole condition and have this category, even if they're also in a
// spot above. `counts` covers all of them, including those in `held_back`.
pub data BreakdownEntry { attribute: Text, category: Text, counts: Counts, held_back: Counts }

// Returns each set's entries, worst first, in the order of the terms.
pub fn measure(
  cases: [Case],
  condition: Condition,
  goal: Goal,
  options: Options,
) -> List<BreakdownEntry> {
  var breakdown = List<BreakdownEntry>()
  for term in condition.terms {
    :one_of(categories) = term.test else continue
    var entries = count_each(cases, condition, term.attribute, categories, options)

    // A set can name categories that are too small to be shown as groups of their own.
    entries.retain(entry => entry.counts.cases >= options.min_size)
    entries.sort_by(entry => (-Tally.of(entry.counts, goal).rate(), entry.category[..]))
    breakdown.append(entries)
  }

  breakdown
}

fn count_each(
  cases: [Case],
  condition: Condition,
  attribute: Str,
  categories: [Text],
  options: Options,
) -> List<BreakdownEntry> {
  var entries = categories.map(category => {
    BreakdownEntry { attribute, category, counts: Counts {}, held_back: Counts {} }
  })

  for case in cases {
    if not condition.matches(case) { continue }
    some(:category(category)) = case.attributes.get(attribute) else continue
    for edit entry in entries {
      if entry.category != category { continue }
      entry.counts.add(case)
      if options.holds_back(case.id) { entry.held_back.add(case) }
    }
  }

  entries
}
