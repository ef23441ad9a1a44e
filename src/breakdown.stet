// Counts a spot's cases by the categories of its sets. Nothing that judges a spot reads these.

must not panic

import ./cases { Case, Goal }
import ./conditions { Condition, Term }
import ./counts { Counts }
import ./marks
import ./rules
import ./tally { Tally }
import ./trial { Trial }

// The cases that meet a spot's whole condition and have this category, even if they're also in a
// spot above. `counts` covers all of them, including those in `held_back`.
pub data BreakdownEntry { attribute: Text, category: Text, counts: Counts, held_back: Counts }

// Returns each set's entries, worst first, in the order of the terms.
pub fn measure(
  cases: [Case],
  condition: Condition,
  is_inside: [Bool],
  trial: Trial,
) -> List<BreakdownEntry> {
  proved require trial.is_for(cases)
  proved require marks.agree(is_inside, cases, case => condition.matches(case))
  proved require rules.has_well_formed_sets(condition, trial.options)

  claim rules.is_breakdown_of(result, condition, cases, trial.goal, trial.options)
  claim every entry in result { entry.counts.cases >= trial.options.min_size }

  var breakdown = List<BreakdownEntry>()
  for at, term in condition.terms {
    spec done = condition.terms[..at]

    invariant every entry in breakdown {
      rules.is_exact_entry(entry, condition, cases, trial.options)
        and entry.counts.cases >= trial.options.min_size
    }

    invariant every entry in breakdown {
      any each in done { rules.names(each, entry) }
    }

    invariant every each in done {
      rules.is_broken_down(each, breakdown, condition, cases, trial.options)
    }

    invariant rules.are_in_order(breakdown, condition.terms, trial.goal)

    :one_of(categories) = term.test else continue
    var entries = count_each(cases, condition, is_inside, term.attribute, categories, trial)

    // The categories are in byte order, so their entries are too.
    prove every later in 0..entries.size {
      every earlier in 0..later { entries[earlier].category < entries[later].category }
    }

    // A set can name categories that are too small to be shown as groups of their own.
    entries.retain(entry => entry.counts.cases >= trial.options.min_size)
    breakdown.append(worst_first(entries, trial.goal))
  }

  breakdown
}

fn worst_first(entries: [BreakdownEntry], goal: Goal) -> List<BreakdownEntry> {
  proved require every entry in entries { entry.counts.cases > 0 }
  proved require every later in 0..entries.size {
    every earlier in 0..later { entries[earlier].category < entries[later].category }
  }

  claim is_permutation(result, entries)
  claim every later in 0..result.size {
    every earlier in 0..later { rules.goes_before(result[earlier], result[later], goal) }
  }

  // The sort is stable, so equal rates stay in the set's byte order.
  entries.sorted_by(entry => -Tally.of(entry.counts, goal).rate())
}

fn count_each(
  cases: [Case],
  condition: Condition,
  is_inside: [Bool],
  attribute: Text,
  categories: [Text],
  trial: Trial,
) -> List<BreakdownEntry> {
  proved require trial.is_for(cases)
  proved require marks.agree(is_inside, cases, case => condition.matches(case))

  claim result.size == categories.size and every at, entry in result {
    entry.attribute == attribute
      and entry.category == categories[at]
      and rules.is_exact_entry(entry, condition, cases, trial.options)
  }

  Trial { options, sheet, marker, .. } = trial
  var entries = List<BreakdownEntry>()
  for done, category in categories {
    invariant entries.size == done and every at, entry in entries {
      entry.attribute == attribute
        and entry.category == categories[at]
        and rules.is_exact_entry(entry, condition, cases, options)
    }

    has_it = marker.narrow(cases, is_inside, Term { attribute, test: :equals(category) })
    is_held_back = marks.both(has_it, sheet.is_held_back)
    proof marks.marked_is_filter(cases, has_it, case => {
      rules.is_in_entry(case, condition, attribute, category)
    })

    proof marks.marked_is_filter(cases, is_held_back, case => {
      rules.is_in_entry(case, condition, attribute, category) and options.holds_back(case.id)
    })

    entries.push(BreakdownEntry {
      attribute,
      category,
      counts: sheet.count(has_it, proof_only(cases)),
      held_back: sheet.count(is_held_back, proof_only(cases)),
    })
  }

  entries
}
