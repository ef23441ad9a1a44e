// Counts a spot's cases by the categories of its sets. Nothing that judges a spot reads these.

must not panic

import ./cases { Case, Goal }
import ./conditions { Condition }
import ./counts { Counts }
import ./marks
import ./options { Options }
import ./rules
import ./tally { Tally }

// The cases that meet a spot's whole condition and have this category, even if they're also in a
// spot above. `counts` covers all of them, including those in `held_back`.
pub data BreakdownEntry { attribute: Text, category: Text, counts: Counts, held_back: Counts }

// Returns each set's entries, worst first, in the order of the terms.
pub fn measure(
  cases: [Case],
  condition: Condition,
  is_inside: [Bool],
  goal: Goal,
  options: Options,
) -> List<BreakdownEntry> {
  proved require marks.agree(is_inside, cases, case => condition.matches(case))
  proved require rules.has_well_formed_sets(condition, options)

  claim rules.is_breakdown_of(result, condition, cases, goal, options)
  claim every entry in result { entry.counts.cases >= options.min_size }

  var breakdown = List<BreakdownEntry>()
  for at, term in condition.terms {
    spec done = condition.terms[..at]

    invariant every entry in breakdown {
      rules.is_exact_entry(entry, condition, cases, options)
        and entry.counts.cases >= options.min_size
    }

    invariant every entry in breakdown {
      any each in done { rules.names(each, entry) }
    }

    invariant every each in done {
      rules.is_broken_down(each, breakdown, condition, cases, options)
    }

    invariant rules.are_in_order(breakdown, condition.terms, goal)

    :one_of(categories) = term.test else continue
    var entries = count_each(cases, condition, is_inside, term.attribute, categories, options)

    // A set can name categories that are too small to be shown as groups of their own.
    entries.retain(entry => entry.counts.cases >= options.min_size)
    breakdown.append(worst_first(entries, goal))
  }

  breakdown
}

fn worst_first(entries: [BreakdownEntry], goal: Goal) -> List<BreakdownEntry> {
  proved require every entry in entries { entry.counts.cases > 0 }
  proved require every later in 0..entries.size {
    every earlier in 0..later { entries[earlier].category < entries[later].category }
  }

  claim is_permutation(result, entries)
  claim every later in 0..result.size {
    every earlier in 0..later { rules.goes_before(result[earlier], result[later], goal) }
  }

  // The sort is stable, so equal rates stay in the set's byte order.
  entries.sorted_by(entry => -Tally.of(entry.counts, goal).rate())
}

fn count_each(
  cases: [Case],
  condition: Condition,
  is_inside: [Bool],
  attribute: Str,
  categories: [Text],
  options: Options,
) -> List<BreakdownEntry> {
  proved require marks.agree(is_inside, cases, case => condition.matches(case))

  claim result.size == categories.size and every at, entry in result {
    entry.attribute == attribute
      and entry.category == categories[at]
      and rules.is_exact_entry(entry, condition, cases, options)
  }

  var entries = categories.map(category => {
    BreakdownEntry { attribute, category, counts: Counts {}, held_back: Counts {} }
  })

  for row, case in cases {
    invariant entries.size == categories.size and every at, entry in entries {
      entry.attribute == attribute
        and entry.category == categories[at]
        and rules.is_exact_entry(entry, condition, cases[..row], options)
    }

    if not is_inside[row] { continue }
    some(:category(category)) = case.attributes.get(attribute) else continue
    for at in 0..entries.size {
      // The entries before this one have been offered the case.
      invariant entries.size == categories.size and every other, entry in entries {
        entry.attribute == attribute
          and entry.category == categories[other]
          and rules.is_exact_entry(entry, condition, cases[..row + Int(other < at)], options)
      }

      entries[at].offer(case, category, options, proof_only(condition), proof_only(cases[..row]))
    }
  }

  entries
}

// Counts one of the condition's cases if its category is this entry's. `seen` has the cases before
// it.
fn BreakdownEntry.offer(
  edit self,
  case: Case,
  category: Str,
  options: Options,
  condition: ProofOnly<Condition>,
  seen: ProofOnly<List<Case>>,
) {
  proved require seen.size < 1 << 48 and rules.is_exact_entry(self, condition, seen, options)
  proved require rules.is_in_entry(case, condition, @attribute, category)

  claim @attribute == old @attribute and @category == old @category
  claim rules.is_exact_entry(self, condition, seen + [case], options)

  if category != @category { return }
  @counts.add(case)
  if options.holds_back(case.id) { @held_back.add(case) }
}
