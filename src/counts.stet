// Counts cases by filtering them. Every count in a report comes from here, and none from the
// search's own tables.

must not panic

import ./cases { Case }
import ./conditions { Condition }
import ./options { Options }

pub data Counts {
  cases: Size = 0,
  failed: Size = 0,
  // The last three leave out any case that has no previous result.
  failed_before: Size = 0,
  // These passed before, and fail now.
  broke: Size = 0,
  // These failed before, and pass now.
  fixed: Size = 0,
}

// The cases that meet a condition. `counts` covers all of them, including those in `held_back`.
pub data Group { condition: Condition, counts: Counts, held_back: Counts }

pub fn Group.empty(condition: Condition) -> Group {
  Group { condition, counts: Counts {}, held_back: Counts {} }
}

pub fn Group.measure(cases: [Case], condition: Condition, options: Options) -> Group {
  claim identical(result.condition, condition) and result.is_exact(cases, options)

  var group = Group.empty(condition)
  for at, case in cases {
    // The counts are those of the cases so far.
    invariant group.is_exact(cases[..at], options)

    _ = group.offer(case, options, proof_only(cases[..at]))
  }

  group
}

// Counts the case if it meets the condition, and says whether it does. `seen` has the cases that
// were offered before.
pub fn Group.offer(edit self, case: Case, options: Options, seen: ProofOnly<List<Case>>) -> Bool {
  proved require seen.size < 1 << 48 and @is_exact(seen, options)

  claim identical(@condition, old @condition) and result == @condition.matches(case)
  claim @is_exact(seen + [case], options)

  if not @condition.matches(case) { return false }
  @counts.add(case)
  if options.holds_back(case.id) { @held_back.add(case) }
  true
}

pub fn Counts.add(edit self, case: Case) {
  proved require @cases < 1 << 48  // No list is longer.
  proved require @failed <= @cases
    and @failed_before <= @cases
    and @broke <= @cases
    and @fixed <= @cases

  @cases += 1
  if not case.passed { @failed += 1 }
  if case.passed_before == false { @failed_before += 1 }
  if case.is_broken() { @broke += 1 }
  if case.is_fixed() { @fixed += 1 }
}

// Returns the counts for what's left when some of these cases are taken away.
pub fn Counts.without(self, some_cases: Counts) -> Counts {
  proved require @includes(some_cases)

  Counts {
    cases: @cases - some_cases.cases,
    failed: @failed - some_cases.failed,
    failed_before: @failed_before - some_cases.failed_before,
    broke: @broke - some_cases.broke,
    fixed: @fixed - some_cases.fixed,
  }
}

// Whether `inner` could be the counts of some of these cases.
pub spec fn Counts.includes(self, inner: Counts) -> Bool {
  inner.failed <= @failed
    and inner.failed_before <= @failed_before
    and inner.broke <= @broke
    and inner.fixed <= @fixed
    and 0 <= inner.cases - inner.failed <= @cases - @failed
    and 0 <= inner.cases - inner.broke - inner.fixed <= @cases - @broke - @fixed
}

// Whether these are the counts of the cases in the list.
pub spec fn Counts.describe(self, cases: [Case]) -> Bool {
  @cases == cases.size
    and @failed == cases.count(case => not case.passed)
    and @failed_before == cases.count(case => case.passed_before == false)
    and @broke == cases.count(case => case.passed_before == true and not case.passed)
    and @fixed == cases.count(case => case.passed_before == false and case.passed)
}

pub spec fn Group.is_exact(self, cases: [Case], options: Options) -> Bool {
  @counts.describe(cases.filter(case => @condition.matches(case)))
    and @held_back.describe(
      cases.filter(case => @condition.matches(case) and options.holds_back(case.id))
    )
}
