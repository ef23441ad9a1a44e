// Counts cases by filtering them. Every count in a report comes from here, and none from the
// search's own tables.

must not panic

import ./cases { Case }
import ./conditions { Condition }
import ./marks
import ./options { Options }
import ./rules
import ./spots { Spot }

pub data Counts {
  cases: Size = 0,
  failed: Size = 0,
  // The last three leave out any case that has no previous result.
  failed_before: Size = 0,
  // These passed before, and fail now.
  broke: Size = 0,
  // These failed before, and pass now.
  fixed: Size = 0,
}

// The cases that meet a condition. `counts` covers all of them, including those in `held_back`.
pub data Group { condition: Condition, counts: Counts, held_back: Counts }

// Marks for all that counting needs to know of the cases. They're far quicker to read than the
// cases.
pub data Sheet {
  is_held_back: List<Bool>,
  has_failed: List<Bool>,
  had_failed: List<Bool>,
  had_passed: List<Bool>,
}

pub spec fn Sheet.has_results_of(self, cases: [Case]) -> Bool {
  marks.agree(@has_failed, cases, case => not case.passed)
    and marks.agree(@had_failed, cases, case => case.passed_before == false)
    and marks.agree(@had_passed, cases, case => case.passed_before == true)
}

pub spec fn Sheet.is_for(self, cases: [Case], options: Options) -> Bool {
  @has_results_of(cases) and marks.agree(@is_held_back, cases, case => options.holds_back(case.id))
}

pub fn Sheet.new(cases: [Case], options: Options) -> Sheet {
  claim result.is_for(cases, options)

  Sheet {
    is_held_back: cases.map(case => options.holds_back(case.id)),
    has_failed: cases.map(case => not case.passed),
    had_failed: cases.map(case => case.passed_before == false),
    had_passed: cases.map(case => case.passed_before == true),
  }
}

pub fn Sheet.group(
  self,
  cases: [Case],
  condition: Condition,
  is_inside: [Bool],
  options: Options,
) -> Group {
  proved require marks.agree(is_inside, cases, case => condition.matches(case))
  proved require @is_for(cases, options)

  claim identical(result.condition, condition) and result.is_exact(cases, options)

  spec no_spots = List<Spot>()
  proof filter_all(cases, case => not rules.is_in_any(case, no_spots))
  @group_below(cases, condition, is_inside, proof_only(options), proof_only(no_spots))
}

// Counts the cases that meet the condition and are in no spot above, which are the marked ones.
pub fn Sheet.group_below(
  self,
  cases: [Case],
  condition: Condition,
  is_new: [Bool],
  options: ProofOnly<Options>,
  above: ProofOnly<List<Spot>>,
) -> Group {
  proved require @is_for(cases, options)
  proved require marks.agree(is_new, cases, case => {
    condition.matches(case) and not rules.is_in_any(case, above)
  })

  claim identical(result.condition, condition)
  claim result.is_exact(cases.filter(case => not rules.is_in_any(case, above)), options)

  is_both = marks.both(is_new, @is_held_back)
  proof marks.marked_is_two_filters(
    cases,
    is_new,
    case => not rules.is_in_any(case, above),
    case => condition.matches(case),
  )
  proof marks.marked_is_two_filters(
    cases,
    is_both,
    case => not rules.is_in_any(case, above),
    case => condition.matches(case) and options.holds_back(case.id),
  )
  Group {
    condition,
    counts: @count(is_new, proof_only(cases)),
    held_back: @count(is_both, proof_only(cases)),
  }
}

pub fn Sheet.count(self, is_counted: [Bool], cases: ProofOnly<List<Case>>) -> Counts {
  proved require @has_results_of(cases) and is_counted.size == cases.size

  claim result.describe(marks.marked(cases, is_counted))

  var counts = Counts {}
  for row, is_in in is_counted {
    // The counts are those of the cases so far.
    invariant counts.cases <= row and counts.describe(marks.marked(cases[..row], is_counted))

    counts.cases += Int(is_in)
    counts.failed += Int(is_in & @has_failed[row])
    counts.failed_before += Int(is_in & @had_failed[row])
    counts.broke += Int(is_in & @had_passed[row] & @has_failed[row])
    counts.fixed += Int(is_in & @had_failed[row] & (not @has_failed[row]))
  }

  counts
}

// Returns the counts for what's left when some of these cases are taken away.
pub fn Counts.without(self, some_cases: Counts) -> Counts {
  proved require @includes(some_cases)

  Counts {
    cases: @cases - some_cases.cases,
    failed: @failed - some_cases.failed,
    failed_before: @failed_before - some_cases.failed_before,
    broke: @broke - some_cases.broke,
    fixed: @fixed - some_cases.fixed,
  }
}

// Whether `inner` could be the counts of some of these cases.
pub spec fn Counts.includes(self, inner: Counts) -> Bool {
  inner.failed <= @failed
    and inner.failed_before <= @failed_before
    and inner.broke <= @broke
    and inner.fixed <= @fixed
    and 0 <= inner.cases - inner.failed <= @cases - @failed
    and 0 <= inner.cases - inner.broke - inner.fixed <= @cases - @broke - @fixed
}

// Whether these are the counts of the cases in the list.
pub spec fn Counts.describe(self, cases: [Case]) -> Bool {
  @cases == cases.size
    and @failed == cases.count(case => not case.passed)
    and @failed_before == cases.count(case => case.passed_before == false)
    and @broke == cases.count(case => case.passed_before == true and not case.passed)
    and @fixed == cases.count(case => case.passed_before == false and case.passed)
}

pub spec fn Group.is_exact(self, cases: [Case], options: Options) -> Bool {
  @counts.describe(cases.filter(case => @condition.matches(case)))
    and @held_back.describe(
      cases.filter(case => @condition.matches(case) and options.holds_back(case.id))
    )
}
