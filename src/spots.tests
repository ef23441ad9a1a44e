import ./helpers { Block, cases_of, condition, on_one_side, spots_among }

// Only rural flats are bad.
fn addresses() -> List<Case> {
  cases_of([
    Block { attributes: "area=rural kind=flat", size: 40, failed: 38 },
    Block { attributes: "area=rural kind=house", size: 200, failed: 4 },
    Block { attributes: "area=urban kind=flat", size: 200, failed: 4 },
  ])
}

fn is_confirmed(
  cases: [Case],
  description: Str,
  goal: Goal = :failures,
  options: Options = Options {},
) -> Bool {
  not spots_among(cases, [condition(description)], goal, options).is_empty()
}

test "a spot comes with its counts, its examples and what it was compared with" {
  cases = addresses()
  proposals = [condition("area=urban"), condition("area=rural kind=flat")]
  [spot] = spots_among(cases, proposals) else panic("there's one spot")
  expect spot.counts == Counts { cases: 40, failed: 38, broke: 38 }
  expect spot.rest == Counts { cases: 400, failed: 8, broke: 8 }
  expect spot.held_back.cases == cases[..40].count(case => Options {}.holds_back(case.id))
  expect spot.parts.map(part => "{part.condition}: {part.counts.failed}")
    == [`area = "rural": 42`, `kind = "flat": 42`]
  expect spot.examples.map(case => case.id) == ["0", "1", "2"]
}

test "the examples stop at the limit, or when the spot has no more failures" {
  limit = each(0, 1, 38, 39)
  options = Options { max_examples: limit }
  spots = spots_among(addresses(), [condition("area=rural kind=flat")], :failures, options)
  expect spots[0].examples == addresses()[..min(limit, 38)]
}

test "a case that failed before is no example of a regression" {
  var cases = addresses()
  cases[0].passed_before = false
  spots = spots_among(cases, [condition("area=rural kind=flat")], :regressions)
  expect spots[0].examples.map(case => case.id) == ["1", "2", "3"]
}

test "a group of the minimum size is confirmed, and a smaller one isn't" {
  expect is_confirmed(addresses(), "area=rural kind=flat", options: Options { min_size: 40 })
  expect not is_confirmed(addresses(), "area=rural kind=flat", options: Options { min_size: 41 })
}

test "a group isn't compared with a rest that's below the minimum size" {
  rest_size = each(29, 30)
  cases = cases_of([
    Block { attributes: "area=rural", size: 200, failed: 190 },
    Block { attributes: "area=urban", size: rest_size, failed: 0 },
  ])

  expect is_confirmed(cases, "area=rural") == (rest_size == 30)
}

test "a term that adds little isn't confirmed, however sure the difference is" {
  cases = cases_of([
    Block { attributes: "area=rural kind=flat", size: 600, failed: 600 },
    Block { attributes: "area=rural kind=house", size: 600, failed: 510 },
    Block { attributes: "area=urban kind=flat", size: 600, failed: 0 },
  ])

  expect is_confirmed(cases, "area=rural") and not is_confirmed(cases, "area=rural kind=flat")
}

test "a term that may be luck isn't confirmed, however large the difference is" {
  cases = cases_of([
    Block { attributes: "area=rural kind=flat", size: 6, failed: 6 },
    Block { attributes: "area=rural kind=house", size: 100, failed: 70 },
    Block { attributes: "area=urban kind=flat", size: 300, failed: 0 },
  ])

  expect not is_confirmed(cases, "area=rural kind=flat", options: Options { min_size: 1 })
}

test "failures among just the searched cases confirm nothing" {
  cases =
    addresses().map(case => Case { ..case, passed: case.passed or Options {}.holds_back(case.id) })
  expect not is_confirmed(cases, "area=rural kind=flat")
}

test "more proposals call for stronger evidence" {
  cases = cases_of([
    Block { attributes: "area=rural", size: 60, failed: 20 },
    Block { attributes: "area=urban", size: 200, failed: 20 },
  ])

  proposals = [condition("area=rural")] + List.filled_by(500, i => condition("area=other{i}"))
  expect is_confirmed(cases, "area=rural")
  expect spots_among(cases, proposals).is_empty()
}

test "the p-value is the weakest held-back comparison's, times the number of proposals" {
  held_back = on_one_side(true, [
    Block { attributes: "area=rural kind=flat", size: 8, failed: 8 },
    Block { attributes: "area=rural kind=house", size: 8, failed: 0 },
    Block { attributes: "area=urban kind=flat", size: 4, failed: 0 },
  ])

  searched = on_one_side(false, [
    Block { attributes: "area=rural kind=flat", size: 40, failed: each(20, 40) },
    Block { attributes: "area=rural kind=house", size: 40, failed: 0 },
    Block { attributes: "area=urban kind=flat", size: 40, failed: 0 },
  ])

  // There are 495 ways to pick 8 of the 12 flats. As a regression, they outpace the flats by 5/3,
  // with a variance of 8/9.
  goal = each(Goal.all)
  weakest = if goal == :failures { 1.0 / 495.0 } else { F64(1.25).erfc() / 2.0 }
  proposals = [condition("area=rural kind=flat")] + List.filled(each(0, 2), condition("area=urban"))
  options = Options { significance: 0.2 }
  [spot] =
    spots_among(held_back + searched, proposals, goal, options) else panic("there's one spot")
  expect spot.p_value.is_near(weakest * F64(proposals.size), 1e-12)
}

test "a later spot's p-value compares its new held-back cases with those left" {
  held_back = on_one_side(true, [
    Block { attributes: "source=ocr", size: 40, failed: 40 },
    Block { attributes: "source=api", size: 8, failed: 4 },
    Block { attributes: "source=web", size: 32, failed: 0 },
  ])

  searched = on_one_side(false, [
    Block { attributes: "source=api", size: 30, failed: 15 },
    Block { attributes: "source=web", size: 30, failed: 0 },
  ])

  // Of the 91,390 ways to place 4 failures among the 40 cases that aren't ocr, 70 are all in api.
  proposals = [condition("source=api"), condition("source=ocr")]
  spots = spots_among(held_back + searched, proposals)
  expect spots[1].p_value.is_near(2.0 * 70.0 / 91_390.0, 1e-12)
}

test "a later spot needs the gap on the held-back cases and on all of them" {
  (held_back_failed, searched_failed) = each((30, 30), (29, 60), (30, 29))
  blocks = [
    Block { attributes: "source=ocr", size: 50, failed: 50 },
    Block { attributes: "source=web", size: 100, failed: 0 },
  ]

  cases = on_one_side(
    true,
    blocks + [Block { attributes: "source=api", size: 300, failed: held_back_failed }],
  )
    + on_one_side(
      false,
      blocks + [Block { attributes: "source=api", size: 300, failed: searched_failed }],
    )
  spots = spots_among(cases, [condition("source=ocr"), condition("source=api")])
  expect spots.size == if min(held_back_failed, searched_failed) == 30 { 2 } else { 1 }
}

test "a group that passes on the held-back cases isn't confirmed if it may be luck on all of them" {
  held_back = on_one_side(true, [
    Block { attributes: "area=rural", size: 15, failed: 6 },
    Block { attributes: "area=urban", size: 15, failed: 0 },
  ])

  urban_failed = each(0, 3)
  searched = on_one_side(false, [
    Block { attributes: "area=rural", size: 15, failed: 0 },
    Block { attributes: "area=urban", size: 15, failed: urban_failed },
  ])

  expect is_confirmed(held_back + searched, "area=rural") == (urban_failed == 0)
}

test "a later regression has to have lost ground, and so do its new cases" {
  // The rural flats are in both groups, and the cases that are left improved.
  (flats_broke, houses_failed) = each((true, 60), (true, 0), (false, 60))
  cases = cases_of([
    Block { attributes: "area=urban kind=flat", size: 600, failed: 600 },
    Block {
      attributes: "area=rural kind=flat",
      size: 100,
      failed: if flats_broke { 100 } else { 0 },
      fixed: if flats_broke { 0 } else { 100 },
    },
    Block { attributes: "area=rural kind=house", size: 200, failed: houses_failed },
    Block { attributes: "area=urban kind=house", size: 600, failed: 0, fixed: 300 },
  ])

  spots = spots_among(cases, [condition("kind=flat"), condition("area=rural")], :regressions)
  expect spots.size == if flats_broke and houses_failed == 60 { 2 } else { 1 }
}

test "only a group that lost ground has regressed" {
  cases = cases_of([
    Block { attributes: "kind=broken", size: 200, failed: 80, fixed: 5 },
    Block { attributes: "kind=flaky", size: 200, failed: 80, fixed: 80 },
    Block { attributes: "kind=unchanged", size: 200, failed: 0 },
    Block { attributes: "kind=improved", size: 600, failed: 0, fixed: 400 },
  ])

  kind = each("broken", "flaky", "unchanged", "improved")
  expect is_confirmed(cases, "kind={kind}", :regressions) == (kind == "broken")
}

test "a flaky group isn't blamed for a decline that every group shares" {
  // A fifth of the stable cases broke. Flaky ones that lost as much would break three times in
  // five, and luck takes that to 21 in 30 about one time in six.
  blocks = [
    Block { attributes: "suite=flaky", size: 30, failed: 21, fixed: 9 },
    Block { attributes: "suite=stable", size: 400, failed: 80 },
  ]

  cases = on_one_side(true, blocks) + on_one_side(false, blocks)
  expect not is_confirmed(cases, "suite=flaky", :regressions)
}
