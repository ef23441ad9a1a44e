import ./helpers { Block, cases_of, condition, on_one_side, set_of, spots_among }

// The held-back cases always bear out the set of JP and KR, so the searched ones in KR decide.
fn is_confirmed(korea: Block, rest: Block, goal: Goal) -> Bool {
  japan = Block { attributes: "country=JP", size: 100, failed: 90 }
  cases = on_one_side(false, [japan, korea, rest])
    + on_one_side(true, [japan, Block { ..japan, attributes: "country=KR" }, rest])
  not spots_among(cases, [set_of("country", "JP KR")], goal).is_empty()
}

test "a category needs five searched cases" {
  size = each(0, 4, 5)
  korea = Block { attributes: "country=KR", size, failed: size }
  rest = Block { attributes: "country=US", size: 200, failed: 10 }
  expect is_confirmed(korea, rest, each(Goal.all)) == (size == 5)
}

test "a category's searched cases have to be worse by min_gap than those left" {
  failed = each(14, 15)
  korea = Block { attributes: "country=KR", size: 100, failed }
  rest = Block { attributes: "country=US", size: 200, failed: 10 }
  expect is_confirmed(korea, rest, each(Goal.all)) == (failed == 15)
}

test "a category in a regression has to have got worse by min_gap" {
  fixed = each(20, 21)
  korea = Block { attributes: "country=KR", size: 100, failed: 30, fixed }
  rest = Block { attributes: "country=US", size: 200, failed: 0, fixed: 100 }
  expect is_confirmed(korea, rest, :regressions) == (fixed == 20)
}

test "the held-back cases don't judge a category by itself" {
  others = [
    Block { attributes: "country=JP", size: 100, failed: 90 },
    Block { attributes: "country=US", size: 200, failed: 10 },
  ]

  cases = on_one_side(false, others + [Block { attributes: "country=KR", size: 50, failed: 45 }])
    + on_one_side(true, others + [Block { attributes: "country=KR", size: each(0, 50), failed: 0 }])
  set = set_of("country", "JP KR")
  expect spots_among(cases, [set]).map(spot => spot.condition) == [set]
}

test "a category is judged against just the spots that are shown above" {
  cases = cases_of([
    Block { attributes: "source=ocr country=BR", size: 100, failed: 100 },
    Block { attributes: "source=web country=BR", size: each(0, 100), failed: 0 },
    Block { attributes: "source=web country=JP", size: 200, failed: 100 },
    Block { attributes: "source=web country=US", size: 1000, failed: 10 },
  ])

  (set, ocr) = (set_of("country", "BR JP"), condition("source=ocr"))
  min_size = each(100, 101)
  expect spots_among(cases, [set, ocr], :failures, Options { min_size }).map(spot => spot.condition)
    == [if min_size == 100 { ocr } else { set }]
}

test "a set has from two to max_categories categories in order, and its attribute to itself" {
  options = Options { max_categories: 3 }
  expect are_well_formed(set_of("country", "JP KR"), options)
  expect are_well_formed(set_of("country", "CN JP KR"), options)
  expect not are_well_formed(
    each(
      set_of("country", "JP"),
      set_of("country", "JP JP"),
      set_of("country", "KR JP"),
      set_of("country", "BR CN JP KR"),
      Condition { terms: set_of("country", "JP KR").terms + condition("country=JP").terms },
    ),
    options,
  )
}
