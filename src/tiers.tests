import random

// Each category's code is its position.
fn tiers_of(tallies: [Tally], goal: Goal = :failures, min_rows: Size = 10) -> List<List<Size>> {
  whole = Tally {
    cases: tallies.sum(tally => tally.cases),
    worse: tallies.sum(tally => tally.worse),
    better: tallies.sum(tally => tally.better),
  }

  categories = List.filled_by(tallies.size, code => Category { code, tally: tallies[code] })
  found = CategoryTallies { whole, categories }.tiers(Standard { goal, gap: 0.1, min_rows })
  found.map(codes => codes.sorted())
}

fn failing(worse: Size, cases: Size) -> Tally { Tally { cases, worse } }

expect tiers_of([]).is_empty()
expect tiers_of([failing(50, 100)]).is_empty()
expect tiers_of([failing(100, 100), failing(100, 100)]).is_empty()

test "categories only stay apart if some fail more than twice as often" {
  milder = each(449, 450, 900)
  found =
    tiers_of([failing(20, 1000), failing(milder, 1000), failing(900, 1000), failing(60, 3000)])
  expect "{found}" == if milder == 449 { "[[2], [1]]" } else { "[[1, 2]]" }
}

test "categories don't stay apart for a difference that may be luck" {
  expect tiers_of([failing(9, 12), failing(4, 12), failing(0, 1000)]) == [[0, 1]]
}

test "a category that's too small for a spot joins milder ones, but no healthy one" {
  min_rows = each(30, 31)
  found = tiers_of([failing(30, 30), failing(30, 100), failing(20, 1000)], min_rows: min_rows)
  expect "{found}" == if min_rows == 30 { "[[0], [1]]" } else { "[[0, 1]]" }
  expect tiers_of([failing(30, 30), failing(6, 20), failing(20, 1000)], min_rows: 31) == [[0, 1]]
  expect tiers_of([failing(30, 30), failing(1, 6), failing(20, 1000)], min_rows: 31).is_empty()
}

test "weak categories are found when they have most of the rows" {
  expect tiers_of([failing(190, 1000), failing(200, 1000), failing(210, 1000), failing(4, 200)])
    == [[0, 1, 2]]
}

test "a large category without the gap doesn't hide small ones that have it" {
  expect tiers_of([failing(800, 10_000), failing(0, 10_000), failing(8, 9), failing(8, 9)])
    == [[2, 3]]
}

test "a flaky category stays out of a regression" {
  flaky = Tally { cases: 100, worse: 37, better: 24 }
  expect tiers_of([failing(25, 100), flaky, failing(25, 100), failing(0, 1000)], :regressions)
    == [[0, 2]]
}

fn healthy_category(size: Size, edit rng: random.Rng) -> Tally {
  failing(List.filled_by(size, _ => Int(rng.chance(0.05))).sum(), size)
}

test "luck seldom makes a tier, however many categories there are" {
  (count, size) = each((10, 100), (200, 10), (1000, 5))
  var rng = random.new(1), alarms = 0
  for _ in 0..100 {
    tallies = List.filled_by(count, _ => healthy_category(size, edit rng))
    if not tiers_of(tallies).is_empty() { alarms += 1 }
  }

  expect alarms <= 5
}

test "a lone weak category is seldom joined by a lucky one" {
  var rng = random.new(1), joined = 0
  for _ in 0..100 {
    healthy = List.filled_by(30, _ => healthy_category(20, edit rng))
    if tiers_of([failing(60, 250)] + healthy) != [[0]] { joined += 1 }
  }

  expect joined <= 5
}
