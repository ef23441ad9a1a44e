// Checks that groups that are too small to report don't crowd out a weak spot.
import weakspots { Goal, Options }
import /src/helpers { Block, block, cases_of }
import ./searching { conditions_in, search, search_blocks }

test "groups that are too small to report don't crowd out a weak spot" {
  too_small = List.filled_by(20, n => block("kind=small{n}", 29, 29))
  cases = cases_of(
    too_small
      + [block("kind=weak", 45, 100), block("kind=fine", 80, 8000), block("kind=good", 80, 8000)]
  )

  expect conditions_in(search(cases, :failures, Options { max_categories: 1 })) == [`kind = "weak"`]
}

test "a cut-off is widened if the worst cases alone are too few to report" {
  cases =
    cases_of([block("length=3", 250, 250), block("length=2", 4, 200), block("length=1", 40, 2000)])

  expect conditions_in(search(cases, :failures, Options { min_size: each(300, 400) }))
    == ["length >= 2"]
}

test "groups with too few new cases don't crowd out a milder spot" {
  // Each batch is large, but all except 29 of its cases are in the severe spot.
  var blocks: List<Block> = [
    block("source=ocr batch=other", 1000, 1000),
    block("source=web batch=weak", 45, 100),
    block("source=web batch=fine", 80, 8000),
    block("source=web batch=good", 80, 8000),
  ]

  for n in 0..20 {
    blocks.push(block("source=ocr batch=b{n}", 100, 100))
    blocks.push(block("source=web batch=b{n}", 29, 29))
  }

  expect conditions_in(search_blocks(blocks, options: Options { max_categories: 1 }))
    == [`source = "ocr"`, `batch = "weak"`]
}

test "a cut-off is widened if it would add too few cases to the spots above" {
  report = search_blocks(
    [
      block("source=ocr length=1", 1000, 1000),
      block("source=ocr length=3", 1000, 1000),
      block("source=web length=3", 250, 250),
      block("source=web length=2", 4, 200),
      block("source=web length=1", 80, 4000),
    ],
    options: Options { min_size: 300 },
  )

  expect conditions_in(report) == [`source = "ocr"`, "length >= 2"]
}

type LargeMinSize = Int where 30 <= it <= 60
type Shortfall = Int where 1 <= it <= 12
type GroupCount = Int where 0 <= it <= 8

// The small groups always fail. They're either kinds of their own, or the top of the weak range.
// Each may also have many cases in a severe spot, so that just its new cases are too few.
test "a plain weak spot is found, whatever groups are just too small to report" (
  min_size: LargeMinSize,
  shortfall: Shortfall,
  small_kinds: GroupCount,
  has_small_top: Bool,
  has_severe_spot: Bool,
  goal: Goal,
) {
  var small = List.filled_by(small_kinds, n => "x=1 kind=small{n}")
  if has_small_top { small.push("x=3 kind=a") }
  size = min_size - shortfall
  var blocks = small.map(attributes => block(attributes, size, size))
  if has_severe_spot {
    for group in small + ["x=1 kind=a", "x=1 kind=b", "x=1 kind=c"] {
      blocks.push(block("{group} source=ocr", 100, 100))
    }
  }

  cases = cases_of(
    blocks + [
      block("x=2 kind=a", min_size + 20, 3 * min_size),
      block("x=1 kind=a", 0, 2000),
      block("x=1 kind=b", 0, 2000),
      block("x=1 kind=c", 0, 2000),
    ]
  )

  max_spots = 2 + Int(has_severe_spot)
  options = Options { min_size, max_spots, max_terms: 1, max_categories: each(1, 8) }
  spots = search(cases, goal, options).spots
  expect spots.any(spot => "{spot.condition}" == "x >= 2")
}
