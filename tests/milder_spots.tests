// Checks what's reported below a severe weak spot.
import random
import weakspots { Case, Goal, Options }
import /src/helpers { Block, block, cases_of }
import ./searching { conditions_in, search_blocks, share }

fn four_sources(api_failed: Int) -> List<Block> {
  [
    block("source=ocr", 900, 1000),
    block("source=api", api_failed, 1000),
    block("source=web", 20, 1000),
    block("source=csv", 20, 1000),
  ]
}

test "a mild source is named beside a severe one" {
  report = search_blocks(four_sources(380))
  expect conditions_in(report) == [`source = "ocr"`, `source = "api"`]
  api = report.spots[1]
  expect [api.counts, api.rest, api.new, api.left].map(share)
    == ["380/1000", "940/3000", "380/1000", "40/2000"]
  expect [api.held_back_new, api.held_back_left].map(share) == ["177/478", "16/1034"]
}

test "only a spot below another prints its new cases and those left" {
  (first, second) = "{search_blocks(four_sources(380))}".cut_text("\n\n2. ")
  expect second == """
    source = "api"
       failing                 all cases         held back
       here             38.0% (380/1000)   37.0% (177/478)
       in the rest      31.3% (940/3000)  30.3% (463/1528)
       new here         38.0% (380/1000)   37.0% (177/478)
       left after this    2.0% (40/2000)    1.5% (16/1034)
       examples: c1000, c1001, c1002
    """

  alone = search_blocks(four_sources(380), options: Options { max_spots: 1 })
  expect conditions_in(alone) == [`source = "ocr"`]
  for text in [Text(first), "{alone}"] {
    expect not text.contains("new here") and not text.contains("left after this")
  }
}

test "a spot has to leave min_size cases" {
  web_size = each(29, 30)
  report = search_blocks([
    block("source=ocr", 900, 1000),
    block("source=api", 380, 1000),
    block("source=web", 0, web_size),
  ])

  expect conditions_in(report).join(", ")
    == if web_size == 29 { `source = "ocr"` } else { `source = "ocr", source = "api"` }
}

test "a mild regression is named, though its rest broke more often" {
  report = search_blocks(four_sources(250), :regressions)
  expect conditions_in(report) == [`source = "ocr"`, `source = "api"`]
  expect report.spots[1].rest.broke == 940 and report.spots[1].rest.cases == 3000
}

type Hundreds = Int where 3 <= it <= 12
type SeverePercent = Int where 70 <= it <= 100
type MildPercent = Int where 25 <= it <= 50
type SourceCount = Int where 1 <= it <= 3

// The first spot may take in both weak sources. If it doesn't, the mild one has to get its own.
test "a mild source is reported whatever severe one is above it, and no healthy one in its place" (
  severe_hundreds: Hundreds,
  severe_percent: SeverePercent,
  mild_hundreds: Hundreds,
  mild_percent: MildPercent,
  healthy: [Hundreds; 3],
  healthy_count: SourceCount,
  goal: Goal,
) {
  weak: List<Block> = [
    block("source=severe", severe_percent * severe_hundreds, 100 * severe_hundreds),
    block("source=mild", mild_percent * mild_hundreds, 100 * mild_hundreds),
  ]
  others = List.filled_by(
    healthy_count,
    at => block("source=healthy{at}", 2 * healthy[at], 100 * healthy[at]),
  )
  report = search_blocks(weak + others, goal)
  expect cases_of(weak).all(case => report.spots[0].condition.matches(case))
    or conditions_in(report) == [`source = "severe"`, `source = "mild"`]
}

test "rural houses are reported beside more rural flats, if they fail too" {
  houses_failed = each(250, 5)
  report = search_blocks([
    block("area=rural kind=flat", 588, 600),
    block("area=rural kind=house", houses_failed, 500),
    block("area=urban kind=flat", 10, 1000),
    block("area=urban kind=house", 10, 1000),
  ])

  if houses_failed == 5 {
    expect conditions_in(report) == [`area = "rural" and kind = "flat"`]
    return
  }

  expect conditions_in(report) == [`area = "rural" and kind = "flat"`, `area = "rural"`]
  rural = report.spots[1]
  expect [rural.counts, rural.new, rural.left].map(share) == ["838/1100", "250/500", "20/2000"]
  expect rural.examples.map(case => case.id) == ["c600", "c601", "c602"]
}

type ManyHundreds = Int where 3 <= it <= 30
type HighPercent = Int where 90 <= it <= 100

// The severe spot is either the flats among the rural cases, or all the flats.
test "a mild group's failures are explained, however much of its spot a severe one takes up" (
  flat_hundreds: ManyHundreds,
  flat_percent: HighPercent,
  house_hundreds: Hundreds,
  house_percent: MildPercent,
  are_urban_flats_weak: Bool,
  goal: Goal,
) {
  weak: List<Block> = [
    block("area=rural kind=flat", flat_percent * flat_hundreds, 100 * flat_hundreds),
    block("area=rural kind=house", house_percent * house_hundreds, 100 * house_hundreds),
  ]

  urban_percent = if are_urban_flats_weak { flat_percent } else { 1 }
  report = search_blocks(
    weak + [
      block("area=urban kind=flat", 10 * urban_percent, 1000),
      block("area=urban kind=house", 10, 1000),
    ],
    goal,
  )

  expect cases_of(weak).all(case => report.spots.any(spot => spot.condition.matches(case)))
}

test "a second name for nearly the same cases isn't reported" {
  found = conditions_in(search_blocks([
    block("source=ocr scanned=yes", 600, 600),
    block("source=web scanned=yes", 15, 29),
    block("source=web scanned=no", 30, 3000),
  ]))

  expect found == [`source = "ocr"`] or found == [`scanned = "yes"`]
}

test "one slope doesn't fill the report" {
  blocks = List.filled_by(100, length => {
    block("length={length}", if length < 60 { 1 } else if length < 70 { 30 } else { 90 }, 100)
  })

  expect conditions_in(search_blocks(blocks)) == ["length >= 70"]
}

test "noise beside a severe spot is seldom reported" {
  set_time_limit(120s)
  var rng = random.new(1), alarms = 0
  for _ in 0..200 {
    cases = List.filled_by(4000, n => {
      source = ["ocr", "api", "web", "csv"][rng.below(4)]
      noise =
        "a=a{rng.below(2)} b=b{rng.below(3)} c=c{rng.below(5)} x={rng.below(100)} y={rng.below(10)}"
      Case {
        id: "c{n}",
        attributes: helpers.attributes("source={source} {noise}"),
        passed: not rng.chance(if source == "ocr" { 0.9 } else { 0.1 }),
      }
    })

    found = conditions_in(weakspots.find_failures(cases))
    expect found.has(`source = "ocr"`)
    if found.size > 1 { alarms += 1 }
  }

  expect alarms <= 10
}

test "flats that are all rural are called rural" {
  report = search_blocks([
    block("area=rural kind=flat", 285, 300),
    block("area=rural kind=house", 6, 600),
    block("area=urban kind=flat", 20, 2000),
    block("area=urban kind=house", 9, 900),
    block("area=suburban kind=house", 1, 100),
  ])

  expect conditions_in(report) == [`area = "rural" and kind = "flat"`]
}

// Only the houses have a third area, and only the urban cases a third kind.
test "a spot in one category is named with =, whatever other categories it could rule out" (
  sizes: [Hundreds; 4],
  suburban_houses: Hundreds,
  urban_shops: Hundreds,
  has_shops: Bool,
  is_below_another: Bool,
  goal: Goal,
) {
  var blocks: List<Block> = [
    block("area=rural kind=flat", 80 * sizes[0], 100 * sizes[0]),
    block("area=rural kind=house", sizes[1], 100 * sizes[1]),
    block("area=urban kind=flat", sizes[2], 100 * sizes[2]),
    block("area=urban kind=house", sizes[3], 100 * sizes[3]),
    block("area=suburban kind=house", suburban_houses, 100 * suburban_houses),
  ]

  if has_shops {
    blocks.push(block("area=urban kind=shop", urban_shops, 100 * urban_shops))
  }

  if is_below_another { blocks.push(block("source=ocr", 2000, 2000)) }
  found = conditions_in(search_blocks(blocks, goal))
  expect found.size == 1 + Int(is_below_another)
  expect found.last() == `area = "rural" and kind = "flat"`
}

test "a spot still has to beat a simpler part that takes in a severe spot" {
  ocr_area = each("rural", "urban")
  report = search_blocks([
    block("source=ocr area={ocr_area} kind=house", 1000, 1000),
    block("source=web area=rural kind=flat", 90, 300),
    block("source=web area=rural kind=house", 25, 2500),
    block("source=web area=urban kind=flat", 25, 2500),
  ])

  expect conditions_in(report).join(", ")
    == if ocr_area == "rural" {
      `source = "ocr"`
    } else {
      `source = "ocr", area = "rural" and kind = "flat"`
    }
}
