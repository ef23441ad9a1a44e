// Checks when several weak categories are named as one spot.
import random
import weakspots { Case, Goal, Options, Report, Term }
import /src/helpers { Block, block, blocks_of, cases_of, set_of }
import ./searching { conditions_in, search_blocks, share }

// Returns words such as "l00 l01 l02".
fn locales(from: Int, to: Int) -> Text {
  List.filled_by(to - from, at => "l{(from + at).zero_pad(2)}").join(" ")
}

fn seven_countries() -> List<Block> {
  blocks_of("country=", "JP KR CN", 100, 200) + blocks_of("country=", "US GB DE FR", 24, 800)
}

test "equally weak countries share a spot, whose set counts as one term" {
  report = search_blocks(seven_countries(), options: Options { max_terms: each(1, 3) })
  expect conditions_in(report) == [`country in ("CN", "JP", "KR")`]
  spot = report.spots[0]
  expect spot.condition == set_of("country", "CN JP KR") and spot.parts.is_empty()
  expect [spot.counts, spot.rest, spot.held_back].map(share) == ["300/600", "96/3200", "150/291"]
}

test "with max_categories 1, each country has its own spot" {
  expect conditions_in(search_blocks(seven_countries(), options: Options { max_categories: 1 }))
    == [`country = "JP"`, `country = "CN"`, `country = "KR"`]
}

test "categories below min_size make a spot together, without one that too few cases have" {
  report = search_blocks(
    blocks_of("locale=", locales(0, 6), 18, 24)
      + blocks_of("locale=", locales(6, 60), 0, 24)
      + blocks_of("locale=", "zz", 4, 4),
    each(Goal.all),
  )

  expect conditions_in(report) == [`locale in ("l00", "l01", "l02", "l03", "l04", "l05")`]
  expect [report.spots[0].counts, report.spots[0].rest].map(share) == ["108/144", "4/1300"]
}

test "a set is one term of a longer condition" {
  report = search_blocks(
    blocks_of("kind=flat country=", "JP KR CN", 23, 25)
      + blocks_of("kind=house country=", "JP KR CN", 4, 200)
      + blocks_of("kind=flat country=", "US GB DE FR", 3, 150)
      + blocks_of("kind=house country=", "US GB DE FR", 12, 600),
    each(Goal.all),
  )

  expect conditions_in(report) == [`country in ("CN", "JP", "KR") and kind = "flat"`]
  spot = report.spots[0]
  expect [spot.counts, spot.rest].map(share) == ["69/75", "72/3600"]
  expect spot.parts.map(part => "{part.condition}: {share(part.counts)}")
    == [`country in ("CN", "JP", "KR"): 81/675`, `kind = "flat": 81/675`]
}

test "a set leaves out a healthy source, and without that source the != stays" {
  blocks = blocks_of("source=", "ocr", 900, 1000)
    + blocks_of("source=", "api", 600, 1000)
    + blocks_of("source=", "web", 60, 3000)
  report = search_blocks(blocks + blocks_of("source=", "csv", 4, 200))
  expect conditions_in(report) == [`source in ("api", "ocr")`]
  expect [report.spots[0].counts, report.spots[0].rest].map(share) == ["1500/2000", "64/3200"]
  expect conditions_in(search_blocks(blocks)) == [`source != "web"`]
}

test "severe countries and mild ones get a set each" {
  report = search_blocks(
    blocks_of("country=", "JP KR", 270, 300)
      + blocks_of("country=", "DE FR", 180, 600)
      + blocks_of("country=", "US GB", 60, 3000)
  )

  expect conditions_in(report) == [`country in ("JP", "KR")`, `country in ("DE", "FR")`]
  expect [report.spots[1].new, report.spots[1].left].map(share) == ["360/1200", "120/6000"]
}

test "a country that was already weak stays out of a regression" {
  var cases = cases_of(seven_countries(), "c")
  for at, edit case in cases { case.passed_before = at < 400 or case.passed }
  report = weakspots.find_regressions(cases)
  expect conditions_in(report) == [`country in ("JP", "KR")`]
  expect report.spots[0].counts.broke == 200 and report.spots[0].counts.cases == 400
}

test "a != gives way however few cases its healthy category has" {
  report = search_blocks(
    blocks_of("source=", "ocr api", 700, 1000)
      + blocks_of("source=", "web", 60, 3000)
      + blocks_of("source=", "csv", 0, each(4, 12, 40)),
    each(Goal.all),
  )

  expect conditions_in(report) == [`source in ("api", "ocr")`]
}

test "a != stays if a set would only lose weak cases" {
  report = search_blocks(
    blocks_of("source=", "ocr api", 700, 1000)
      + blocks_of("source=", "web", 60, 3000)
      + blocks_of("source=", "fax", 4, 4)
  )

  expect conditions_in(report) == [`source != "web"`]
}

test "a != gives way to several sets, if it has a healthy category and they have room" {
  (csv_size, max_spots) = (each(0, 200), each(1, 2))
  report = search_blocks(
    blocks_of("source=", locales(0, 12), 100, 200)
      + blocks_of("source=", "web", 60, 3000)
      + blocks_of("source=", "csv", 0, csv_size),
    options: Options { max_spots },
  )

  if csv_size == 200 and max_spots == 2 {
    expect report.spots.map(spot => share(spot.counts)).sorted() == ["400/800", "800/1600"]
  } else {
    expect conditions_in(report) == [`source != "web"`]
  }
}

test "a != stays if its first set would barely stand out from its other weak categories" {
  report = search_blocks(
    blocks_of("source=", locales(0, 12), 68, 200)
      + blocks_of("source=", "web", 6, 210)
      + blocks_of("source=", "csv", 6, 150)
  )
  expect conditions_in(report) == [`source != "web"`]
}

test "a term that only kept a healthy category out of a != goes with it" {
  report = search_blocks(
    blocks_of("kind=flat source=", "ocr api", 700, 1000)
      + blocks_of("kind=house source=", "ocr api", 0, 60)
      + blocks_of("kind=flat source=", "web", 60, 3000)
      + blocks_of("kind=flat source=", "csv", 0, 40)
      + blocks_of("kind=house source=", "csv", 40, 2000)
  )

  expect conditions_in(report) == [`source in ("api", "ocr")`]
}

type Hundreds = Int where 2 <= it <= 20

test "severe categories stay apart from mild ones, whatever their sizes" (
  sizes: [Hundreds; 4],
  has_one_healthy: Bool,
  goal: Goal,
) {
  weak: List<Block> = [
    block("country=JP", 90 * sizes[0], 100 * sizes[0]),
    block("country=KR", 90 * sizes[1], 100 * sizes[1]),
    block("country=DE", 30 * sizes[2], 100 * sizes[2]),
    block("country=FR", 30 * sizes[3], 100 * sizes[3]),
  ]

  healthy = blocks_of("country=", if has_one_healthy { "US" } else { "US GB" }, 40, 2000)
  expect conditions_in(search_blocks(weak + healthy, goal))
    == [`country in ("JP", "KR")`, `country in ("DE", "FR")`]
}

test "a small category joins a large one that fails as often" {
  report = search_blocks(
    blocks_of("locale=", "ja", 1000, 2000)
      + blocks_of("locale=", "ko", 12, 24)
      + blocks_of("locale=", locales(0, 60), 1, 50)
  )

  expect conditions_in(report) == [`locale in ("ja", "ko")`]
}

test "a set doesn't take the place of one category that picks the same cases" {
  report = search_blocks(
    blocks_of("region=asia country=", "JP KR CN", 100, 200)
      + blocks_of("region=europe country=", "GB DE FR", 24, 800)
      + blocks_of("region=america country=", "US CA", 24, 800)
  )

  expect conditions_in(report) == [`region = "asia"`]
}

test "a set doesn't hide the different spots that make its categories weak" {
  report = search_blocks(
    blocks_of("country=JP kind=", "flat", 180, 200)
      + blocks_of("country=JP kind=", "house shop", 2, 100)
      + blocks_of("country=KR kind=", "house", 178, 200)
      + blocks_of("country=KR kind=", "flat shop", 2, 100)
      + blocks_of("country=CN kind=", "shop", 176, 200)
      + blocks_of("country=CN kind=", "flat house", 2, 100)
      + blocks_of("country=US kind=", "flat house shop", 40, 2000)
      + blocks_of("country=GB kind=", "flat house shop", 40, 2000)
  )

  expect conditions_in(report) == [
    `country = "JP" and kind = "flat"`,
    `country = "KR" and kind = "house"`,
    `country = "CN" and kind = "shop"`,
  ]
}

test "a country that's only weak through a spot above stays out, and the others are reported" {
  report = search_blocks(
    blocks_of("source=ocr country=", each("BR US", "BR"), 147, 150)
      + blocks_of("source=web country=", "JP KR CN", 200, 400)
      + blocks_of("source=web country=", "BR", 3, 150)
      + blocks_of("source=web country=", "US GB", 40, 2000),
    each(Goal.all),
    Options { max_terms: each(1, 3) },
  )

  expect conditions_in(report) == [`source = "ocr"`, `country in ("CN", "JP", "KR")`]
  expect [report.spots[1].new, report.spots[1].left].map(share) == ["600/1200", "83/4150"]
}

test "a != gives way if one of its categories is only weak through a spot above" {
  report = search_blocks(
    blocks_of("source=ocr country=", "BR US", 147, 150)
      + blocks_of("source=web country=", "JP KR CN", 200, 400)
      + blocks_of("source=web country=", "BR", 3, 150)
      + blocks_of("source=web country=", "US", 80, 4000)
  )

  expect conditions_in(report) == [`source = "ocr"`, `country in ("CN", "JP", "KR")`]
}

test "more weak categories than a set holds take no more places than they need" {
  blocks = blocks_of("kind=flat locale=", "l00", 200, 200)
    + blocks_of("kind=house locale=", "l00", 100, 200)
    + blocks_of("kind=flat locale=", locales(1, 20), 45, 100)
    + blocks_of("kind=house locale=", locales(1, 20), 45, 100)
    + blocks_of("kind=flat locale=", locales(20, 60), 4, 200)
    + blocks_of("kind=house locale=", locales(20, 60), 4, 200)
  spots = search_blocks(blocks, options: Options { seed: each(0, 1, 2) }).spots
  expect "{spots[0].condition}" == `kind = "flat" and locale = "l00"`
  expect spots.size == 4 and spots.sum(spot => spot.new.cases) == 4200
}

test "a set isn't broken up by an attribute that merely goes with its worst category" {
  report = search_blocks(
    blocks_of("source=ocr scanned=", "yes no", 450, 500)
      + blocks_of("scanned=no source=", "api", 600, 1000)
      + blocks_of("scanned=no source=", "web csv", 40, 2000)
  )

  expect conditions_in(report) == [`source in ("api", "ocr")`]
}

test "a category that a spot above takes in whole stays out, and the others are reported" {
  others = each("JP", "JP KR CN")
  report = search_blocks(
    blocks_of("source=ocr country=", "BR US", 80, 100)
      + blocks_of("source=web country=", others, 400, 800)
      + blocks_of("source=web country=", "US GB", 40, 2000),
    each(Goal.all),
  )

  second = if others == "JP" { `country = "JP"` } else { `country in ("CN", "JP", "KR")` }
  expect conditions_in(report) == [`source = "ocr"`, second]
}

test "a category that's only weak beside a spot below doesn't take the others down with it" {
  report = search_blocks(
    blocks_of("source=web country=", "JP KR", 168, 400)
      + blocks_of("source=web country=", "CN", 100, 400)
      + blocks_of("source=api country=", "US GB", 900, 3000)
      + blocks_of("source=web country=", "US GB", 40, 2000)
  )

  expect conditions_in(report) == [`country in ("JP", "KR")`, `source = "api"`, `country = "CN"`]
}

test "the same sets are tried, whether or not the held-back cases confirm the spot above" {
  cases = cases_of(
    blocks_of("source=ocr country=", "BR US", 80, 100)
      + blocks_of("source=web country=", "JP KR", 400, 800)
      + blocks_of("source=web country=", "US GB", 40, 2000)
  )

  var mended = copy cases
  for edit case in mended[..200] { case.passed = case.passed or Options {}.holds_back(case.id) }

  (with_ocr, without_ocr) = (weakspots.find_failures(cases), weakspots.find_failures(mended))
  expect conditions_in(with_ocr) == [`source = "ocr"`, `country in ("JP", "KR")`]
  expect conditions_in(without_ocr) == [`country in ("JP", "KR")`]
  expect with_ocr.proposal_count == 3 and without_ocr.proposal_count == 3
}

// Of 40 locales, the first `weak_count` fail 60% of the time, and the others 5%.
fn drawn_suite(weak_count: Int, edit rng: random.Rng) -> List<Case> {
  List.filled_by(4000, n => {
    locale = rng.below(40)
    noise = "x={rng.float()} a=a{rng.below(3)} b=b{rng.below(200)}"
    Case {
      id: "c{n}",
      attributes: helpers.attributes("locale=l{locale.zero_pad(2)} {noise}"),
      passed: not rng.chance(if locale < weak_count { 0.6 } else { 0.05 }),
    }
  })
}

test "seven weak locales of forty are usually named exactly" {
  set_time_limit(120s)
  var rng = random.new(1), exact = 0
  for _ in 0..100 {
    spots = weakspots.find_failures(drawn_suite(7, edit rng)).spots
    if spots.any(spot => spot.condition == set_of("locale", locales(0, 7))) { exact += 1 }
  }

  expect exact >= 90
}

test "noise among many categories is seldom reported" {
  set_time_limit(120s)
  var rng = random.new(2), alarms = 0
  for _ in 0..200 {
    if not weakspots.find_failures(drawn_suite(0, edit rng)).spots.is_empty() { alarms += 1 }
  }

  expect alarms <= 10
}

// Five cases for each pair of categories, of which four fail if both are among the first `weak`.
fn grid(side: Int, weak: Int) -> List<Block> {
  List.filled_by(side * side, n => {
    (a, b) = (n / side, n % side)
    Block { attributes: "a=a{a} b=b{b}", size: 5, failed: if max(a, b) < weak { 4 } else { 0 } }
  })
}

// Whether two spots are each one term on the same attribute, and would fit in one set.
fn has_needless_pieces(report: Report, max_categories: Int) -> Bool {
  var sizes = List<(Text, Int)>()
  for spot in report.spots {
    [Term { attribute, test }] = spot.condition.terms else continue
    size = if test is :one_of(categories) { categories.size } else { 1 }
    if sizes.any(other => other.0 == attribute and other.1 + size <= max_categories) { return true }
    sizes.push((attribute, size))
  }

  false
}

test "fifty equally weak categories aren't split into needless pieces" {
  set_time_limit(120s)
  report = search_blocks(grid(100, 50), each(Goal.all), Options { max_spots: 10 })
  expect report.spots.size == 10 and not has_needless_pieces(report, 8)
}

test "equally weak categories share their spots, whatever the sizes of the sets and the input" {
  set_time_limit(120s)
  var rng = random.new(each(0..8))
  (side, max_categories) = (40 + rng.below(20), 4 + rng.below(2))
  options = Options { max_spots: 8 + rng.below(5), max_categories, seed: u64(rng.below(20)) }
  report = search_blocks(grid(side, side / 2), Goal.all[rng.below(2)], options)
  expect not has_needless_pieces(report, max_categories)
  expect report.spots.size == options.max_spots or report.spots.last()?.left.failed == 0
}
