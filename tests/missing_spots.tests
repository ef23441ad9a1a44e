// Checks that plain weak spots are shown, whatever is around them.
import weakspots { Goal, Options }
import /src/helpers { Block, block, cases_of }
import ./searching { Seed, conditions_in, search_blocks, share }

fn japan_beside_ocr(failed: Int) -> List<Block> {
  [
    block("source=ocr country=US", 2400, 8000),
    block("source=web country=JP", failed, 1000),
    block("source=web country=US", 10, 1000),
  ]
}

test "a spot that can't come first is shown below a milder one" {
  failed = each(290, 301, 310)
  report =
    search_blocks(japan_beside_ocr(failed), each(Goal.all), Options { seed: u64(each(0..20)) })
  expect conditions_in(report) == [`source = "ocr"`, `country = "JP"`]
  expect [report.spots[1].new, report.spots[1].left].map(share) == ["{failed}/1000", "10/1000"]
}

test "the worse spot comes first if it can" {
  report = search_blocks(japan_beside_ocr(450), each(Goal.all), Options { seed: u64(each(0..20)) })
  expect conditions_in(report) == [`country = "JP"`, `source = "ocr"`]
  expect [report.spots[1].new, report.spots[1].left].map(share) == ["2400/8000", "10/1000"]
}

type WeakPercent = Int where 25 <= it <= 100

// The large spot stands out whatever the other two do.
test "beside a large spot, weak groups are shown however often they fail" (
  japan: WeakPercent,
  flats: WeakPercent,
  goal: Goal,
  seed: Seed,
) {
  blocks = [
    block("source=ocr country=US kind=house", 4000, 8000),
    block("source=web country=JP kind=house", 2 * japan, 200),
    block("source=web country=US kind=flat", 2 * flats, 200),
    block("source=web country=US kind=house", 12, 1200),
  ]

  expect conditions_in(search_blocks(blocks, goal, Options { seed: u64(seed) })).sorted()
    == [`country = "JP"`, `kind = "flat"`, `source = "ocr"`]
}

// 100 cases for each length below `count`, of which `failed` gives the number that fail.
fn lengths(count: Size, failed: fn(Int) -> Int) -> List<Block> {
  List.filled_by(count, length => block("length={length}", failed(length), 100))
}

test "one length that always fails is found without its neighbors" {
  blocks = lengths(200, length => if length == 100 { 100 } else { 10 })
  report = search_blocks(blocks, each(Goal.all), Options { seed: u64(each(0..20)) })
  expect conditions_in(report) == ["length >= 100 and length < 101"]
  expect [report.spots[0].counts, report.spots[0].rest].map(share) == ["100/100", "1990/19900"]
}

type LengthCount = Int where 20 <= it <= 600
type Width = Int where 1 <= it <= 4
type Percent = Int where 0 <= it <= 100
type UsualPercent = Int where 0 <= it <= 20

// With more than 257 lengths, not all of them are cut-offs.
test "a narrow range that always fails is named exactly, wherever it lies" (
  count: LengthCount,
  width: Width,
  position: Percent,
  usual: UsualPercent,
  goal: Goal,
  seed: Seed,
) {
  from = 1 + (count - width - 2) * position / 100
  blocks = lengths(count, length => if from <= length < from + width { 100 } else { usual })
  expect conditions_in(search_blocks(blocks, goal, Options { seed: u64(seed) }))
    == ["length >= {from} and length < {from + width}"]
}

test "a narrow range is found if it only fails for one small kind" {
  bad = each(3, 20, 36)
  blocks = List.filled_by(40, length => length).flat_map(length => [
    block("kind=flat length={length}", if length == bad { 50 } else { 5 }, 50),
    block("kind=house length={length}", if length == bad { 5 } else { 50 }, 500),
  ])

  expect conditions_in(search_blocks(blocks, each(Goal.all)))
    == ["kind = \"flat\" and length >= {bad} and length < {bad + 1}"]
}

test "a city that always fails is shown above its milder country" {
  blocks = [
    block("country=JP city=Kyoto", 200, 200),
    block("country=JP city=Tokyo", 600, 2000),
    block("country=JP city=Osaka", 600, 2000),
    block("country=US city=Boston", 40, 2000),
    block("country=US city=Denver", 40, 2000),
  ]

  report = search_blocks(blocks, each(Goal.all), Options { seed: u64(each(0..20)) })
  expect conditions_in(report) == [`city = "Kyoto"`, `country = "JP"`]
  expect [report.spots[0].counts, report.spots[1].new, report.spots[1].left].map(share)
    == ["200/200", "1200/4000", "80/4000"]
}

test "the top of a range is shown above the rest of it" {
  blocks = lengths(100, length => if length < 50 { 2 } else if length < 98 { 30 } else { 100 })
  report = search_blocks(blocks, each(Goal.all), Options { seed: u64(each(0..20)) })
  expect conditions_in(report) == ["length >= 98", "length >= 50"]
  expect [
    report.spots[0].counts,
    report.spots[1].counts,
    report.spots[1].new,
    report.spots[1].left,
  ].map(share) == ["200/200", "1640/5000", "1440/4800", "100/5000"]
}

// The ways to name a mild spot, and a severe group inside it.
type Around = country | countries | flats_in_country | long | middling
type Inside = city | flag | length | shops_by_ocr

type MildPercent = Int where 28 <= it <= 40
type Length = Int where 10 <= it < 20

fn is_around(around: Around, country: Int, kind: Int, length: Int) -> Bool {
  match around {
    :country => country == 0
    :countries => country < 2
    :flats_in_country => country == 0 and kind == 0
    :long => length >= 10
    :middling => 10 <= length < 20
  }
}

test "a severe group inside any spot is shown, and then what's around it" (
  around: Around,
  inside: Inside,
  mild: MildPercent,
  worst_length: Length,
  goal: Goal,
  seed: Seed,
) {
  var blocks = List<Block>()
  for n in 0..240 {
    (country, kind, length) = (n % 4, n / 4 % 2, n / 8)
    failed = if is_around(around, country, kind, length) { mild / 4 } else { 0 }
    common = "country=c{country} city=c{country} kind=k{kind} length={2 * length}"
    blocks.push(block("{common} shop=yes source=web", failed, 25))
    blocks.push(block("{common} shop=no source=ocr", failed, 25))
  }

  // The last value that an attribute is given is the one that counts.
  difference = match inside {
    :city => "city=Kyoto"
    :flag => "flag=yes"
    :length => "length={2 * worst_length + 1}"
    :shops_by_ocr => "source=ocr"
  }

  for length in 10..20 {
    blocks.push(
      block(
        "country=c0 city=c0 kind=k0 length={2 * length} shop=yes source=web {difference}",
        10,
        10,
      )
    )
  }

  report = search_blocks(blocks, goal, Options { seed: u64(seed) })
  expect report.spots.size == 2
    and share(report.spots[0].counts) == "100/100"
    and report.spots[1].left.failed == 0
}

test "a city that fails less than twice as often stays in its country's spot" {
  blocks = [
    block("country=JP city=Kyoto", 100, 200),
    block("country=JP city=Tokyo", 1200, 4000),
    block("country=US city=Boston", 80, 4000),
  ]

  report = search_blocks(blocks, each(Goal.all), Options { seed: u64(each(0..5)) })
  expect report.spots.map(spot => share(spot.counts)) == ["1300/4200"]
}

test "a city is only a regression of its own if its rise is the steep one" {
  was_failing = each(0, 140)
  var cases = cases_of([
    block("country=JP city=Kyoto", 200, 200),
    block("country=JP city=Tokyo", 1200, 4000),
    block("country=US city=Boston", 80, 4000),
  ])

  for edit case in cases[..was_failing] { case.passed_before = false }
  expect weakspots.find_regressions(cases).spots.size == if was_failing == 0 { 2 } else { 1 }
}

test "a mild end of the numbers isn't taken for a slice of a severe range's part" {
  blocks =
    lengths(100, length => if length < 15 { 30 } else if 40 <= length < 53 { 80 } else { 10 })
  expect conditions_in(search_blocks(blocks, each(Goal.all), Options { seed: u64(each(0..5)) }))
    == ["length >= 40 and length < 53", "length < 15"]
}

test "a severe end of a mild range is shown, and so is the rest of that range" {
  blocks =
    lengths(60, length => if length == 39 { 100 } else if 20 <= length < 39 { 35 } else { 0 })
  report = search_blocks(blocks, each(Goal.all), Options { seed: u64(each(0..5)) })
  expect report.spots.map(spot => share(spot.new)) == ["100/100", "665/1900"]
}
