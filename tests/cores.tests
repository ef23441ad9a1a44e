// Checks when a severe group inside a milder spot gets a place of its own.
import weakspots { Goal, Options }
import /src/helpers { Block, block, cases_of }
import ./searching { Seed, conditions_in, search_blocks, share }

test "a city that always fails is shown above its milder country" {
  blocks = [
    block("country=JP city=Kyoto", 200, 200),
    block("country=JP city=Tokyo", 600, 2000),
    block("country=JP city=Osaka", 600, 2000),
    block("country=US city=Boston", 40, 2000),
    block("country=US city=Denver", 40, 2000),
  ]

  report = search_blocks(blocks, each(Goal.all), Options { seed: u64(each(0..20)) })
  expect conditions_in(report) == [`city = "Kyoto"`, `country = "JP"`]
  expect [report.spots[0].counts, report.spots[1].new, report.spots[1].left].map(share)
    == ["200/200", "1200/4000", "80/4000"]
}

// The ways to name a mild spot, and a severe group inside it.
type Around = country | countries | flats_in_country | long | middling
type Inside = city | flag | length | shops_by_ocr

type MildPercent = Int where 28 <= it <= 40
type Length = Int where 10 <= it < 20

fn is_around(around: Around, country: Int, kind: Int, length: Int) -> Bool {
  match around {
    :country => country == 0
    :countries => country < 2
    :flats_in_country => country == 0 and kind == 0
    :long => length >= 10
    :middling => 10 <= length < 20
  }
}

test "a severe group inside any spot is shown, and then what's around it" (
  around: Around,
  inside: Inside,
  mild: MildPercent,
  worst_length: Length,
  goal: Goal,
  seed: Seed,
) {
  var blocks = List<Block>()
  for n in 0..240 {
    (country, kind, length) = (n % 4, n / 4 % 2, n / 8)
    failed = if is_around(around, country, kind, length) { mild / 4 } else { 0 }
    common = "country=c{country} city=c{country} kind=k{kind} length={2 * length}"
    blocks.push(block("{common} shop=yes source=web", failed, 25))
    blocks.push(block("{common} shop=no source=ocr", failed, 25))
  }

  // The last value that an attribute is given is the one that counts.
  difference = match inside {
    :city => "city=Kyoto"
    :flag => "flag=yes"
    :length => "length={2 * worst_length + 1}"
    :shops_by_ocr => "source=ocr"
  }

  for length in 10..20 {
    blocks.push(
      block(
        "country=c0 city=c0 kind=k0 length={2 * length} shop=yes source=web {difference}",
        10,
        10,
      )
    )
  }

  report = search_blocks(blocks, goal, Options { seed: u64(seed) })
  expect report.spots.size == 2
    and share(report.spots[0].counts) == "100/100"
    and report.spots[1].left.failed == 0
}

test "a city that fails less than twice as often stays in its country's spot" {
  blocks = [
    block("country=JP city=Kyoto", 100, 200),
    block("country=JP city=Tokyo", 1200, 4000),
    block("country=US city=Boston", 80, 4000),
  ]

  report = search_blocks(blocks, each(Goal.all), Options { seed: u64(each(0..5)) })
  expect report.spots.map(spot => share(spot.counts)) == ["1300/4200"]
}

test "a city is only a regression of its own if its rise is the steep one" {
  was_failing = each(0, 140)
  var cases = cases_of([
    block("country=JP city=Kyoto", 200, 200),
    block("country=JP city=Tokyo", 1200, 4000),
    block("country=US city=Boston", 80, 4000),
  ])

  for edit case in cases[..was_failing] { case.passed_before = false }
  expect weakspots.find_regressions(cases).spots.size == if was_failing == 0 { 2 } else { 1 }
}
