// Checks what a spot says of each category in its sets.
import weakspots { BreakdownEntry, Case, Goal, Options, Report, Spot }
import /src/helpers { Block, blocks_of, cases_of }
import ./searching { only_spot, search, share }

fn entries_of(spot: Spot) -> List<Text> {
  spot.breakdown.map(entry => "{entry.category} {share(entry.counts)} ({share(entry.held_back)})")
}

// JP, KR and CN each have these failures and cases, and four healthy countries follow.
fn countries(jp: (Int, Int), kr: (Int, Int), cn: (Int, Int)) -> List<Case> {
  cases_of(
    blocks_of("country=", "JP", jp.0, jp.1)
      + blocks_of("country=", "KR", kr.0, kr.1)
      + blocks_of("country=", "CN", cn.0, cn.1)
      + blocks_of("country=", "US GB DE FR", 24, 800),
    "c",
  )
}

fn unequal_countries() -> List<Case> { countries((120, 200), (80, 200), (100, 200)) }

test "the category that fails most often comes first" {
  spot = only_spot(search(unequal_countries()))
  expect entries_of(spot) == ["JP 120/200 (56/95)", "CN 100/200 (47/91)", "KR 80/200 (44/105)"]
}

test "equal rates go in byte order" {
  spot = only_spot(search(countries((150, 300), (100, 200), (50, 100)), each(Goal.all)))
  expect entries_of(spot) == ["CN 50/100 (23/44)", "JP 150/300 (71/151)", "KR 100/200 (49/96)"]
}

fn flats_and_houses() -> List<Case> {
  cases_of(
    blocks_of("kind=flat country=", "JP", 80, 100)
      + blocks_of("kind=flat country=", "KR", 95, 100)
      + blocks_of("kind=house country=", "JP KR", 8, 400)
      + blocks_of("kind=flat country=", "US GB DE FR", 3, 150)
      + blocks_of("kind=house country=", "US GB DE FR", 12, 600),
    "c",
  )
}

test "an entry counts just the cases that meet the whole condition" {
  spot = only_spot(search(flats_and_houses()))
  expect "{spot.condition}" == `country in ("JP", "KR") and kind = "flat"`
  expect entries_of(spot) == ["KR 95/100 (45/48)", "JP 80/100 (38/47)"]
}

fn countries_below_ocr() -> List<Case> {
  cases_of(
    blocks_of("source=ocr country=", "KR US", 147, 150)
      + blocks_of("source=web country=", "JP", 220, 400)
      + blocks_of("source=web country=", "KR", 200, 400)
      + blocks_of("source=web country=", "US GB", 40, 2000),
    "c",
  )
}

test "an entry counts the cases that are also in a spot above" {
  spots = search(countries_below_ocr()).spots
  expect spots.map(spot => "{spot.condition}") == [`source = "ocr"`, `country in ("JP", "KR")`]
  expect spots[0].breakdown.is_empty()
  expect entries_of(spots[1]) == ["KR 347/550 (169/263)", "JP 220/400 (106/197)"]
}

// Of the weak countries, just the first 60 JP cases and the first 30 CN cases failed before.
fn regressed_countries() -> List<Case> {
  var cases = unequal_countries()
  for at, edit case in cases {
    case.passed_before = if at < 600 { not (at < 60 or 400 <= at < 430) } else { case.passed }
  }

  cases
}

test "for regressions, the steepest rise comes first" {
  spot = only_spot(search(regressed_countries(), :regressions))
  expect spot.breakdown.map(entry => {
    BreakdownEntry { category, counts, held_back, .. } = entry
    "{category} {counts.broke}/{counts.cases} ({held_back.broke}/{held_back.cases})"
  }) == ["KR 80/200 (44/105)", "CN 70/200 (33/91)", "JP 60/200 (30/95)"]
}

test "cases that got fixed count against a category's rise" {
  cases = cases_of(
    [Block { attributes: "country=JP", size: 200, failed: 120, fixed: 40 }]
      + blocks_of("country=", "KR", 100, 200)
      + blocks_of("country=", "US GB", 24, 800)
  )

  spot = only_spot(search(cases, :regressions))
  expect spot.breakdown.map(entry => "{entry.category} {entry.counts.fixed}") == ["KR 0", "JP 40"]
}

test "each set's entries stay together, in the order of the terms" {
  cases = cases_of(
    blocks_of("country=JP source=", "api", 160, 200)
      + blocks_of("country=JP source=", "ocr", 180, 200)
      + blocks_of("country=JP source=", "web csv", 4, 200)
      + blocks_of("country=KR source=", "api", 140, 200)
      + blocks_of("country=KR source=", "ocr", 170, 200)
      + blocks_of("country=KR source=", "web csv", 4, 200)
      + blocks_of("country=US source=", "api ocr web csv", 4, 200)
      + blocks_of("country=GB source=", "api ocr web csv", 4, 200),
    "c",
  )

  spot = only_spot(search(cases))
  expect "{spot.condition}" == `country in ("JP", "KR") and source in ("api", "ocr")`
  expect spot.breakdown.map(entry => entry.attribute) == ["country", "country", "source", "source"]
  expect entries_of(spot) == [
    "JP 340/400 (171/200)",
    "KR 310/400 (147/190)",
    "ocr 350/400 (175/199)",
    "api 300/400 (143/191)",
  ]
}

fn with_no_kr_held_back() -> List<Case> {
  unequal_countries().filter(case => {
    case.attributes["country"] != :category("KR") or not Options {}.holds_back(case.id)
  })
}

test "a category with no held-back cases still has its entry" {
  spot = only_spot(search(with_no_kr_held_back()))
  expect "{spot.condition}" == `country in ("CN", "JP", "KR")`
  expect entries_of(spot) == ["JP 120/200 (56/95)", "CN 100/200 (47/91)", "KR 36/95 (0/0)"]
}

fn all_but_web() -> List<Case> {
  cases_of(
    blocks_of("source=", "ocr", 900, 1000)
      + blocks_of("source=", "api", 600, 1000)
      + blocks_of("source=", "web", 60, 3000),
    "c",
  )
}

test "a != has no entries" {
  spot = only_spot(search(all_but_web()))
  expect "{spot.condition}" == `source != "web"` and spot.breakdown.is_empty()
}

test "a category below the minimum size stays in its set, and has no entry" {
  (min_size, shown) = each((24, "CN JP KR"), (25, "CN JP"), (41, "JP"), (61, ""))
  cases = countries((45, 60), (18, 24), (30, 40))
  spot = only_spot(search(cases, each(Goal.all), Options { min_size }))
  expect "{spot.condition}" == `country in ("CN", "JP", "KR")` and share(spot.counts) == "93/124"
  expect spot.breakdown.map(entry => entry.category).join(" ") == shown
}

// Returns the lines of a printed report, from its last spot's condition on.
fn last_spot_printed(report: Report) -> Text {
  "{report}".split_text("\n\n").list().last() else panic("a report isn't empty")
}

// Returns the cells of each row in the last spot's table, with " | " between them.
fn rows_of(report: Report) -> List<Text> {
  lines = last_spot_printed(report).lines().map(line => Text(line))
  lines[2..lines.size - 1].map(line => {
    line.split_text("  ").map(cell => Text(cell.trim())).filter(cell => cell != "").join(" | ")
  })
}

fn labels_of(report: Report) -> List<Text> {
  rows_of(report).map(row => Text(row.cut('|').0.trim()))
}

test "each entry is printed as a row" {
  expect last_spot_printed(search(unequal_countries())) == """
    1. country in ("CN", "JP", "KR")
       failing                    all cases        held back
       here                 50.0% (300/600)  50.5% (147/291)
       in the rest           3.0% (96/3200)   2.8% (46/1615)
       with country = "JP"  60.0% (120/200)    58.9% (56/95)
       with country = "CN"  50.0% (100/200)    51.6% (47/91)
       with country = "KR"   40.0% (80/200)   41.9% (44/105)
       examples: c0, c1, c2
    """
}

test "the entries' rows come last" {
  expect labels_of(search(flats_and_houses())) == [
    "here",
    "in the rest",
    `where country in ("JP", "KR")`,
    `where kind = "flat"`,
    `with country = "KR"`,
    `with country = "JP"`,
  ]

  expect labels_of(search(countries_below_ocr())) == [
    "here",
    "in the rest",
    "new here",
    "left after this",
    `with country = "KR"`,
    `with country = "JP"`,
  ]
}

test "a regression's entry shows both versions" {
  expect rows_of(search(regressed_countries(), :regressions)).last()
    == `with country = "JP" | 30.0% -> 60.0% (60 -> 120/200) | 27.4% -> 58.9% (26 -> 56/95)`
}

test "a cell with no cases is a dash" {
  (goal, cell) =
    each((Goal.failures, "37.9% (36/95)"), (Goal.regressions, "0.0% -> 37.9% (0 -> 36/95)"))
  expect rows_of(search(with_no_kr_held_back(), goal)).last()
    == "with country = \"KR\" | {cell} | -"
}

test "a spot with no set gets no more rows" {
  expect last_spot_printed(search(all_but_web())) == """
    1. source != "web"
       failing              all cases        held back
       here         75.0% (1500/2000)  75.4% (733/972)
       in the rest     2.0% (60/3000)   1.6% (25/1531)
       examples: c0, c1, c2
    """
}
