// Checks which spots are kept when there are more than `max_spots`. Those with the most extra
// failures are, except that a broad one only gets a place that's left over.
import random
import weakspots { Case, Goal, Options, Spot }
import /bench/speed { ordinary }
import /src/helpers { Block, block, cases_of, conditions_of, spots_among }
import /src/search as proposals
import ./searching { Seed, conditions_in, search, search_blocks, share }

// Groups that each have an attribute of their own.
fn flagged(count: Size, failed: Int, size: Int) -> List<Block> {
  List.filled_by(count, n => block("source=web t{n}=yes", failed, size))
}

test "small spots don't push out the one with the most failures" {
  set_time_limit(120s)
  (blocks, new, left) = each(
    (
      flagged(10, 200, 200) + [block("source=ocr", 1100, 5000), block("source=web", 300, 15_000)],
      "1100/5000",
      "1500/16200",
    ),
    (
      flagged(25, 100, 100) + [block("source=ocr", 500, 2000), block("source=web", 600, 30_000)],
      "500/2000",
      "2700/32100",
    ),
  )

  report = search_blocks(blocks, each(Goal.all), Options { seed: u64(each(0..20)) })
  expect report.spots.size == 5 and "{report.spots[4].condition}" == `source = "ocr"`
  expect share(report.spots[4].new) == new and share(report.spots[4].left) == left
}

type SmallCount = Int where 0 <= it <= 60
type Places = Int where 1 <= it <= 4
type Large = category | pair | range

// There may be more small spots than the search is wide.
test "the spot with the most extra failures is kept, however many small ones there are" (
  count: SmallCount,
  large: Large,
  max_spots: Places,
  goal: Goal,
  seed: Seed,
) {
  usual = "source=web kind=house length=1"
  difference = match large {
    :category => "source=fax"
    :pair => "source=ocr kind=flat"
    :range => "length=2"
  }

  blocks = List.filled_by(count, n => block("{usual} t{n}=yes length={1 + n % 2 * 2}", 40, 40)) + [
    block("{usual} {difference}", 160, 400),
    block(usual, 50, 5000),
    block("{usual} length=3", 50, 5000),
    block("{usual} source=ocr", 100, 1000),
    block("{usual} kind=flat", 100, 1000),
  ]

  report = search_blocks(blocks, goal, Options { max_spots, search_width: 8, seed: u64(seed) })
  expect report.spots.any(spot => share(spot.counts) == "160/400")
}

test "a != that takes in many healthy kinds doesn't push out a weak kind" {
  blocks = List.filled_by(1000, n => block("kind=k{n}", if n < 300 { 80 } else { 2 }, 100))
  report = search_blocks(blocks, each(Goal.all), Options { max_categories: 1 })
  expect report.spots.map(spot => share(spot.counts)) == List.filled(5, "80/100")
}

test "a spot that's dropped for max_spots sets no cases aside" {
  // The api has the most extra failures, but it only stands out once ocr is set aside.
  blocks = [
    block("source=ocr", 400, 400),
    block("source=api", 600, 2000),
    block("source=web", 0, 1200),
  ]

  expect conditions_in(search_blocks(blocks)) == [`source = "ocr"`, `source = "api"`]
  expect conditions_in(search_blocks(blocks, options: Options { max_spots: 1 }))
    == [`source = "ocr"`]
}

fn flags(count: Size) -> List<Text> { List.filled_by(count, n => "t{n} is present") }

// Some flagged groups, then a locale that never fails, and 49 that sometimes do.
fn locales(flag_count: Size, healthy_size: Int = 400) -> List<Block> {
  List.filled_by(flag_count, n => block("t{n}=yes locale=l{n + 1}", 200 - 5 * n, 200))
    + [block("locale=l0", 0, healthy_size)]
    + List.filled_by(49, n => block("locale=l{n + 1}", 60, 400))
}

test "a broad spot doesn't take the last place from a small one" {
  report = search_blocks(locales(5), each(Goal.all), Options { seed: u64(each(0..20)) })
  expect conditions_in(report) == flags(5)
  expect [report.spots[4].new, report.spots[4].left].map(share) == ["180/200", "2940/20000"]
}

test "a broad spot doesn't take the only place" {
  report =
    search_blocks(locales(1), each(Goal.all), Options { max_spots: 1, seed: u64(each(0..20)) })
  expect conditions_in(report) == flags(1)
  expect [report.spots[0].counts, report.spots[0].rest].map(share) == ["200/200", "2940/20000"]
}

test "a broad spot is shown if there's room for it" {
  (flag_count, max_spots, counts) =
    each((5, 6, "3890/20600"), (4, 5, "3710/20400"), (0, 5, "2940/19600"))
  options = Options { max_spots, seed: u64(each(0..20)) }
  report = search_blocks(locales(flag_count), each(Goal.all), options)
  expect conditions_in(report) == flags(flag_count) + [`locale != "l0"`]

  broad = report.spots[flag_count]
  expect [broad.counts, broad.new, broad.left].map(share) == [counts, "2940/19600", "0/400"]
}

test "a spot with exactly nine tenths of the cases isn't broad" {
  (healthy_size, wanted) = each((2200, `locale != "l0"`), (2199, "t0 is present"))
  options = Options { max_spots: 1, seed: u64(each(0..20)) }
  report = search_blocks(locales(1, healthy_size), each(Goal.all), options)
  expect conditions_in(report) == [wanted]
}

test "a cut-off can be broad too" {
  blocks = [block("t0=yes length=50", 200, 200)]
    + List.filled_by(100, length => block("length={length}", if length < 4 { 0 } else { 40 }, 200))
  report = search_blocks(blocks, each(Goal.all), Options { max_spots: 1, seed: u64(each(0..20)) })
  expect conditions_in(report) == flags(1) and share(report.spots[0].rest) == "3840/20000"
}

test "a spot with four fifths of the cases is kept for its extra failures" {
  blocks = flagged(5, 60, 60) + [block("source=ocr", 2400, 8000), block("source=web", 17, 1700)]
  report = search_blocks(blocks, each(Goal.all), Options { seed: u64(each(0..20)) })
  expect report.spots.size == 5 and conditions_in(report)[..4].all(found => flags(5).has(found))
  expect "{report.spots[4].condition}" == `source = "ocr"`
  expect [report.spots[4].new, report.spots[4].left].map(share) == ["2400/8000", "77/1760"]
}

// Each of these draws has a broad spot among many others.
test "where every attribute matters a little, no place goes to a broad spot" {
  set_time_limit(120s)
  var rng = random.new(each(3, 5, 24))
  cases = ordinary(20_000, [3, 5, 10, 30, 50, 200], edit rng)
  report = search(cases, each(Goal.all))
  expect report.spots.map(spot => spot.counts.cases <= 18_000) == List.filled(5, true)
}

// The ways to tell a large group from a healthy one.
type Wording = equals | other_than | one_of | at_least | below | present | missing

// Returns the attributes of the large group's nth block, and those of the healthy group's.
fn sides(wording: Wording, n: Int) -> (Text, Text) {
  match wording {
    :equals => ("kind=usual", "kind=fine{n % 2}")
    :other_than => ("kind=usual{n}", "kind=fine")
    :one_of => ("kind=usual{n % 3}", "kind=fine{n % 2}")
    :at_least => ("length={n + 1}", "length=0")
    :below => ("length={n}", "length=99")
    :present => ("kind=usual{n}", "")
    :missing => ("", "kind=fine{n % 2}")
  }
}

type InnerCount = Int where 0 <= it <= 6
type Tens = Int where 15 <= it <= 50

// The small groups are inside the large one, and may be all that makes it broad.
fn nested_groups(wording: Wording, small_sizes: [Int], healthy_tens: Int) -> List<Case> {
  var blocks = List<Block>()
  for n in 0..10 {
    (large, healthy) = sides(wording, n)
    blocks.append([block(large, 90, 300), block(healthy, 0, healthy_tens)])
    if small_sizes.get(n) is some(size) { blocks.push(block("{large} t{n}=yes", size, size)) }
  }

  cases_of(blocks, "c")
}

fn sizes_of(spots: [Spot]) -> List<Int> { spots.map(spot => Int(spot.counts.cases)) }

// Returns the sizes of the spots that get places, if the broad ones come last. One that only stands
// beside a spot that's dropped gives its place to the next.
fn by_extra_failures(spots: [Spot], cases: [Case], goal: Goal, options: Options) -> List<Int> {
  left = spots[spots.size - 1].left
  ranked = spots.sorted_by(spot => {
    extra = F64(spot.new.failed) - F64(spot.new.cases * left.failed) / F64(left.cases)
    (10 * spot.counts.cases > 9 * cases.size, -extra)
  })

  var kept = List<Spot>()
  for spot in ranked {
    if spots_among(cases, conditions_of(kept + [spot]), goal, options).size > kept.size {
      kept.push(spot)
    }
  }

  sizes_of(kept)
}

// Returns the sizes of the spots among `nested_groups`, in the order that they should get places.
fn sizes_in_turn(cases: [Case], small_sizes: [Int], goal: Goal, options: Options) -> List<Int> {
  searched = cases.filter(case => not options.holds_back(case.id))
  found = spots_among(cases, proposals.propose(searched, goal, options), goal, Options {
    ..options,
    max_spots: 99,
  })

  large_size = 3000 + small_sizes.sum()

  // The blocks that have small groups really are worse than the others. If the search happens to
  // propose those together, they're one more spot, and take failures from any below them.
  if sizes_of(found).any(size => 300 < size < large_size) {
    return by_extra_failures(found, cases, goal, options)
  }

  // The search can only rank the small groups by their searched cases, and needn't go on past twice
  // `max_spots` of them.
  seen = List.filled_by(small_sizes.size, n => searched.count(case => case.attributes.has("t{n}")))
  var small = List<Int>()
  for n, size in small_sizes {
    rank = seen.count(other => other >= seen[n])
    if rank <= 2 * options.max_spots or sizes_of(found).has(size) { small.push(size) }
  }

  if 10 * large_size > 9 * cases.size { small + [large_size] } else { [large_size] + small }
}

test "a large spot is the first to be kept, or the last if it's broad" (
  wording: Wording,
  small_count: InnerCount,
  healthy_tens: Tens,
  max_spots: Places,
  goal: Goal,
  seed: Seed,
) {
  small_sizes = List.filled_by(small_count, n => 110 - 10 * n)
  cases = nested_groups(wording, small_sizes, healthy_tens)
  options = Options { max_spots, seed: u64(seed) }
  expect sizes_of(search(cases, goal, options).spots).sorted()
    == sizes_in_turn(cases, small_sizes, goal, options).first_items(max_spots).sorted()
}

// With this seed, the small groups have 46, 49 and 48 searched cases.
test "a slightly larger group can be passed over if fewer of its cases are searched" {
  cases = nested_groups(:below, [110, 100, 90], 16)
  report = search(cases, each(Goal.all), Options { max_spots: 1, seed: 4 })
  expect conditions_in(report) == ["t1 is present"]
}

test "a range that takes in all the small groups can be kept before any of them" {
  cases = nested_groups(:below, [110, 100, 90, 80], 32)
  report = search(cases, each(Goal.all), Options { max_spots: 1, seed: 7 })
  expect conditions_in(report) == ["length < 4"] and share(report.spots[0].counts) == "740/1580"
}

// The mild kind only stands out once the broad spot is set aside.
test "a broad spot and a mild one don't end the search before a severe one is found" {
  blocks = [
    block("source=web kind=mild", 320, 1000),
    block("source=web t0=yes", 40, 40),
    block("source=web", 0, 2000),
    block("source=ocr", 9600, 32_000),
  ]

  report = search_blocks(blocks, each(Goal.all), Options { max_spots: 1, seed: u64(each(0..5)) })
  expect conditions_in(report) == flags(1)
}

type Few = Int where 1 <= it <= 3

test "severe groups outside a broad spot are shown, however many mild ones are beside them" (
  severe_count: Few,
  mild_count: Few,
  goal: Goal,
  seed: Seed,
) {
  set_time_limit(120s)
  blocks = flagged(severe_count, 80, 80)
    + List.filled_by(mild_count, n => block("source=web m{n}=yes", 360, 600))
    + [block("source=web", 0, 2400), block("source=ocr", 24_000, 40_000)]
  report = search_blocks(blocks, goal, Options { max_spots: severe_count, seed: u64(seed) })
  expect conditions_in(report).sorted() == flags(severe_count)
}
