// Checks that weak ranges of a number are found, however narrow they are and whatever is beside
// them.
import weakspots { Goal, Options }
import /src/helpers { Block, block }
import ./searching { Seed, conditions_in, search_blocks, share }

// 100 cases for each length below `count`, of which `failed` gives the number that fail.
fn lengths(count: Size, failed: fn(Int) -> Int) -> List<Block> {
  List.filled_by(count, length => block("length={length}", failed(length), 100))
}

test "one length that always fails is found without its neighbors" {
  blocks = lengths(200, length => if length == 100 { 100 } else { 10 })
  report = search_blocks(blocks, each(Goal.all), Options { seed: u64(each(0..20)) })
  expect conditions_in(report) == ["length >= 100 and length < 101"]
  expect [report.spots[0].counts, report.spots[0].rest].map(share) == ["100/100", "1990/19900"]
}

type LengthCount = Int where 20 <= it <= 600
type Width = Int where 1 <= it <= 4
type Percent = Int where 0 <= it <= 100
type UsualPercent = Int where 0 <= it <= 20

// With more than 257 lengths, not all of them are cut-offs.
test "a narrow range that always fails is named exactly, wherever it lies" (
  count: LengthCount,
  width: Width,
  position: Percent,
  usual: UsualPercent,
  goal: Goal,
  seed: Seed,
) {
  from = 1 + (count - width - 2) * position / 100
  blocks = lengths(count, length => if from <= length < from + width { 100 } else { usual })
  expect conditions_in(search_blocks(blocks, goal, Options { seed: u64(seed) }))
    == ["length >= {from} and length < {from + width}"]
}

test "a narrow range is found if it only fails for one small kind" {
  bad = each(3, 20, 36)
  blocks = List.filled_by(40, length => length).flat_map(length => [
    block("kind=flat length={length}", if length == bad { 50 } else { 5 }, 50),
    block("kind=house length={length}", if length == bad { 5 } else { 50 }, 500),
  ])

  expect conditions_in(search_blocks(blocks, each(Goal.all)))
    == ["kind = \"flat\" and length >= {bad} and length < {bad + 1}"]
}

test "the top of a range is shown above the rest of it" {
  blocks = lengths(100, length => if length < 50 { 2 } else if length < 98 { 30 } else { 100 })
  report = search_blocks(blocks, each(Goal.all), Options { seed: u64(each(0..20)) })
  expect conditions_in(report) == ["length >= 98", "length >= 50"]
  expect [
    report.spots[0].counts,
    report.spots[1].counts,
    report.spots[1].new,
    report.spots[1].left,
  ].map(share) == ["200/200", "1640/5000", "1440/4800", "100/5000"]
}

test "a mild end of the numbers isn't taken for a slice of a severe range's part" {
  blocks =
    lengths(100, length => if length < 15 { 30 } else if 40 <= length < 53 { 80 } else { 10 })
  expect conditions_in(search_blocks(blocks, each(Goal.all), Options { seed: u64(each(0..5)) }))
    == ["length >= 40 and length < 53", "length < 15"]
}

test "a severe end of a mild range is shown, and so is the rest of that range" {
  blocks =
    lengths(60, length => if length == 39 { 100 } else if 20 <= length < 39 { 35 } else { 0 })
  report = search_blocks(blocks, each(Goal.all), Options { seed: u64(each(0..5)) })
  expect report.spots.map(spot => share(spot.new)) == ["100/100", "665/1900"]
}
