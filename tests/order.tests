// Checks that a spot that can't be shown in its place by rate still comes further down.
import weakspots { Goal, Options }
import /src/helpers { Block, block }
import ./searching { Seed, conditions_in, search_blocks, share }

fn japan_beside_ocr(failed: Int) -> List<Block> {
  [
    block("source=ocr country=US", 2400, 8000),
    block("source=web country=JP", failed, 1000),
    block("source=web country=US", 10, 1000),
  ]
}

test "a spot that can't come first is shown below a milder one" {
  failed = each(290, 301, 310)
  report =
    search_blocks(japan_beside_ocr(failed), each(Goal.all), Options { seed: u64(each(0..20)) })
  expect conditions_in(report) == [`source = "ocr"`, `country = "JP"`]
  expect [report.spots[1].new, report.spots[1].left].map(share) == ["{failed}/1000", "10/1000"]
}

test "the worse spot comes first if it can" {
  report = search_blocks(japan_beside_ocr(450), each(Goal.all), Options { seed: u64(each(0..20)) })
  expect conditions_in(report) == [`country = "JP"`, `source = "ocr"`]
  expect [report.spots[1].new, report.spots[1].left].map(share) == ["2400/8000", "10/1000"]
}

type WeakPercent = Int where 25 <= it <= 100

// The large spot stands out whatever the other two do.
test "beside a large spot, weak groups are shown however often they fail" (
  japan: WeakPercent,
  flats: WeakPercent,
  goal: Goal,
  seed: Seed,
) {
  blocks = [
    block("source=ocr country=US kind=house", 4000, 8000),
    block("source=web country=JP kind=house", 2 * japan, 200),
    block("source=web country=US kind=flat", 2 * flats, 200),
    block("source=web country=US kind=house", 12, 1200),
  ]

  expect conditions_in(search_blocks(blocks, goal, Options { seed: u64(seed) })).sorted()
    == [`country = "JP"`, `kind = "flat"`, `source = "ocr"`]
}
