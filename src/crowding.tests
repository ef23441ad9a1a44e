import ./conditions { Condition }
import ./helpers { Block, cases_of, chosen, condition, conditions_of, set_of, spots_among }
import ./options { Options }
import ./spots { Spot }

test "when there are too many, those with the most extra failures are kept" {
  blocks = [
    Block { attributes: "kind=tiny", size: 40, failed: 40 },
    Block { attributes: "kind=large", size: 400, failed: 200 },
    Block { attributes: "kind=medium", size: 100, failed: 80 },
    Block { attributes: "kind=fine", size: 1000, failed: 10 },
  ]

  kinds = ["kind=large", "kind=tiny", "kind=medium"]
  expect chosen(blocks, kinds) == ["kind=tiny", "kind=medium", "kind=large"]
  expect chosen(blocks, kinds, Options { max_spots: 2 }) == ["kind=medium", "kind=large"]
}

test "the worst spot isn't dropped for a milder one with fewer extra failures" {
  blocks = [
    Block { attributes: "kind=severe", size: 300, failed: 300 },
    Block { attributes: "kind=milder", size: 440, failed: 290 },
    Block { attributes: "kind=fine", size: 450, failed: 0 },
  ]

  expect chosen(blocks, ["kind=severe", "kind=milder"], Options { max_spots: 1 }) == ["kind=severe"]
}

type Twenties = Int where 3 <= it <= 12
type Tenths = Int where 5 <= it <= 10
type Limit = Int where 1 <= it <= 2

// How many more of the spot's cases failed than would have, were they like the ordinary ones.
fn extra_failures(spot: Spot, ordinary: [Case]) -> F64 {
  usual_rate = F64(ordinary.count(case => not case.passed)) / F64(ordinary.size)
  F64(spot.counts.failed) - usual_rate * F64(spot.counts.cases)
}

test "no spot is left out for one with fewer extra failures" (
  kinds: [(Twenties, Tenths); 3],
  max_spots: Limit,
) {
  var blocks: List<Block> = [Block { attributes: "kind=fine", size: 600, failed: 30 }]
  for at, (twenties, tenths) in kinds {
    blocks.push(Block {
      attributes: "kind=k{at}",
      size: 20 * twenties,
      failed: 2 * twenties * tenths,
    })
  }

  cases = cases_of(blocks)
  proposals = List.filled_by(3, at => condition("kind=k{at}"))
  spots = spots_among(cases, proposals)
  ordinary = cases.filter(case => not spots.any(spot => spot.condition.matches(case)))
  shown = spots_among(cases, proposals, :failures, Options { max_spots })
  expect shown.size == min(spots.size, max_spots)
  for left_out in spots.filter(spot => not conditions_of(shown).has(spot.condition)) {
    for spot in shown {
      expect extra_failures(spot, ordinary) >= extra_failures(left_out, ordinary) - 1e-9
    }
  }
}

test "a spot that's only distinct beside one that's left out doesn't leave its place empty" {
  blocks = [
    Block { attributes: "area=rural kind=flat", size: 400, failed: 400 },
    Block { attributes: "area=rural kind=house", size: 2000, failed: 320 },
    Block { attributes: "area=port kind=house", size: 280, failed: 280 },
    Block { attributes: "area=urban kind=flat", size: 1000, failed: 0 },
    Block { attributes: "area=urban kind=house", size: 2000, failed: 0 },
  ]

  // The rural houses only stand out once the ports are set aside.
  descriptions = ["area=rural kind=flat", "area=port", "area=rural"]
  expect chosen(blocks, descriptions).size == 3
  expect chosen(blocks, descriptions, Options { max_spots: 2 })
    == ["area=rural kind=flat", "area=port"]
}

type Hundreds = Int where 1 <= it <= 3
type MildPercent = Int where 11 <= it <= 25

// The rural spot is mild and overlaps a severe one, so it may depend on what else is shown.
test "a place is only left empty if no other spot is distinct from those that are shown" (
  flats: Hundreds,
  ports: Hundreds,
  hills: Hundreds,
  mild: MildPercent,
) {
  cases = cases_of([
    Block { attributes: "area=rural kind=flat", size: 100 * flats, failed: 100 * flats },
    Block { attributes: "area=rural kind=house", size: 1000, failed: 10 * mild },
    Block { attributes: "area=port kind=house", size: 50 * ports, failed: 50 * ports },
    Block { attributes: "area=hill kind=house", size: 40 * hills, failed: 30 * hills },
    Block { attributes: "area=urban kind=flat", size: 1000, failed: 0 },
  ])

  proposals = ["area=rural kind=flat", "area=rural", "area=port", "area=hill"].map(condition)
  all = conditions_of(spots_among(cases, proposals))
  for max_spots in 1..=3 {
    shown = conditions_of(spots_among(cases, all, :failures, Options { max_spots }))
    expect shown.size == max_spots
      or all.all(other => spots_among(cases, shown + [other]).size <= shown.size)
  }
}

// The whole set would leave the scans no new cases, so it only fits once they're dropped. In turn,
// neither set is broad, just the whole one is, and both are.
test "a spot that's kept isn't widened into a broad set, unless it was broad already" {
  (c_size, fine_size, wanted) = each((300, 500, "a b c"), (300, 300, "a b"), (200, 200, "a b c"))
  cases = cases_of([
    Block { attributes: "kind=a", size: 2000, failed: 1000 },
    Block { attributes: "kind=b", size: 2000, failed: 1000 },
    Block { attributes: "kind=c source=scan", size: c_size, failed: 45 * c_size / 100 },
    Block { attributes: "kind=fine", size: fine_size, failed: 0 },
  ])

  pieces: List<Condition> = [set_of("kind", "a b"), condition("source=scan")]
  (proposals, goal) = (pieces + [set_of("kind", "a b c")], each(Goal.all))
  expect conditions_of(spots_among(cases, proposals, goal)) == pieces
  expect conditions_of(spots_among(cases, proposals, goal, Options { max_spots: 1 }))
    == [set_of("kind", wanted)]
}

test "a broad spot gets a place that the others can't use without it" {
  cases = cases_of([
    Block { attributes: "source=ocr kind=severe", size: 100, failed: 100 },
    Block { attributes: "source=ocr", size: 6000, failed: 1800 },
    Block { attributes: "source=web kind=mild", size: 200, failed: 50 },
    Block { attributes: "source=web", size: 400, failed: 0 },
  ])

  proposals = ["kind=severe", "source=ocr", "kind=mild"].map(condition)
  max_spots = each(1..=3)
  expect conditions_of(spots_among(cases, proposals, each(Goal.all), Options { max_spots }))
    == proposals[..max_spots]
}

// Against the 30% of the broad spot's cases, the severe kind would have more.
test "extra failures are measured against the cases that not even a broad spot has" {
  blocks = [
    Block { attributes: "source=ocr kind=severe", size: 200, failed: 200 },
    Block { attributes: "source=ocr kind=large", size: 400, failed: 220 },
    Block { attributes: "source=ocr", size: 3000, failed: 900 },
    Block { attributes: "source=web", size: 200, failed: 0 },
  ]

  expect chosen(blocks, ["kind=severe", "kind=large", "source=ocr"], Options { max_spots: 1 })
    == ["kind=large"]
}
