import ./helpers { Block, cases_of, condition }
import ./spots { confirm }

// Every one of the conditions has to be a weak spot in its own right.
fn chosen(blocks: [Block], descriptions: [Str], options: Options = Options {}) -> List<Text> {
  cases = cases_of(blocks)
  spots = confirm(cases, descriptions.map(condition), :failures, options)
  if spots.size != descriptions.size { panic("a condition wasn't confirmed") }
  choose(cases, spots, :failures, options).map(at => copy descriptions[at])
}

test "a part is only reported if it's bad without the longer condition" {
  houses_failed = each(4, 80)
  blocks = [
    Block { attributes: "area=rural kind=flat", size: 100, failed: 95 },
    Block { attributes: "area=rural kind=house", size: 200, failed: houses_failed },
    Block { attributes: "area=urban kind=flat", size: 400, failed: 8 },
  ]

  found = chosen(blocks, ["area=rural", "area=rural kind=flat"])
  expect found.join(", ")
    == if houses_failed == 4 { "area=rural kind=flat" } else { "area=rural kind=flat, area=rural" }
}

test "of two conditions that mostly pick the same cases, the worse is reported" {
  blocks = [
    Block { attributes: "script=greek country=gr", size: 100, failed: 90 },
    Block { attributes: "script=greek country=cy", size: 60, failed: 40 },
    Block { attributes: "script=latin country=fr", size: 400, failed: 8 },
  ]

  expect chosen(blocks, ["script=greek", "country=gr"]) == ["country=gr"]
}

test "when there are too many, those with the most extra failures are kept" {
  blocks = [
    Block { attributes: "kind=tiny", size: 40, failed: 40 },
    Block { attributes: "kind=large", size: 400, failed: 200 },
    Block { attributes: "kind=medium", size: 100, failed: 80 },
    Block { attributes: "kind=fine", size: 1000, failed: 10 },
  ]

  kinds = ["kind=large", "kind=tiny", "kind=medium"]
  expect chosen(blocks, kinds) == ["kind=tiny", "kind=medium", "kind=large"]
  expect chosen(blocks, kinds, Options { max_spots: 2 }) == ["kind=medium", "kind=large"]
}
