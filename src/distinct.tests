import ./conditions { Term }
import ./helpers { Block, cases_of, chosen, condition, spots_among }
import ./options { Options }

test "a part is only reported if it's bad without the longer condition" {
  houses_failed = each(4, 80)
  blocks = [
    Block { attributes: "area=rural kind=flat", size: 100, failed: 95 },
    Block { attributes: "area=rural kind=house", size: 200, failed: houses_failed },
    Block { attributes: "area=urban kind=flat", size: 400, failed: 8 },
  ]

  found = chosen(blocks, ["area=rural", "area=rural kind=flat"])
  expect found.join(", ")
    == if houses_failed == 4 { "area=rural kind=flat" } else { "area=rural kind=flat, area=rural" }
}

test "of two conditions that pick nearly the same cases, the worse is reported" {
  blocks = [
    Block { attributes: "script=greek country=gr", size: 100, failed: 90 },
    Block { attributes: "script=greek country=cy", size: 24, failed: 16 },
    Block { attributes: "script=latin country=fr", size: 400, failed: 8 },
  ]

  expect chosen(blocks, ["script=greek", "country=gr"]) == ["country=gr"]
}

test "a spot that's confirmed several times over is reported once" {
  blocks = [
    Block { attributes: "area=rural zone=far", size: 100, failed: 90 },
    Block { attributes: "area=urban zone=near", size: 400, failed: 8 },
  ]

  expect chosen(blocks, ["area=rural", "zone=far", "area=rural"]) == ["area=rural"]
}

test "a spot is reported if min_size of its cases are new, but not if fewer are" {
  new_size = each(29, 30, 99)
  blocks = [
    Block { attributes: "script=greek country=gr", size: 100, failed: 90 },
    Block { attributes: "script=greek country=cy", size: new_size, failed: 2 * new_size / 3 },
    Block { attributes: "script=latin country=fr", size: 400, failed: 8 },
  ]

  expect chosen(blocks, ["script=greek", "country=gr"]).has("script=greek") == (new_size >= 30)
}

fn at_least(attribute: Str, cut: F64) -> Condition {
  Condition { terms: [Term { attribute, test: :at_least(cut) }] }
}

test "a spot that only moves the cut-off of any one above needs half of its cases to be new" {
  (attribute, new_size) = (each("length", "words"), each(99, 100))
  cases = cases_of([
    Block { attributes: "length=3 words=3", size: 100, failed: 95 },
    Block { attributes: "length=1 words=1 source=ocr", size: 100, failed: 90 },
    Block { attributes: "length=2 words=2", size: new_size, failed: 60 },
    Block { attributes: "length=1 words=1", size: 400, failed: 8 },
  ])

  proposals = [at_least("length", 3.0), condition("source=ocr"), at_least(attribute, 2.0)]
  expect spots_among(cases, proposals).size
    == if attribute == "length" and new_size == 99 { 2 } else { 3 }
}

test "a spot isn't reported if its new cases may be worse by luck" {
  new_failed = each(5, 9, 14)
  blocks = [
    Block { attributes: "script=greek country=gr", size: 20, failed: 20 },
    Block { attributes: "script=greek country=cy", size: 20, failed: new_failed },
    Block { attributes: "script=latin country=fr", size: 400, failed: 52 },
  ]

  // Nine would do on all of the cases, but not on the held-back ones alone.
  found = chosen(blocks, ["script=greek", "country=gr"], Options { min_size: 20 })
  expect found.has("script=greek") == (new_failed == 14)
}
