// Checks searches of cases that are incomplete, mixed or invalid, or are split unevenly.
import weakspots { Case, Counts, Goal, Options, Spot }
import /src/helpers { Block, attributes, block, blocks_of, cases_of }
import ./searching { only_spot, search, search_blocks, share }

fn summary(spot: Spot) -> Text {
  "{spot.condition}: {share(spot.counts)} against {share(spot.rest)}"
}

// Returns the message that the search fails with, if it fails.
fn refusal(cases: [Case], goal: Goal) -> Text? {
  _ = search(cases, goal) catch invalid { return "{invalid}" }
  none
}

fn postcodes() -> List<Block> {
  [block("", 160, 200)] + blocks_of("postcode=", "N1 N2", 10, 500)
}

test "cases with no attributes at all can be a spot" {
  spot = only_spot(search_blocks(postcodes(), each(Goal.all), Options { seed: u64(each(0..20)) }))
  expect summary(spot) == "postcode is missing: 160/200 against 20/1000"
  expect spot.examples.map(case => case.id) == ["c0", "c1", "c2"]
}

test "a category meets no cut-off" {
  blocks = [block("unit=9", 160, 200), block("unit=1", 10, 500), block("unit=12B", 10, 500)]
  spot = only_spot(search_blocks(blocks, each(Goal.all), Options { seed: u64(each(0..20)) }))
  expect summary(spot) == "unit >= 9: 160/200 against 20/1000"
}

test "a number meets a !=, and a missing attribute doesn't" {
  blocks =
    blocks_of("unit=", "7 12B", 160, 200) + [block("unit=none", 10, 1000), block("", 10, 1000)]
  spot = only_spot(search_blocks(blocks, each(Goal.all), Options { seed: u64(each(0..20)) }))
  expect summary(spot) == `unit != "none": 320/400 against 20/2000`
}

test "categories that differ only in case or by a space stay apart" {
  var cases =
    cases_of([block("country=JP", 160, 200), block("country=jp", 4, 200), block("", 4, 200)], "c")
  for edit case in cases[400..] { case.attributes["country"] = :category("JP ") }
  spot = only_spot(search(cases, each(Goal.all), Options { seed: u64(each(0..20)) }))
  expect summary(spot) == `country = "JP": 160/200 against 8/400`
}

test "holding back more or fewer cases only changes the held-back counts" {
  (held_back_percent, overall, in_spot) = each((20, "40/230", "35/38"), (80, "131/924", "119/150"))
  (goal, seed) = (each(Goal.all), u64(each(0..20)))
  report = search_blocks(postcodes(), goal, Options { held_back_percent, seed })
  spot = only_spot(report)
  expect summary(spot) == "postcode is missing: 160/200 against 20/1000"
  if seed == 0 {
    expect [report.held_back, spot.held_back].map(share) == [overall, in_spot]
  }
}

test "if only some cases have a previous result, just a search for regressions refuses them" {
  var cases = cases_of(postcodes(), "c")
  for at, edit case in cases {
    case.passed_before = match at {
      0..=49 | 190..=199 => false
      50..=99 => true
      else => none
    }
  }

  report = search(cases)
  expect "{report}" == "{search_blocks(postcodes())}"
  expect only_spot(report).counts
    == Counts { cases: 200, failed: 160, failed_before: 60, broke: 50, fixed: 10 }
  expect refusal(cases, :regressions) == `case "c100" has no result for the previous version`
}

test "the first case at fault is the one that's named" {
  a = Case { id: "a", attributes: attributes("x=1"), passed: true, passed_before: true }
  b = Case { ..a, id: "b", passed_before: none }
  var c = Case { ..a, id: "c" }
  c.attributes["x"] = :number(F64.nan())
  expect refusal([a, b, c, a], :failures) == `attribute "x" of case "c" is NaN`
  expect refusal([a, b, c, a], :regressions) == `case "b" has no result for the previous version`
  expect refusal([a, a, b, c], each(Goal.all)) == `more than one case has the id "a"`
}
