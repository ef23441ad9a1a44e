// Searches 100,000 cases that each have a number and a category of their own, as an export with
// timestamps and file names would. Then it searches them for the largest set.
import random
import weakspots { Case, Value }

fn main() -> u8 {
  var rng = random.new(1), cases = List<Case>()
  for n in 0..100_000 {
    var attributes = Map<Text, Value>()
    attributes["file"] = :category("{n}.txt")
    attributes["time"] = :number(rng.float())
    attributes["shard"] = :category("s{n % 500}")
    cases.push(Case {
      id: "{n}",
      attributes,
      passed: n % 500 != 7 and not rng.chance(0.03),
      passed_before: not rng.chance(0.03),
    })
  }

  for report in [weakspots.find_failures(cases), weakspots.find_regressions(cases)] {
    found = report.spots.map(spot => "{spot.condition}: {spot.counts.failed}/{spot.counts.cases}")
    if found != [`shard = "s7": 200/200`] {
      Console.print("Only shard s7 should have been reported.\n{report}")
      return 1
    }
  }

  for n, edit case in cases { case.passed = case.passed and n % 500 >= 64 }
  options = weakspots.Options { max_categories: 64 }
  for report in [
    weakspots.find_failures(cases, options),
    weakspots.find_regressions(cases, options),
  ] {
    if report.spots.map(spot => "{spot.counts.failed}/{spot.counts.cases}") != ["12800/12800"] {
      Console.print("Only the set of shards s0 to s63 should have been reported.\n{report}")
      return 1
    }

    entries = report.spots[0].breakdown.map(entry => "{entry.counts.failed}/{entry.counts.cases}")
    if entries != List.filled(64, "200/200") {
      Console.print("Each of the 64 shards should have had an entry of 200/200.\n{report}")
      return 1
    }
  }

  0
}
