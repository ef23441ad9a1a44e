// Checks that a search with many overlapping sets is quick. So that the machine's speed doesn't
// matter, each limit is a multiple of the time that some plain filtering takes.
import random
import weakspots { Case, Options, Value }

// Five cases for each pair of categories, of which four fail if both are in the first half.
fn grid(side: Size) -> List<Case> {
  List.filled_by(5 * side * side, n => {
    (a, b) = (n / 5 / side, n / 5 % side)
    Case {
      id: "c{n}",
      attributes: Map.of_pairs([("a", Value.category("a{a}")), ("b", Value.category("b{b}"))]),
      passed: 2 * max(a, b) >= side or n % 5 == 4,
    }
  })
}

// Cases with four numbers, and attributes with these counts of categories. All of them have an
// effect, and every case passed before.
pub fn ordinary(size: Size, category_counts: [Int], edit rng: random.Rng) -> List<Case> {
  effects = category_counts.map(count => List.filled_by(count, _ => rng.normal()))
  List.filled_by(size, n => {
    var attributes = Map<Text, Value>(), log_odds = -4.0
    for at, count in category_counts {
      category = rng.below(count)
      attributes["c{at}"] = :category("v{category}")
      log_odds += effects[at][category]
    }

    for at in 0..4 {
      number = rng.float()
      attributes["x{at}"] = :number(number)
      log_odds += number
    }

    passed = rng.chance(1.0 / (1.0 + log_odds.exp()))
    Case { id: "c{n}", attributes, passed, passed_before: true }
  })
}

fn fills_in_time(name: Str, cases: [Case], max_spots: Int, limit: Duration) -> Bool {
  start = Clock.monotonic()
  count = weakspots.find_failures(cases, Options { max_spots }).spots.size
  time = Clock.monotonic() - start
  Console.print("{name}: {count} of {max_spots} spots in {time}, with a limit of {limit}")
  count == max_spots and time <= limit
}

// This takes about a second.
fn time_to_filter(cases: [Case]) -> Duration {
  start = Clock.monotonic()
  var count = 0
  for category in 0..100 {
    value = Value.category("v{category}")
    count += cases.count(case => case.attributes.get("c5") == value)
  }

  time = Clock.monotonic() - start
  Console.print("{count} cases were filtered by category in {time}")
  time
}

fn main() -> u8 {
  var rng = random.new(1)
  cases = ordinary(100_000, [3, 5, 10, 30, 50, 200], edit rng)
  unit = time_to_filter(cases)
  var is_quick = fills_in_time("grid", grid(100), 10, unit * 10)
  is_quick &= fills_in_time("ordinary", cases, 5, unit * 10)
  is_quick &= fills_in_time("ordinary", cases, 20, unit * 40)
  for _ in 0..3 {
    category_counts = List.filled_by(2 + rng.below(3), _ => 20 + rng.below(100))
    drawn = ordinary(50_000, category_counts, edit rng)
    is_quick &= fills_in_time("{category_counts} categories", drawn, 10, unit * 10)
  }

  if is_quick { 0 } else { 1 }
}
