// Times both searches on made-up cases with 20 attributes and three weak spots. Its argument is the
// number of cases.
import random
import weakspots { Case, Value }

fn random_case(id: Str, edit rng: random.Rng) -> Case {
  numbers = List.filled_by(10, _ => rng.float())

  // The categories have from 2 to 1,024 values.
  categories = List.filled_by(10, at => rng.below(2 << at))
  var attributes = Map<Text, Value>()
  for at, number in numbers { attributes["n{at}"] = :number(number) }
  for at, category in categories { attributes["c{at}"] = :category("v{category}") }

  was_weak = categories[4] == 7 or (numbers[0] >= 0.9 and categories[1] == 2)
  is_weak = was_weak or (numbers[1] < 0.2 and numbers[2] >= 0.7 and categories[2] == 0)
  luck = rng.float()
  Case {
    id,
    attributes,
    passed: luck >= if is_weak { 0.8 } else { 0.03 },
    passed_before: luck >= if was_weak { 0.8 } else { 0.03 },
  }
}

fn main() -> u8 {
  size = Env.args().first().map(arg => arg.to_int() else 0) else 100_000
  if size < 1 {
    Log.line("usage: bench [NUMBER_OF_CASES]")
    return 2
  }

  var rng = random.new(1)
  cases = List.filled_by(size, at => random_case("{at}", edit rng))
  for goal in weakspots.Goal.all {
    start = Clock.monotonic()
    report = match goal {
      :failures => weakspots.find_failures(cases)
      :regressions => weakspots.find_regressions(cases)
    }

    Console.print("{goal.name}: {report.proposal_count} proposals in {Clock.monotonic() - start}")
    for spot in report.spots { Console.print("  {spot.condition}") }
  }

  0
}
