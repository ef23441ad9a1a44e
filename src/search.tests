import ./helpers { simulated, with_weak_spot }

fn proposed(cases: [Case], goal: Goal = :failures) -> List<Text> {
  propose(cases, goal, Options {}).map(condition => "{condition}")
}

test "a lead is proposed along with its promising parts" {
  cases = with_weak_spot(1000, 1, s => s.a == 1 and s.b == 2)
  expect proposed(cases) == [`a = "a1" and b = "b2"`, `a = "a1"`, `b = "b2"`]
}

test "a large weak spot doesn't crowd out a small one" {
  cases = with_weak_spot(3000, 1, s => s.a == 0 or (s.a == 1 and s.b == 2 and s.c == 0))
  expect proposed(cases)[..2] == [`a = "a0"`, `a = "a1" and b = "b2" and c = "c0"`]
}

test "nothing is proposed when every case has the same result" {
  failure_chance = each(0.0, 1.0)
  cases = simulated(300, 1, _ => failure_chance, _ => 0.0)
  expect proposed(cases, each(Goal.all)).is_empty()
}
