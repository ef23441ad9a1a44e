import ./helpers { Block, cases_of, simulated, with_weak_spot }

fn proposed(cases: [Case], goal: Goal = :failures) -> List<Text> {
  propose(cases, goal, Options {}).map(condition => "{condition}")
}

test "a lead is proposed along with its promising parts" {
  cases = with_weak_spot(1000, 1, s => s.a == 1 and s.b == 2)
  expect proposed(cases) == [`a = "a1" and b = "b2"`, `a = "a1"`, `b = "b2"`]
}

test "a large weak spot doesn't crowd out a small one" {
  cases = with_weak_spot(3000, 1, s => s.a == 0 or (s.a == 1 and s.b == 2 and s.c == 0))
  expect proposed(cases)[..2] == [`a = "a0"`, `a = "a1" and b = "b2" and c = "c0"`]
}

test "nothing is proposed when every case has the same result" {
  failure_chance = each(0.0, 1.0)
  cases = simulated(300, 1, _ => failure_chance, _ => 0.0)
  expect proposed(cases, each(Goal.all)).is_empty()
}

test "a worse spot inside a large one is found, and so is the large one" {
  cases =
    simulated(3000, 1, s => if s.a != 0 { 0.03 } else if s.b == 0 { 0.95 } else { 0.5 }, _ => 0.0)
  found = proposed(cases)
  expect found.has(`a = "a0" and b = "b0"`) and found.has(`a = "a0"`)
}

test "a cut-off that only fits noise gives way to the attribute's presence" {
  cases = cases_of([
    Block { attributes: "unit=1", size: 50, failed: 46 },
    Block { attributes: "unit=2", size: 1, failed: 0 },
    Block { attributes: "", size: 200, failed: 4 },
  ])

  expect proposed(cases) == ["unit is present"]
}

test "a range of numbers is found as two terms" {
  cases = with_weak_spot(2000, 1, s => 40 <= s.x < 60)
  expect proposed(cases)[0] == "x >= 40 and x < 60"
}

test "a condition rules out at most one of an attribute's categories" {
  rare = List.filled_by(40, n => Block { attributes: "kind=rare{n}", size: 2, failed: 2 })
  common = ["a", "b"].map(kind => Block { attributes: "kind={kind}", size: 100, failed: 0 })
  expect proposed(cases_of(rare + common)) == [`kind != "a"`]
}

test "a != stays if the = would be no worse than its own simpler part" {
  rural_houses = each(10, 600)
  cases = cases_of([
    Block { attributes: "area=rural kind=flat", size: 300, failed: 285 },
    Block { attributes: "area=rural kind=house", size: rural_houses, failed: 0 },
    Block { attributes: "area=urban kind=flat", size: 2000, failed: 20 },
    Block { attributes: "area=suburban kind=house", size: 900, failed: 9 },
  ])

  area = if rural_houses == 10 { `area != "urban"` } else { `area = "rural"` }
  expect proposed(cases)[0] == "{area} and kind = \"flat\""
}

test "a != stays if the = would lose even one case" {
  cases = cases_of([
    Block { attributes: "area=rural kind=flat", size: 300, failed: 285 },
    Block { attributes: "area=suburban kind=flat", size: 1, failed: 1 },
    Block { attributes: "area=rural kind=house", size: 600, failed: 6 },
    Block { attributes: "area=urban kind=flat", size: 2000, failed: 20 },
    Block { attributes: "area=suburban kind=house", size: 900, failed: 9 },
  ])

  expect proposed(cases)[0] == `area != "urban" and kind = "flat"`
}

test "a part is proposed with =, even if its lead can't be" {
  cases = cases_of([
    Block { attributes: "area=rural kind=flat lift=no", size: 300, failed: 285 },
    Block { attributes: "area=rural kind=flat lift=yes", size: 600, failed: 6 },
    Block { attributes: "area=rural kind=house lift=no", size: 10, failed: 0 },
    Block { attributes: "area=rural kind=house lift=yes", size: 2000, failed: 20 },
    Block { attributes: "area=urban kind=flat lift=no", size: 2000, failed: 20 },
    Block { attributes: "area=suburban kind=house lift=no", size: 900, failed: 9 },
  ])

  found = proposed(cases)
  expect found[0] == `area != "urban" and kind = "flat" and lift = "no"`
  expect found.has(`area = "rural" and kind = "flat"`)
  expect not found.has(`area != "urban" and kind = "flat"`)
}
