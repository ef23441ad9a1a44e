// Tries every way to draw a group of this size, where each case has a harm of 1, -1 or 0.
fn by_trying_every_draw(group: Tally, whole: Tally) -> F64 {
  harms = List.filled(whole.worse, 1) + List.filled(whole.better, -1)
  var draws = 0, as_bad = 0
  for drawn in 0..1 << whole.cases {
    if drawn.count_ones() != group.cases { continue }
    var harm = 0
    for at, each in harms { harm += each * ((drawn >> at) & 1) }
    draws += 1
    if harm >= group.worse - group.better { as_bad += 1 }
  }

  F64(as_bad) / F64(draws)
}

type Few = Int where 0 <= it <= 2

test "the chance of standing out is the share of all draws that are as bad" (
  inside: [Few; 3],
  outside: [Few; 3],
) {
  group = Tally { cases: inside.sum(), worse: inside[0], better: inside[1] }
  whole = Tally {
    cases: group.cases + outside.sum(),
    worse: group.worse + outside[0],
    better: group.better + outside[1],
  }

  expect of_standing_out(group, whole).is_near(by_trying_every_draw(group, whole), 1e-12)
}

fn is_close(chance: F64, exact: F64) -> Bool { (chance / exact).is_near(1.0, 1e-8) }

// The expected values in the next two tests were worked out with exact fractions.
test "the chance of standing out is right for large groups" {
  examples = [
    (
      Tally { cases: 15, worse: 6, better: 0 },
      Tally { cases: 100000, worse: 1000, better: 0 },
      4.5658266084e-09,
    ),
    (
      Tally { cases: 2000, worse: 230, better: 0 },
      Tally { cases: 10000, worse: 1000, better: 0 },
      7.6094198939e-03,
    ),
    (
      Tally { cases: 2000, worse: 190, better: 0 },
      Tally { cases: 10000, worse: 1000, better: 0 },
      8.0879140959e-01,
    ),
    (
      Tally { cases: 200, worse: 190, better: 0 },
      Tally { cases: 5000, worse: 400, better: 0 },
      5.1926046618e-215,
    ),
    (
      Tally { cases: 300, worse: 60, better: 20 },
      Tally { cases: 4000, worse: 400, better: 450 },
      8.7139118096e-09,
    ),
    // These have so many better cases that the sum leaves out the implausible draws.
    (
      Tally { cases: 2000, worse: 550, better: 400 },
      Tally { cases: 6000, worse: 1500, better: 1500 },
      3.4051735854e-09,
    ),
    (
      Tally { cases: 2000, worse: 470, better: 500 },
      Tally { cases: 6000, worse: 1500, better: 1500 },
      8.8123359952e-01,
    ),
  ]

  for (group, whole, exact) in examples { expect is_close(of_standing_out(group, whole), exact) }
}

test "the chance of worsening is that of tossing as many heads" {
  examples = [
    (0, 0, 1.0),
    (5, 0, 0.03125),
    (8, 2, 0.0546875),
    (2, 8, 0.9892578125),
    (1100, 1000, 0.0153603539321),
    (3, 3000, 1.0),
  ]

  for (worse, better, exact) in examples {
    expect is_close(of_worsening(Tally { cases: 5000, worse, better }), exact)
  }
}

// The variances for these were found by a numerical search for the likeliest one.
test "the chance of outpacing is that of the score test" {
  examples = [
    (
      Tally { cases: 30, worse: 21, better: 9 },
      Tally { cases: 430, worse: 101, better: 9 },
      1.8023526214e-01,
    ),
    (
      Tally { cases: 300, worse: 60, better: 20 },
      Tally { cases: 4000, worse: 400, better: 450 },
      3.3443616424e-07,
    ),
    (
      Tally { cases: 40, worse: 38, better: 0 },
      Tally { cases: 440, worse: 46, better: 0 },
      2.0856731094e-09,
    ),
    (
      Tally { cases: 200, worse: 0, better: 0 },
      Tally { cases: 1000, worse: 0, better: 400 },
      1.5875770445e-37,
    ),
    (
      Tally { cases: 50, worse: 5, better: 20 },
      Tally { cases: 500, worse: 100, better: 60 },
      9.9998814183e-01,
    ),
    (Tally { cases: 10 }, Tally { cases: 20 }, 1.0),
    (Tally { cases: 10, worse: 10 }, Tally { cases: 20, worse: 20 }, 1.0),
  ]

  for (group, whole, expected) in examples { expect is_close(of_outpacing(group, whole), expected) }
}
