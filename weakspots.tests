import random
import ./src/helpers { simulated, with_weak_spot }
import ./tests/searching { conditions_in }

test "no cases make an empty report" {
  found = find_failures([])
  expect found.counts == Counts {} and found.spots.is_empty()
  expect "{found}" == """
    Of 0 cases, 0 failed.
    0 conditions were tried on the 0 held back.

    No weak spot was confirmed.
    """
}

test "an invalid case is refused" {
  case = Case { id: "a", attributes: Map(), passed: true }
  expect find_failures([case, case]) fails :duplicate_id("a")
  expect find_regressions([case]) fails :no_previous_result("a")
}

test "an old weakness is a failure, and only a new one is a regression" {
  cases = simulated(
    2000,
    1,
    s => if s.a == 0 or s.b == 0 { 0.5 } else { 0.02 },
    s => if s.a == 0 { 0.5 } else { 0.02 },
  )

  expect conditions_in(find_failures(cases)).sorted() == [`a = "a0"`, `b = "b0"`]
  regressions = find_regressions(cases).spots
  expect not regressions.is_empty()
  expect regressions.all(spot => "{spot.condition}".contains(`b = "b0"`))
}

test "the order of the cases changes nothing but the examples" {
  options = Options { max_examples: 0 }
  var cases = with_weak_spot(1500, 1, s => (s.a == 1 and s.x < 40) or s.y >= 90)
  expected = find_failures(cases, options)
  var rng = random.new(1)
  rng.shuffle(edit cases)
  expect not expected.spots.is_empty() and find_failures(cases, options) == expected
}

test "a decline that's spread evenly only shows in the overall counts" {
  found = find_regressions(simulated(2000, 1, _ => 0.4, _ => 0.02))
  expect found.spots.is_empty() and found.counts.broke > 700
}

test "a printed cut-off separates even extreme or neighboring numbers" {
  (low, high) = each(
    (-F64.infinity(), F64.infinity()),
    (-F64.infinity(), -F64.max_value()),
    (-F64.infinity(), 0.5),
    (F64.max_value(), F64.infinity()),
    (-0.0, F64.from_bits(1)),
    (1.0, 1.0 + F64.epsilon()),
    (0.3, 0.1 + 0.2),
  )

  cases = List.filled_by(200, n => Case {
    id: "{n}",
    attributes: Map.of_pairs([("x", Value.number(if n < 80 { high } else { low }))]),
    passed: n >= 80,
  })

  [spot] = find_failures(cases).spots else panic("there's one spot")
  expect spot.counts == Counts { cases: 80, failed: 80 }
  printed = "{spot.condition}"
  number = printed.trim_prefix("x >= ")
  expect (number.to_float() else number.to_inf_or_nan()) is some(cut) and low < cut <= high
}

test "each weak spot is reported once, and without its parts" {
  cases = with_weak_spot(3000, each(1..=3), s => (s.a == 1 and s.b == 2) or (s.a == 2 and s.c == 0))
  expect conditions_in(find_failures(cases)).sorted()
    == [`a = "a1" and b = "b2"`, `a = "a2" and c = "c0"`]
}
