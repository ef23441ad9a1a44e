// Checks that a printed report still says what it means when names and ids are odd.
import weakspots { Case, Value }

// Prints a report whose one spot is where `name` has this category. Its examples have these ids.
fn printed(name: Str, category: Str, ids: [Text]) -> Text {
  cases = List.filled_by(120, n => Case {
    id: ids.get(n) else "case-{n}",
    attributes: Map.of_pairs([
      (Text(name), Value.category(if n < 60 { category } else { "other" })),
    ]),
    passed: n >= 60,
  })

  "{weakspots.find_failures(cases, weakspots.Options { max_examples: ids.size })}"
}

test "ids that are addresses are told apart" {
  text = printed("area", "rural", ["1 Mill Road, Bray", "Flat 2\nAshford", "address-3"])
  expect text.lines().last() == `   examples: "1 Mill Road, Bray", "Flat 2\nAshford", address-3`
}

test "an attribute's name doesn't read as two terms" {
  text = printed("unit is missing and area", "rural", [])
  expect text.lines().has(`1. "unit is missing and area" = "rural"`)
}

test "a category can't send commands to a terminal" {
  expect printed("area", "\u{9b}2J\u{202e}", []).lines().has(`1. area = "\u009b2J\u202e"`)
}
