// Checks that a printed report still says what it means when names and ids are odd.
import json
import weakspots { Case, Value }

// Prints a report whose one spot is where `name` has this category. Its examples have these ids.
fn printed(name: Str, category: Str, ids: [Text]) -> Text {
  cases = List.filled_by(120, n => Case {
    id: ids.get(n) else "{ids.join("")}-{n}",  // This is longer than any of the given ones.
    attributes: Map.of_pairs([
      (Text(name), Value.category(if n < 60 { category } else { "not {category}" })),
    ]),
    passed: n >= 60,
  })

  "{weakspots.find_failures(cases, weakspots.Options { max_examples: ids.size })}"
}

test "ids that are addresses are told apart" {
  text = printed("area", "rural", ["1 Mill Road, Bray", "Flat 2\nAshford", "address-3"])
  expect text.lines().last() == `   examples: "1 Mill Road, Bray", "Flat 2\nAshford", address-3`
}

test "an attribute's name doesn't read as two terms" {
  text = printed("unit is missing and area", "rural", [])
  expect text.lines().has(`1. "unit is missing and area" = "rural"`)
}

test "a category can't send commands to a terminal" {
  expect printed("area", "\u{9b}2J\u{202e}", []).lines().has(`1. area = "\u009b2J\u202e"`)
}

test "an entry's name and category are quoted as in a condition" {
  categories: List<Text> = ["a \"b\"", "c\n\u{202e}\u{200e}", "d", "e"]
  cases = List.filled_by(400, n => Case {
    id: "{n}",
    attributes: Map<Text, Value>.of_pairs([("street name", :category(categories[n / 100]))]),
    passed: n >= 200,
  })

  lines = "{weakspots.find_failures(cases)}".lines().map(line => Text(line))
  expect lines[3] == `1. "street name" in ("a \"b\"", "c\n\u202e\u200e")`
  expect lines[7].starts_with(`   with "street name" = "a \"b\""  `)
  expect lines[8].starts_with(`   with "street name" = "c\n\u202e\u200e"  `)
}

// Reads a word or a JSON string from the start of the text, and returns it with what follows.
fn read_name(text: Str) -> (Text, Text) {
  if not text.starts_with("\"") {
    end = text.bytes.find_where(byte => byte is ' ' | ',') else text.size
    return (text[..end], text[end..])
  }

  var at = 1
  while text[at] != '"' {
    at += if text[at] == '\\' { 2 } else { 1 }
  }

  (json.unquote(text[..at + 1]) else panic("it isn't a JSON string"), text[at + 1..])
}

const odd_pieces: List<Text> = [
  "",
  " ",
  ",",
  "\"",
  "\\",
  "\n",
  "\u{1b}",
  "\u{7f}",
  "\u{2028}",
  "\u{202e}",
  "\u{10fe80}",
  "é",
]

type Piece = Int where 0 <= it < 12

test "any name, category and id reads back from a report, which is safe to print" (
  start: Text,
  pieces: [Piece; 2],
) {
  odd = start + pieces.map(piece => odd_pieces[piece]).join("")
  lines = printed(odd, odd, [odd, "{odd}2"]).lines().map(line => Text(line))
  expect lines.size == 8
  expect lines.all(line => not line.char_list().any(char => char.is_unsafe_to_print()))

  (name, test) = read_name(lines[3].trim_prefix("1. "))
  expect name == odd and read_name(test.trim_prefix(" = ")) == (odd, "")
  (id, others) = read_name(lines[7].trim_prefix("   examples: "))
  expect id == odd and read_name(others.trim_prefix(", ")) == ("{odd}2", "")

  case = Case { id: odd, attributes: Map.of_pairs([(odd, Value.number(F64.nan()))]), passed: true }
  _ = weakspots.find_failures([case]) catch invalid {
    expect not "{invalid}".char_list().any(char => char.is_unsafe_to_print())
    return
  }

  panic("the case wasn't refused")
}
