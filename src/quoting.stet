// Prints the caller's names, categories and ids so that they can't be taken for anything else.
import json

// Returns a JSON string. JSON lets through some characters that a terminal would act on, so those
// are escaped too.
pub fn quote(text: Str) -> Text {
  var quoted = ""
  for char in json.quote(text).chars {
    if char.is_unsafe_to_print() {
      for unit in "{char}".to_utf16() { quoted.add("\\u{Int(unit).hex(4)}") }
    } else {
      quoted.push_char(char)
    }
  }

  quoted
}

// Leaves a plain word as it is.
pub fn quote_if_needed(text: Str) -> Text {
  is_plain = not text.is_empty()
    and text.chars.all(
      char => not (char.is_space() or char.is_unsafe_to_print() or char is ',' | '"')
    )
  if is_plain { text } else { quote(text) }
}
