// Builds cases and conditions from short descriptions.
import ./cases { Case, Value }
import ./conditions { Condition, Term }

// Reads attributes such as "area=rural length=12".
pub fn attributes(description: Str) -> Map<Text, Value> {
  var found = Map<Text, Value>()
  for word in description.words() {
    (name, rest) = word.cut('=')
    value = rest else panic("an attribute is written as name=value")
    found[name] = if value.to_float() is some(number) { :number(number) } else { :category(value) }
  }

  found
}

// Reads a condition such as "area=rural kind=flat", whose terms are all about categories.
pub fn condition(description: Str) -> Condition {
  terms = attributes(description).map((attribute, value) => {
    :category(category) = value else panic("only categories can be compared with =")
    Term { attribute, test: :equals(category) }
  })

  Condition { terms }
}

// Cases with the same attributes. The first ones fail now but passed before, the next `fixed` did
// the opposite, and the others pass in both versions.
pub data Block { attributes: Text, size: Int, failed: Int, fixed: Int = 0 }

pub fn cases_of(blocks: [Block]) -> List<Case> {
  var cases = List<Case>()
  for block in blocks {
    shared_attributes = attributes(block.attributes)
    for at in 0..block.size {
      cases.push(Case {
        id: "{cases.size}",
        attributes: shared_attributes,
        passed: at >= block.failed,
        passed_before: not (block.failed <= at < block.failed + block.fixed),
      })
    }
  }

  cases
}
