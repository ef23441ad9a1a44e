// Sorts the searched cases, or rows, by their attributes' values.

must not panic

import ./cases { Case }

// The rows that have each of an attribute's values.
pub data Values {
  count: Size = 0,
  numbers: List<(Size, F64)> = [],
  categories: Map<Text, List<Size>> = Map(),
}

pub spec fn Values.are_within(self, row_count: Int) -> Bool {
  (every entry in @numbers { entry.0 < row_count }) and every _, rows in @categories {
    every row in rows { row < row_count }
  }
}

// Returns the values of each attribute, by its name.
pub fn by_attribute(cases: [Case]) -> Map<Str, Values> {
  claim every _, values in result { values.are_within(cases.size) }

  var attributes = Map<Str, Values>()
  for row, case in cases {
    invariant every _, seen in attributes { seen.are_within(cases.size) and seen.count <= row }

    for name, value in case.attributes {
      invariant every _, seen in attributes { seen.are_within(cases.size) }
      invariant every key, seen in attributes {
        seen.count <= if _rest.has(key) { row } else { row + 1 }
      }

      edit values = attributes.get_or_insert_by(name, () => Values {})
      values.count += 1
      match value {
        :number(number) => values.numbers.push((row, number))
        :category(category) => values.categories.get_or_insert(category, []).push(row)
      }
    }
  }

  attributes
}
