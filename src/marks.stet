// Marks say something of each case, such as whether it meets a condition. Looking up a case's
// attributes is slow, and a proposal is counted many times, so that's only done once for each term.

must not panic

import ./cases { Case }
import ./conditions { Condition, Term }

// Whether just the cases that pass the test are marked.
pub spec fn agree(marks: [Bool], cases: [Case], test: fn(Case) -> Bool) -> Bool {
  marks.size == cases.size and every row, case in cases { marks[row] == test(case) }
}

pub fn both(a: [Bool], b: [Bool]) -> List<Bool> {
  proved require a.size == b.size

  List.filled_by(a.size, row => a[row] & b[row])
}

pub fn without(a: [Bool], b: [Bool]) -> List<Bool> {
  proved require a.size == b.size

  List.filled_by(a.size, row => a[row] & (not b[row]))
}

// The marks for each term of some conditions, and for an `=` on each category in their sets.
pub data Marker { terms: List<Term>, marks: List<List<Bool>> }

pub spec fn Marker.is_for(self, cases: [Case]) -> Bool {
  @marks.size == @terms.size
    and every at, term in @terms { agree(@marks[at], cases, case => term.matches(case)) }
}

pub fn Marker.new(cases: [Case], conditions: [Condition]) -> Marker {
  claim result.is_for(cases)

  var terms = List<Term>()
  for condition in conditions {
    for term in condition.terms {
      _ = terms.push_unique(term)
      :one_of(categories) = term.test else continue
      for category in categories {
        _ = terms.push_unique(Term { attribute: term.attribute, test: :equals(category) })
      }
    }
  }

  // With the loops this way round, each case is only fetched from memory once.
  var marks = List.filled(terms.size, List<Bool>())
  for row, case in cases {
    for at, term in terms {
      // The terms before this one have a mark for the case.
      invariant marks.size == terms.size and every other in 0..terms.size {
        agree(marks[other], cases[..row + Int(other < at)], each => terms[other].matches(each))
      }

      marks[at].push(term.matches(case))
    }
  }

  Marker { terms, marks }
}

// Marks the cases that meet the condition. That's only quick if the marker has its terms.
pub fn Marker.mark(self, cases: [Case], condition: Condition) -> List<Bool> {
  proved require @is_for(cases)

  claim agree(result, cases, case => condition.matches(case))

  var marks = List.filled(cases.size, true)
  for term in condition.terms { marks = @narrow(cases, marks, term) }

  marks
}

// Keeps the marks of just the cases that meet the term.
pub fn Marker.narrow(self, cases: [Case], marks: [Bool], term: Term) -> List<Bool> {
  proved require @is_for(cases) and marks.size == cases.size

  claim result.size == cases.size
  claim every row, case in cases { result[row] == (marks[row] and term.matches(case)) }

  known = @terms.find(term) else return both(marks, cases.map(case => term.matches(case)))
  both(marks, @marks[known])
}

pub spec fn marked(cases: [Case], marks: [Bool]) -> [Case] {
  if cases.size == 0 { return [] }
  last = cases.size - 1
  earlier = marked(cases[..last], marks)
  if marks.get(last) == true { earlier + [cases[last]] } else { earlier }
}

pub proof fn marked_is_filter(cases: [Case], marks: [Bool], test: fn(Case) -> Bool) {
  require marks.size >= cases.size and every row, case in cases { marks[row] == test(case) }

  claim identical(marked(cases, marks), cases.filter(test))

  if cases.size > 0 { marked_is_filter(cases[..cases.size - 1], marks, test) }
}

pub proof fn marked_is_two_filters(
  cases: [Case],
  marks: [Bool],
  first: fn(Case) -> Bool,
  second: fn(Case) -> Bool,
) {
  require marks.size >= cases.size
  require every row, case in cases { marks[row] == (first(case) and second(case)) }

  claim identical(marked(cases, marks), cases.filter(first).filter(second))

  if cases.size > 0 {
    marked_is_two_filters(cases[..cases.size - 1], marks, first, second)
  }
}

pub proof fn fewer_marks_filter(
  cases: [Case],
  marks: [Bool],
  fewer: [Bool],
  test: fn(Case) -> Bool,
) {
  require marks.size >= cases.size and fewer.size >= cases.size
  require every row, case in cases { fewer[row] == (marks[row] and test(case)) }

  claim identical(marked(cases, fewer), marked(cases, marks).filter(test))

  if cases.size > 0 {
    fewer_marks_filter(cases[..cases.size - 1], marks, fewer, test)
  }
}
