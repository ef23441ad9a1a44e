import ./conditions { Condition }
import ./helpers { Block, cases_of, condition, conditions_of, set_of, spots_among }

test "a set takes the place of its pieces, unless one of them is clearly worse" {
  c_failed = each(170, 140)
  cases = cases_of([
    Block { attributes: "kind=a", size: 200, failed: 180 },
    Block { attributes: "kind=b", size: 200, failed: 180 },
    Block { attributes: "kind=c", size: 200, failed: c_failed },
    Block { attributes: "kind=fine", size: 1000, failed: 10 },
  ])

  pieces: List<Condition> = [set_of("kind", "a b"), condition("kind=c")]
  whole: List<Condition> = [set_of("kind", "a b c")]
  expect conditions_of(spots_among(cases, pieces + whole))
    == if c_failed == 170 { whole } else { pieces }
}
