fn cuts_for(numbers: [F64]) -> List<F64> {
  choose(numbers.map(number => (number, Outcome.even)), 10)
}

expect cuts_for([]).is_empty()
  and cuts_for([4.0, 4.0]).is_empty()
  and cuts_for([-0.0, 0.0]).is_empty()

expect cuts_for([80.0, 3.0, 79.0, 3.0]) == [79.0, 80.0]
expect cuts_for([0.4871, 0.5312, 0.5377]) == [0.5, 0.534]
expect cuts_for([-F64.infinity(), 1.5, F64.infinity()]) == [1.5, F64.infinity()]

test "each cut-off splits the numbers in its own way" (any_numbers: List<F64>) {
  numbers = any_numbers.filter(number => not number.is_nan())
  sizes = [0] + cuts_for(numbers).map(cut => numbers.count(number => number < cut))
  for at in 1..sizes.size { expect sizes[at - 1] < sizes[at] < numbers.size }
}

test "many numbers get a few hundred cut-offs, which reach both ends" {
  cuts = cuts_for(List.filled_by(20_000, i => F64(i)))
  expect 256 <= cuts.size < 300 and cuts.first() == 1.0 and cuts.last() == 19_999.0
}

test "a very common number has a cut-off on each side" {
  cuts = cuts_for(List.filled_by(3000, i => F64(i)) + List.filled(3000, 1234.0))
  expect cuts.has(1234.0) and cuts.has(1235.0)
}

test "a narrow weak run has a cut-off at each end" {
  rows = List.filled_by(
    20_000,
    i => (F64(i), if 7001 <= i < 7021 { Outcome.worse } else { Outcome.even }),
  )
  cuts = choose(rows, 10)
  expect cuts.has(7001.0) and cuts.has(7021.0)
}
