test "a difference of exactly the gap is enough, and a smaller one isn't" {
  other = Tally { cases: 1000, worse: 200 }
  expect Tally { cases: 10, worse: 3 }.exceeds(other, 0.1)
  expect not Tally { cases: 10, worse: 3 }.exceeds(other, 0.1001)
  expect Tally { cases: 10, worse: 3, better: 2 }.reaches(0.1)
  expect not Tally { cases: 10, worse: 3, better: 2 }.reaches(0.1001)
}

test "nothing is worse or better than an empty group" {
  all_failed = Tally { cases: 10, worse: 10 }
  expect not all_failed.exceeds(Tally {}, 0.1) and not Tally {}.exceeds(all_failed, 0.1)
}
