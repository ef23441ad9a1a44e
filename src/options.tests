const ids = List.filled_by(4000, i => "case {i}")

test "about the chosen share of cases is held back" {
  percent = each(1, 30, 50, 99)
  options = Options { held_back_percent: percent }
  expect (ids.count(id => options.holds_back(id)) - 40 * percent).abs() < 100
}

test "another seed holds back other cases" {
  first = Options {}
  second = Options { seed: 1 }
  expect 1900 < ids.count(id => first.holds_back(id) != second.holds_back(id)) < 2100
}
