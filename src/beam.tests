import ./helpers { Block, cases_of }

fn explored(blocks: [Block], options: Options = Options {}) -> List<Text> {
  table = Table.new(cases_of(blocks), :failures, 10)
  beam = Beam { table, options, min_rows: 10 }
  beam.explore(table.all_rows).map(candidate => "{table.condition(candidate.clauses)}")
}

test "a combination comes before its parts, unless it has too many terms" {
  blocks = [
    Block { attributes: "area=rural kind=flat", size: 20, failed: 19 },
    Block { attributes: "area=rural kind=house", size: 50, failed: 1 },
    Block { attributes: "area=urban kind=flat", size: 60, failed: 1 },
  ]

  singles: List<Text> = [`area = "rural"`, `kind = "flat"`]
  expect explored(blocks) == [`area = "rural" and kind = "flat"`] + singles
  expect explored(blocks, Options { max_terms: 1 }) == singles
}

test "a combination is found though neither of its terms shows anything alone" {
  found = explored([
    Block { attributes: "a=on b=on", size: 30, failed: 30 },
    Block { attributes: "a=on b=off", size: 30, failed: 0 },
    Block { attributes: "a=off b=on", size: 30, failed: 0 },
    Block { attributes: "a=off b=off", size: 30, failed: 30 },
  ])

  expect found.sorted() == [`a = "off" and b = "off"`, `a = "on" and b = "on"`]
}

test "a mild trend doesn't hide a severe extreme" {
  found = explored([
    Block { attributes: "size=1", size: 1000, failed: 0 },
    Block { attributes: "size=2", size: 1000, failed: 80 },
    Block { attributes: "size=3", size: 20, failed: 5 },
  ])

  expect found == ["size >= 3"]
}

test "a small group is pruned" {
  found = explored([
    Block { attributes: "size=1", size: 100, failed: 0 },
    Block { attributes: "size=2", size: 9, failed: 9 },
  ])

  expect found.is_empty()
}
