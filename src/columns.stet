// Lays out one attribute of the searched cases so that a single pass can tally all of its tests.
//
// Each case, or row, gets a code. Code 0 means that it lacks the attribute. Then come a code for
// each stretch between cut-offs, one for all the rare categories, and one for each other category.
// So each test but a set accepts a range of codes, less at most one.
import ./cases { Case, Goal }
import ./conditions { Test }
import ./cuts
import ./runs { Run }
import ./sets { min_category_size }
import ./tally { Tally }
import ./tiers { CategoryTallies, Category }
import ./values { Values, by_attribute }

pub type Outcome = even | worse | better

pub fn Outcome.of(case: Case, goal: Goal) -> Outcome {
  if case.is_harmed(goal) { return :worse }
  if goal == :regressions and case.is_fixed() { :better } else { :even }
}

// A test, and the codes that it accepts, which are those in `from..to` apart from `except`.
pub data Choice { test: Test, from: Size, to: Size, except: Size? = none }

pub fn Choice.accepts(self, code: Size) -> Bool { @from <= code < @to and @except != code }

pub spec fn Choice.fits(self, code_count: Int) -> Bool {
  @from <= @to <= code_count and if @except is some(code) { @from <= code < @to }
}

// A test on a column. It's a Choice, given by its family and its place there, or else the codes of
// a set's categories, in rising order.
pub type Selector = choice(Size, Size) | set(List<Size>)

pub type Column {
  pub readonly attribute: Text,
  pub readonly codes: List<u32>,
  pub readonly code_count: Size,
  // The categories that have codes of their own, in order. Those are the last codes.
  pub readonly names: List<Text>,
  // The choices in a family are variations on one idea, such as `x < 3` and `x < 4`, so the search
  // only pursues the best of them. The first family is always just `present`.
  pub readonly families: List<List<Choice>>,
}
  claim every code in @codes { code < @code_count }
  claim @names.size + 2 <= @code_count
  claim @families.size > 0 and @families[0].size == 1 and @families[0][0].test is :present
  claim every family in @families {
    every choice in family { choice.fits(@code_count) }
  }

// Leaves out each attribute that fewer than `min_rows` cases have, and such a category gets no
// Choice. The result is in order of name, so that ties in the search don't depend on the order of
// the cases.
pub fn of_cases(cases: [Case], outcomes: [Outcome], min_rows: Size) -> List<Column> {
  proved require outcomes.size == cases.size

  claim every column in result { column.codes.size == cases.size }

  var columns = List<Column>()
  for name, values in by_attribute(cases) {
    if values.count >= min_rows { columns.push(Column.new(name, values, outcomes, min_rows)) }
  }

  columns.sort_by(column => column.attribute[..])
  columns
}

fn Column.new(attribute: Str, values: Values, outcomes: [Outcome], min_rows: Size) -> Column {
  proved require values.are_within(outcomes.size)

  claim result.codes.size == outcomes.size

  cut_offs = cuts.choose(values.numbers.map(((row, number)) => (number, outcomes[row])), min_rows)
  min_named_rows = min(min_rows, min_category_size)
  names = values.categories
    .filter_map((name, rows) => if rows.size >= min_named_rows { some(name) } else { none })
    .sorted()
  rare_code = cut_offs.size + 2
  code_count = rare_code + 1 + names.size
  if code_count > 1 << 32 { run_out_of_codes() }

  var codes = List.filled(outcomes.size, u32(0))
  for (row, number) in values.numbers {
    codes[row] = u32(1 + cut_offs.partition_point(cut => cut <= number))
  }

  for name, rows in values.categories {
    code = if rows.size < min_named_rows {
      rare_code
    } else {
      rare_code + 1 + names.partition_point(each => each < name)
    }

    for row in rows { codes[row] = u32(code) }
  }

  var below = List<Choice>(), at_least = List<Choice>(), other_than = List<Choice>()
  for at, cut in cut_offs {
    below.push(Choice { test: :below(cut), from: 1, to: at + 2 })
    at_least.push(Choice { test: :at_least(cut), from: at + 2, to: rare_code })
  }

  var families: List<List<Choice>> = [
    [Choice { test: :present, from: 1, to: code_count }],
    [Choice { test: :missing, from: 0, to: 1 }],
  ]

  // Of two categories, it's plainer to name the other one.
  is_pair = values.numbers.is_empty()
    and values.categories.size == 2
    and values.categories.all((_, rows) => rows.size >= min_rows)
  for at, name in names {
    if values.categories.get(name) is some(rows) and rows.size < min_rows { continue }

    code = rare_code + 1 + at
    families.push([Choice { test: :equals(name), from: code, to: code + 1 }])
    if not is_pair {
      other_than.push(Choice { test: :other_than(name), from: 1, to: code_count, except: code })
    }
  }

  families.append([at_least, below, other_than])
  Column { attribute, codes, code_count, names, families }
}

pub fn Column.first_named_code(self) -> Size { @code_count - @names.size }

pub spec fn Column.has_selector(self, selector: Selector) -> Bool {
  match selector {
    :choice(family, at) => family < @families.size and at < @families[family].size
    :set(codes) => 1 <= codes.size <= @names.size
      and every code in codes { @first_named_code() <= code < @code_count }
  }
}

pub fn Column.accepts(self, selector: Selector, code: Size) -> Bool {
  proved require @has_selector(selector)

  match selector {
    :choice(family, at) => @families[family][at].accepts(code)
    :set(codes) => codes.has(code)
  }
}

pub fn Column.test(self, selector: Selector) -> Test {
  proved require @has_selector(selector)

  match selector {
    :choice(family, at) => @families[family][at].test
    :set(codes) => :one_of(codes.map(code => @names[code - @first_named_code()]))
  }
}

// Returns the test for just the named categories that have these codes. There's none for one that's
// too small by itself.
pub fn Column.selector_for(self, codes: [Size]) -> Selector? {
  claim if result is some(selector) { @has_selector(selector) }

  named = List
    .filled_by(@names.size, at => Size(@first_named_code() + at))
    .filter(code => codes.has(code))
  if named.size >= 2 { return :set(named) }

  code = try named.first()
  @find_choice(choice => choice.test is :equals(_) and choice.from == code)
}

// Returns the runs of numbers that stand out among the histogram's rows.
pub fn Column.striking_runs(self, histogram: Histogram, min_rows: Size) -> List<Run> {
  proved require histogram.code_count() == @code_count

  claim every run in result { run.from <= run.to <= @code_count }

  runs.striking(histogram, Run { from: 1, to: @first_named_code() - 1 }, min_rows)
}

// Returns the `>=` and the `<` that pick out a run, unless it reaches one end of the numbers.
pub fn Column.ends_of(self, run: Run) -> (Selector, Selector)? {
  claim if result is some((low, high)) { @has_selector(low) and @has_selector(high) }

  low = try @find_choice(choice => choice.test is :at_least(_) and choice.from == run.from)
  high = try @find_choice(choice => choice.test is :below(_) and choice.to == run.to)
  (low, high)
}

fn Column.find_choice(self, is_wanted: pure fn(Choice) -> Bool) -> Selector? {
  claim if result is some(selector) { @has_selector(selector) }

  for family, choices in @families {
    if choices.find_where(is_wanted) is some(at) { return :choice(family, at) }
  }

  none
}

// It would take billions of cases to get here. Wider codes would double the size of every column.
pub fn run_out_of_codes() -> never { panic("an attribute has too many values for a 32-bit code") }

// Holds, for each code, the tally of the rows whose codes are lower.
pub type Histogram { running: List<Tally> }
  claim @running.size > 0
  claim every to in 0..@running.size {
    every from in 0..=to { @running[to].includes(@running[from]) }
  }

pub spec fn Histogram.code_count(self) -> Int { @running.size - 1 }

pub fn Column.histogram(self, rows: [Size], outcomes: [Outcome]) -> Histogram {
  proved require outcomes.size == @codes.size and every row in rows { row < @codes.size }

  claim result.code_count() == @code_count

  var bins = List.filled(@code_count, [0; 3])
  for at, row in rows {
    invariant every bin in bins {
      0 <= bin[0] <= at and 0 <= bin[1] <= at and 0 <= bin[2] <= at
    }

    invariant bins.sum(bin => bin[0] + bin[1] + bin[2]) == at

    bins[@codes[row]][Int(outcomes[row])] += 1
  }

  var total = Tally {}, running: List<Tally> = [total]
  for code, bin in bins {
    invariant total.cases == bins[..code].sum(each => each[0] + each[1] + each[2])
    invariant running.size == code + 1 and running[code] == total
    invariant every to in 0..running.size {
      every from in 0..=to { running[to].includes(running[from]) }
    }

    total.cases += bin.sum()
    total.worse += bin[Int(Outcome.worse)]
    total.better += bin[Int(Outcome.better)]
    running.push(total)
  }

  Histogram { running }
}

// Gives each stretch of the outcomes a code. A new one begins at each of the rising `starts`.
pub fn Histogram.of_stretches(outcomes: [Outcome], starts: [Int]) -> Histogram {
  proved require starts.size < outcomes.size and every start in starts { start <= outcomes.size }

  claim result.code_count() == starts.size + 1

  var total = Tally {}, running: List<Tally> = [total]
  for code in 0..starts.size + 1 {
    invariant total.cases <= outcomes.size
    invariant running.size == code + 1 and running[code] == total

    end = starts.get(code) else outcomes.size
    while total.cases < end {
      decreases end - total.cases

      total.worse += Int(outcomes[total.cases] == :worse)
      total.better += Int(outcomes[total.cases] == :better)
      total.cases += 1
    }

    running.push(total)
  }

  Histogram { running }
}

pub fn Histogram.total(self) -> Tally { @running[@running.size - 1] }

pub fn Histogram.tally(self, choice: Choice) -> Tally {
  proved require choice.fits(@code_count())

  claim @total().includes(result)

  in_range = @between(choice.from, choice.to)
  if choice.except is some(code) { in_range.without(@between(code, code + 1)) } else { in_range }
}

pub fn Column.category_tallies(self, histogram: Histogram) -> CategoryTallies {
  proved require histogram.code_count() == @code_count

  claim result.is_valid()

  var categories = List<Category>()
  for code in @first_named_code()..@code_count {
    invariant tiers.fit_in(categories, histogram.running[code])

    tally = histogram.between(code, code + 1)
    if tally.cases >= min_category_size { categories.push(Category { code, tally }) }
  }

  CategoryTallies { whole: histogram.total(), categories }
}

pub fn Histogram.between(self, from: Size, to: Size) -> Tally {
  proved require from <= to < @running.size

  @running[to].without(@running[from])
}
