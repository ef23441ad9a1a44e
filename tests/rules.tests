// Checks whole reports against the rules, through the public interface and by plain filtering.
import random
import weakspots { BreakdownEntry, Case, Condition, Goal, Options, Report, Value }
import /src/evidence { Evidence }
import /src/helpers { counted, simulated, with_weak_spot }
import /src/tally { Tally }
import ./searching { conditions_in, search }

type Level = Int where 0 <= it <= 2
type Quarters = Int where 0 <= it <= 4
type BlockSize = Int where 1 <= it <= 40
type MinSize = Int where 1 <= it <= 40
type Cell = absent | letter(Level) | number(Level)

// Cases with the same attributes, and the same chances of failing now and before.
data Block { cells: [Cell; 3], size: BlockSize, now: Quarters, before: Quarters }

fn cases_of(blocks: [Block]) -> List<Case> {
  var rng = random.new(1), cases = List<Case>()
  for block in blocks {
    var attributes = Map<Text, Value>()
    for at, cell in block.cells {
      match cell {
        :absent => {}
        :letter(level) => attributes["x{at}"] = :category("v{level}")
        :number(level) => attributes["x{at}"] = :number(F64(level))
      }
    }

    for _ in 0..10 + block.size {
      passed = rng.below(4) >= block.now
      cases.push(Case {
        id: "{cases.size}",
        attributes,
        passed,
        passed_before: rng.below(4) >= block.before,
      })
    }
  }

  cases
}

fn rate(cases: [Case], goal: Goal) -> F64 {
  counts = counted(cases)
  allowed = if goal == :regressions { counts.failed_before } else { 0 }
  F64(counts.failed - allowed) / F64(counts.cases)
}

fn is_clearly_worse(group: [Case], other: [Case], goal: Goal) -> Bool {
  rate(group, goal) - rate(other, goal) >= 0.1 - 1e-12
}

fn held_back(cases: [Case], options: Options) -> List<Case> {
  cases.filter(case => options.holds_back(case.id))
}

fn searched(cases: [Case], options: Options) -> List<Case> {
  cases.filter(case => not options.holds_back(case.id))
}

// The condition's terms, without their cut-offs.
fn shape(condition: Condition) -> List<Text> {
  condition.terms
    .map(term => match term.test {
      :below(_) => "{term.attribute} <"
      :at_least(_) => "{term.attribute} >="
      else => "{term}"
    })
    .sorted()
}

// `inside`, `new` and `left` are the condition's searched cases.
fn has_fair_sets(
  condition: Condition,
  inside: [Case],
  new: [Case],
  left: [Case],
  goal: Goal,
  options: Options,
) -> Bool {
  condition.terms.all(term => {
    :one_of(categories) = term.test else return true
    2 <= categories.size <= options.max_categories
      and Set.of(categories).keys().sorted() == categories
      and condition.terms.count(other => other.attribute == term.attribute) == 1
      and categories.all(category => {
        value = Value.category(category)
        own = new.filter(case => case.attributes.get(term.attribute) == value)
        inside.count(case => case.attributes.get(term.attribute) == value) >= 5
          and is_clearly_worse(own, left, goal)
          and (goal == :failures or rate(own, goal) >= 0.1 - 1e-12)
      })
  })
}

// `inside` has the condition's cases.
fn breakdown_of(
  condition: Condition,
  inside: [Case],
  goal: Goal,
  options: Options,
) -> List<BreakdownEntry> {
  var entries = List<BreakdownEntry>()
  for term in condition.terms {
    :one_of(categories) = term.test else continue
    var groups = categories.sorted().map(category => {
      (category, inside.filter(case => case.attributes[term.attribute] == :category(category)))
    })

    groups.retain(group => group.1.size >= options.min_size)
    groups.sort_with((a, b) => rate(a.1, goal) > rate(b.1, goal))
    for (category, group) in groups {
      entries.push(BreakdownEntry {
        attribute: term.attribute,
        category,
        counts: counted(group),
        held_back: counted(held_back(group, options)),
      })
    }
  }

  entries
}

fn chance_of_new(new: [Case], remaining: [Case], goal: Goal) -> F64 {
  group = Tally.of(counted(new), goal)
  Evidence {
    goal,
    group,
    uncovered: Tally.of(counted(remaining), goal),
    new: group,
  }.chance_of_new()
}

// Checks the rules that depend on a spot's place. `remaining` has the cases in no spot above that
// place, and `shapes` are those of the spots above it.
fn could_take_place(
  condition: Condition,
  inside: [Case],
  remaining: [Case],
  shapes: [List<Text>],
  report: Report,
  options: Options,
) -> Bool {
  goal = report.goal
  new = remaining.filter(case => condition.matches(case))
  left = remaining.filter(case => not condition.matches(case))
  held_back_new = held_back(new, options)
  held_back_chance = chance_of_new(held_back_new, held_back(remaining, options), goal)
  min(new.size, left.size) >= options.min_size
    and is_clearly_worse(new, left, goal)
    and is_clearly_worse(held_back_new, held_back(left, options), goal)
    and (goal == :failures or min(rate(new, goal), rate(held_back_new, goal)) >= 0.1 - 1e-12)
    and held_back_chance * F64(report.proposal_count) <= options.significance
    and chance_of_new(new, remaining, goal) <= options.significance
    and (not shapes.has(shape(condition)) or 2 * new.size >= inside.size)
    and has_fair_sets(
      condition,
      searched(inside, options),
      searched(new, options),
      searched(left, options),
      goal,
      options,
    )
}

fn keeps_the_rules(cases: [Case], goal: Goal, options: Options) -> Bool {
  var uncovered = copy cases, places = List<(F64, List<Case>)>(), shapes = List<List<Text>>()
  report = search(cases, goal, options)
  for spot in report.spots {
    inside = cases.filter(case => spot.condition.matches(case))
    outside = cases.filter(case => not spot.condition.matches(case))
    new = uncovered.filter(case => spot.condition.matches(case))
    left = uncovered.filter(case => not spot.condition.matches(case))
    for (group, counts, held_back_counts) in [
      (inside, spot.counts, spot.held_back),
      (outside, spot.rest, spot.held_back_rest),
      (new, spot.new, spot.held_back_new),
      (left, spot.left, spot.held_back_left),
    ] {
      if counts != counted(group) or held_back_counts != counted(held_back(group, options)) {
        return false
      }

      if group.size < options.min_size { return false }
    }

    if not (is_clearly_worse(new, left, goal)
        and is_clearly_worse(held_back(new, options), held_back(left, options), goal)) {
      return false
    }

    for group in [inside, held_back(inside, options), new, held_back(new, options)] {
      if goal == :regressions and rate(group, goal) < 0.1 - 1e-12 { return false }
    }

    for at, (earlier_rate, remaining) in places {
      if rate(inside, goal) > earlier_rate
          and could_take_place(spot.condition, inside, remaining, shapes[..at], report, options) {
        return false
      }
    }

    harmed =
      new.filter(case => not case.passed and (goal == :failures or case.passed_before == true))
    if spot.examples != harmed.first_items(options.max_examples) { return false }

    if not has_fair_sets(
      spot.condition,
      searched(inside, options),
      searched(new, options),
      searched(left, options),
      goal,
      options,
    ) {
      return false
    }

    if spot.breakdown != breakdown_of(spot.condition, inside, goal, options) { return false }

    terms = spot.condition.terms
    if not (1 <= terms.size <= options.max_terms) { return false }
    for mask in 1..(1 << terms.size) - 1 {
      var part = Condition { terms: [] }
      for at, term in terms {
        if ((mask >> at) & 1) == 1 { part.terms.push(term) }
      }

      if not is_clearly_worse(inside, cases.filter(case => part.matches(case)), goal) {
        return false
      }
    }

    if shapes.has(shape(spot.condition)) and 2 * new.size < inside.size { return false }
    shapes.push(shape(spot.condition))
    places.push((rate(inside, goal), uncovered))
    uncovered = left
  }

  true
}

test "every report keeps the rules" (
  blocks: [Block; 8],
  goal: Goal,
  min_size: MinSize,
  level: Level,
) {
  options = Options { min_size, max_spots: level + 1, max_terms: level + 2, search_width: 8 }
  expect keeps_the_rules(cases_of(blocks), goal, options)
}

type MaxCategories = Int where 1 <= it <= 4

// Each value of a and of b has its own chance of failing, and a case takes the higher one.
test "every report with sets keeps the rules" (
  a: [Level; 4],
  b: [Level; 5],
  goal: Goal,
  min_size: MinSize,
  max_categories: MaxCategories,
  level: Level,
) {
  cases =
    simulated(600, 1, s => max([0.03, 0.03, 0.9][a[s.a]], [0.03, 0.4, 0.6][b[s.b]]), _ => 0.03)
  options = Options { min_size, max_categories, max_spots: level + 1, search_width: 8 }
  expect keeps_the_rules(cases, goal, options)
}

test "a report keeps the rules wherever a small spot comes beside a large one" {
  cases = helpers.cases_of([
    helpers.Block { attributes: "source=ocr country=US", size: 2000, failed: 1000 },
    helpers.Block { attributes: "source=web country=JP", size: 100, failed: each(45..70) },
    helpers.Block { attributes: "source=web country=US", size: 300, failed: 3 },
  ])

  expect keeps_the_rules(cases, each(Goal.all), Options {})
}

test "a condition can have two sets" {
  cases = with_weak_spot(3000, 1, s => s.a < 2 and s.b >= 3)
  goal = each(Goal.all)
  expect conditions_in(search(cases, goal)) == [`a in ("a0", "a1") and b in ("b3", "b4")`]
  expect keeps_the_rules(cases, goal, Options {})
}

test "a report with long conditions keeps the rules" {
  cases =
    with_weak_spot(3000, 1, s => (s.a == 1 and s.c == 0 and s.x >= 50) or (s.b == 0 and s.y < 50))
  goal = each(Goal.all)
  expect search(cases, goal).spots.map(spot => spot.condition.terms.size).sorted() == [2, 3]
  expect keeps_the_rules(cases, goal, Options {})
}

test "a weak spot among just the held-back cases is never proposed" {
  options = Options {}
  cases = with_weak_spot(2000, 1, s => s.a == 0)
    .map(case => Case { ..case, passed: case.passed or not options.holds_back(case.id) })

  expect search(cases, each(Goal.all)).proposal_count == 0
}

test "as many conditions are tried when the held-back cases are left out" (
  blocks: [Block; 8],
  goal: Goal,
  seed: u64,
) {
  options = Options { min_size: 10, seed, search_width: 8 }
  cases = cases_of(blocks)
  without = search(cases.filter(case => not options.holds_back(case.id)), goal, options)
  expect without.proposal_count == search(cases, goal, options).proposal_count
  expect without.spots.is_empty()
}

test "the values of held-back cases don't move a cut-off" {
  options = Options {}
  var cases = with_weak_spot(2000, 1, s => s.x >= 80)
  for edit case in cases {
    if options.holds_back(case.id) and case.attributes["x"] == :number(79.0) {
      case.attributes["x"] = :number(79.5)
      case.passed = false
    }
  }

  expect conditions_in(search(cases, :failures)) == ["x >= 80"]
}

test "noise is seldom reported" {
  set_time_limit(120s)
  goal = each(Goal.all)
  failure_chance = each(0.02, 0.3)
  var alarms = 0
  for seed in 0..60 {
    cases = simulated(400, seed, _ => failure_chance, _ => failure_chance)
    if not search(cases, goal).spots.is_empty() { alarms += 1 }
  }

  expect alarms <= 3
}

test "the ends of each option's range work" {
  options = each(
    Options { min_size: 1, min_gap: 0.0001, max_terms: 6, max_spots: 1 << 48, significance: 0.999 },
    Options { min_size: 1 << 48, max_examples: 0, search_width: 1 << 48 },
    Options { min_size: 1, min_gap: 0.0001, max_spots: 1 << 48, max_categories: 64 },
    Options { min_gap: 1, held_back_percent: 1, search_width: 1 },
    Options { held_back_percent: 99, max_terms: 1, max_spots: 1 },
  )

  cases = with_weak_spot(300, 1, s => s.a == 0)
  expect search(cases, each(Goal.all), options).counts == counted(cases)
}

type LargeMinSize = Int where 30 <= it <= 60
type Shortfall = Int where 1 <= it <= 12
type GroupCount = Int where 0 <= it <= 8

// The small groups always fail. They're either kinds of their own, or the top of the weak range.
// Each may also have many cases in a severe spot, so that just its new cases are too few.
test "a plain weak spot is found, whatever groups are just too small to report" (
  min_size: LargeMinSize,
  shortfall: Shortfall,
  small_kinds: GroupCount,
  has_small_top: Bool,
  has_severe_spot: Bool,
  goal: Goal,
) {
  var small = List.filled_by(small_kinds, n => "x=1 kind=small{n}")
  if has_small_top { small.push("x=3 kind=a") }
  size = min_size - shortfall
  var blocks = small.map(attributes => helpers.Block { attributes, size, failed: size })
  if has_severe_spot {
    for group in small + ["x=1 kind=a", "x=1 kind=b", "x=1 kind=c"] {
      blocks.push(helpers.Block { attributes: "{group} source=ocr", size: 100, failed: 100 })
    }
  }

  cases = helpers.cases_of(
    blocks + [
      helpers.Block { attributes: "x=2 kind=a", size: 3 * min_size, failed: min_size + 20 },
      helpers.Block { attributes: "x=1 kind=a", size: 2000, failed: 0 },
      helpers.Block { attributes: "x=1 kind=b", size: 2000, failed: 0 },
      helpers.Block { attributes: "x=1 kind=c", size: 2000, failed: 0 },
    ]
  )

  max_spots = 2 + Int(has_severe_spot)
  options = Options { min_size, max_spots, max_terms: 1, max_categories: each(1, 8) }
  spots = search(cases, goal, options).spots
  expect spots.any(spot => "{spot.condition}" == "x >= 2")
}
