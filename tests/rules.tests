// Checks whole reports against the rules, through the public interface and by plain filtering.
import random
import weakspots { BreakdownEntry, Case, Condition, Goal, Options, Report, Spot, Value }
import /src/evidence { Evidence }
import /src/helpers { block, cases_of, counted, simulated, with_weak_spot }
import /src/tally { Tally }
import ./searching { conditions_in, search }

type Level = Int where 0 <= it <= 2
type Quarters = Int where 0 <= it <= 4
type BlockSize = Int where 1 <= it <= 40
type MinSize = Int where 1 <= it <= 40
type Cell = absent | letter(Level) | number(Level)

// Cases with the same attributes, and the same chances of failing now and before.
data DrawnBlock { cells: [Cell; 3], size: BlockSize, now: Quarters, before: Quarters }

fn drawn_cases(blocks: [DrawnBlock]) -> List<Case> {
  var rng = random.new(1), cases = List<Case>()
  for drawn in blocks {
    var attributes = Map<Text, Value>()
    for at, cell in drawn.cells {
      match cell {
        :absent => {}
        :letter(level) => attributes["x{at}"] = :category("v{level}")
        :number(level) => attributes["x{at}"] = :number(F64(level))
      }
    }

    for _ in 0..10 + drawn.size {
      passed = rng.below(4) >= drawn.now
      cases.push(Case {
        id: "{cases.size}",
        attributes,
        passed,
        passed_before: rng.below(4) >= drawn.before,
      })
    }
  }

  cases
}

fn rate(cases: [Case], goal: Goal) -> F64 {
  counts = counted(cases)
  allowed = if goal == :regressions { counts.failed_before } else { 0 }
  F64(counts.failed - allowed) / F64(counts.cases)
}

fn is_clearly_worse(group: [Case], other: [Case], goal: Goal) -> Bool {
  rate(group, goal) - rate(other, goal) >= 0.1 - 1e-12
}

fn held_back(cases: [Case], options: Options) -> List<Case> {
  cases.filter(case => options.holds_back(case.id))
}

fn searched(cases: [Case], options: Options) -> List<Case> {
  cases.filter(case => not options.holds_back(case.id))
}

// The condition's terms, without their cut-offs.
fn shape(condition: Condition) -> List<Text> {
  condition.terms
    .map(term => match term.test {
      :below(_) => "{term.attribute} <"
      :at_least(_) => "{term.attribute} >="
      else => "{term}"
    })
    .sorted()
}

// A category is judged by just the searched ones among `inside`, `new` and `left`.
fn has_fair_sets(
  condition: Condition,
  inside: [Case],
  new: [Case],
  left: [Case],
  goal: Goal,
  options: Options,
) -> Bool {
  condition.terms.all(term => {
    :one_of(categories) = term.test else return true
    2 <= categories.size <= options.max_categories
      and Set.of(categories).keys().sorted() == categories
      and condition.terms.count(other => other.attribute == term.attribute) == 1
      and categories.all(category => {
        value = Value.category(category)
        own = searched(new, options).filter(case => case.attributes.get(term.attribute) == value)
        searched(inside, options).count(case => case.attributes.get(term.attribute) == value) >= 5
          and is_clearly_worse(own, searched(left, options), goal)
          and (goal == :failures or rate(own, goal) >= 0.1 - 1e-12)
      })
  })
}

// `inside` has the condition's cases.
fn breakdown_of(
  condition: Condition,
  inside: [Case],
  goal: Goal,
  options: Options,
) -> List<BreakdownEntry> {
  var entries = List<BreakdownEntry>()
  for term in condition.terms {
    :one_of(categories) = term.test else continue
    var groups = categories.sorted().map(category => {
      (category, inside.filter(case => case.attributes[term.attribute] == :category(category)))
    })

    groups.retain(group => group.1.size >= options.min_size)
    groups.sort_with((a, b) => rate(a.1, goal) > rate(b.1, goal))
    for (category, group) in groups {
      entries.push(BreakdownEntry {
        attribute: term.attribute,
        category,
        counts: counted(group),
        held_back: counted(held_back(group, options)),
      })
    }
  }

  entries
}

fn chance_of_new(new: [Case], remaining: [Case], goal: Goal) -> F64 {
  group = Tally.of(counted(new), goal)
  Evidence {
    goal,
    group,
    uncovered: Tally.of(counted(remaining), goal),
    new: group,
  }.chance_of_new()
}

// Checks the rules that depend on a spot's place. `remaining` has the cases in no spot above that
// place, and `shapes` are those of the spots above it.
fn could_take_place(
  condition: Condition,
  inside: [Case],
  remaining: [Case],
  shapes: [List<Text>],
  report: Report,
  options: Options,
) -> Bool {
  goal = report.goal
  new = remaining.filter(case => condition.matches(case))
  left = remaining.filter(case => not condition.matches(case))
  held_back_new = held_back(new, options)
  held_back_chance = chance_of_new(held_back_new, held_back(remaining, options), goal)
  min(new.size, left.size) >= options.min_size
    and is_clearly_worse(new, left, goal)
    and is_clearly_worse(held_back_new, held_back(left, options), goal)
    and (goal == :failures or min(rate(new, goal), rate(held_back_new, goal)) >= 0.1 - 1e-12)
    and held_back_chance * F64(report.proposal_count) <= options.significance
    and chance_of_new(new, remaining, goal) <= options.significance
    and (not shapes.has(shape(condition)) or 2 * new.size >= inside.size)
    and has_fair_sets(condition, inside, new, left, goal, options)
}

// Returns each condition that has some of the terms, but not all of them.
fn parts_of(condition: Condition) -> List<Condition> {
  var parts = List<Condition>()
  for mask in 1..(1 << condition.terms.size) - 1 {
    var part = Condition { terms: [] }
    for at, term in condition.terms {
      if ((mask >> at) & 1) == 1 { part.terms.push(term) }
    }

    parts.push(part)
  }

  parts
}

fn in_none_of(spots: [Spot], cases: [Case]) -> List<Case> {
  cases.filter(case => not spots.any(spot => spot.condition.matches(case)))
}

// Names the rules that are broken by the spot at this place in the report.
fn rules_broken_at(place: Size, report: Report, cases: [Case], options: Options) -> List<Str> {
  (spot, above, goal) = (report.spots[place], report.spots[..place], report.goal)
  condition = spot.condition
  inside = cases.filter(case => condition.matches(case))
  outside = cases.filter(case => not condition.matches(case))
  (new, left) = (in_none_of(above, inside), in_none_of(above, outside))
  var broken = List<Str>()
  for (group, counts, held_back_counts) in [
    (inside, spot.counts, spot.held_back),
    (outside, spot.rest, spot.held_back_rest),
    (new, spot.new, spot.held_back_new),
    (left, spot.left, spot.held_back_left),
  ] {
    if counts != counted(group) { broken.push("exact counts") }
    if held_back_counts != counted(held_back(group, options)) {
      broken.push("exact held-back counts")
    }

    if group.size < options.min_size { broken.push("min_size") }
  }

  if not (is_clearly_worse(new, left, goal)
      and is_clearly_worse(held_back(new, options), held_back(left, options), goal)) {
    broken.push("worse than those left")
  }

  for group in [inside, held_back(inside, options), new, held_back(new, options)] {
    if goal == :regressions and rate(group, goal) < 0.1 - 1e-12 { broken.push("worse than before") }
  }

  if not (1 <= condition.terms.size <= options.max_terms) { broken.push("max_terms") }
  for part in parts_of(condition) {
    if not is_clearly_worse(inside, cases.filter(case => part.matches(case)), goal) {
      broken.push("worse than its parts")
    }
  }

  shapes = above.map(earlier => shape(earlier.condition))
  if shapes.has(shape(condition)) and 2 * new.size < inside.size {
    broken.push("half new, if only cut-offs differ")
  }

  for at, earlier in above {
    if rate(inside, goal) > rate(cases.filter(case => earlier.condition.matches(case)), goal)
        and could_take_place(
          condition,
          inside,
          in_none_of(above[..at], cases),
          shapes[..at],
          report,
          options,
        ) {
      broken.push("worst first")
    }
  }

  harmed = new.filter(case => not case.passed and (goal == :failures or case.passed_before == true))
  if spot.examples != harmed.first_items(options.max_examples) { broken.push("examples") }
  if not has_fair_sets(condition, inside, new, left, goal, options) { broken.push("fair sets") }
  if spot.breakdown != breakdown_of(condition, inside, goal, options) { broken.push("breakdown") }
  broken
}

// Returns a line for each rule that the report breaks, with the spot that breaks it.
fn broken_rules(report: Report, cases: [Case], options: Options = Options {}) -> List<Text> {
  var lines = List<Text>()
  for place, spot in report.spots {
    for rule in rules_broken_at(place, report, cases, options) {
      lines.push("{spot.condition}: {rule}")
    }
  }

  lines
}

test "a rule that's broken is named, along with its spot" {
  cases = with_weak_spot(600, 1, s => s.a == 0)
  var report = search(cases)
  report.spots[0].rest.failed += 1
  report.spots[0].examples.reverse()
  expect broken_rules(report, cases) == [`a = "a0": exact counts`, `a = "a0": examples`]
}

test "every report keeps the rules" (
  blocks: [DrawnBlock; 8],
  goal: Goal,
  min_size: MinSize,
  level: Level,
) {
  options = Options { min_size, max_spots: level + 1, max_terms: level + 2, search_width: 8 }
  cases = drawn_cases(blocks)
  expect broken_rules(search(cases, goal, options), cases, options) == []
}

type MaxCategories = Int where 1 <= it <= 4

// Each value of a and of b has its own chance of failing, and a case takes the higher one.
test "every report with sets keeps the rules" (
  a: [Level; 4],
  b: [Level; 5],
  goal: Goal,
  min_size: MinSize,
  max_categories: MaxCategories,
  level: Level,
) {
  cases =
    simulated(600, 1, s => max([0.03, 0.03, 0.9][a[s.a]], [0.03, 0.4, 0.6][b[s.b]]), _ => 0.03)
  options = Options { min_size, max_categories, max_spots: level + 1, search_width: 8 }
  expect broken_rules(search(cases, goal, options), cases, options) == []
}

test "a report keeps the rules wherever a small spot comes beside a large one" {
  cases = cases_of([
    block("source=ocr country=US", 1000, 2000),
    block("source=web country=JP", each(45..70), 100),
    block("source=web country=US", 3, 300),
  ])

  expect broken_rules(search(cases, each(Goal.all)), cases) == []
}

test "a condition can have two sets" {
  cases = with_weak_spot(3000, 1, s => s.a < 2 and s.b >= 3)
  report = search(cases, each(Goal.all))
  expect conditions_in(report) == [`a in ("a0", "a1") and b in ("b3", "b4")`]
  expect broken_rules(report, cases) == []
}

test "a report with long conditions keeps the rules" {
  cases =
    with_weak_spot(3000, 1, s => (s.a == 1 and s.c == 0 and s.x >= 50) or (s.b == 0 and s.y < 50))
  report = search(cases, each(Goal.all))
  expect report.spots.map(spot => spot.condition.terms.size).sorted() == [2, 3]
  expect broken_rules(report, cases) == []
}

test "a weak spot among just the held-back cases is never proposed" {
  options = Options {}
  cases = with_weak_spot(2000, 1, s => s.a == 0)
    .map(case => Case { ..case, passed: case.passed or not options.holds_back(case.id) })

  expect search(cases, each(Goal.all)).proposal_count == 0
}

test "as many conditions are tried when the held-back cases are left out" (
  blocks: [DrawnBlock; 8],
  goal: Goal,
  seed: u64,
) {
  options = Options { min_size: 10, seed, search_width: 8 }
  cases = drawn_cases(blocks)
  without = search(cases.filter(case => not options.holds_back(case.id)), goal, options)
  expect without.proposal_count == search(cases, goal, options).proposal_count
  expect without.spots.is_empty()
}

test "the values of held-back cases don't move a cut-off" {
  options = Options {}
  var cases = with_weak_spot(2000, 1, s => s.x >= 80)
  for edit case in cases {
    if options.holds_back(case.id) and case.attributes["x"] == :number(79.0) {
      case.attributes["x"] = :number(79.5)
      case.passed = false
    }
  }

  expect conditions_in(search(cases, :failures)) == ["x >= 80"]
}

test "noise is seldom reported" {
  set_time_limit(120s)
  goal = each(Goal.all)
  failure_chance = each(0.02, 0.3)
  var alarms = 0
  for seed in 0..60 {
    cases = simulated(400, seed, _ => failure_chance, _ => failure_chance)
    if not search(cases, goal).spots.is_empty() { alarms += 1 }
  }

  expect alarms <= 3
}

test "the ends of each option's range work" {
  options = each(
    Options { min_size: 1, min_gap: 0.0001, max_terms: 6, max_spots: 1 << 48, significance: 0.999 },
    Options { min_size: 1 << 48, max_examples: 0, search_width: 1 << 48 },
    Options { min_size: 1, min_gap: 0.0001, max_spots: 1 << 48, max_categories: 64 },
    Options { min_gap: 1, held_back_percent: 1, search_width: 1 },
    Options { held_back_percent: 99, max_terms: 1, max_spots: 1 },
  )

  cases = with_weak_spot(300, 1, s => s.a == 0)
  expect search(cases, each(Goal.all), options).counts == counted(cases)
}
