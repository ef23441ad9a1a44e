// Builds cases and conditions from short descriptions.
import random
import ./cases { Case, Goal, Value }
import ./conditions { Condition, Term }
import ./counts { Counts }
import ./distinct
import ./options { Options }
import ./spots { Spot }
import ./trial { Trial }

// Reads attributes such as "area=rural length=12".
pub fn attributes(description: Str) -> Map<Text, Value> {
  var found = Map<Text, Value>()
  for word in description.words() {
    (name, rest) = word.cut('=')
    value = rest else panic("an attribute is written as name=value")
    found[name] = if value.to_float() is some(number) { :number(number) } else { :category(value) }
  }

  found
}

// Reads a condition such as "area=rural kind=flat", whose terms are all about categories.
pub fn condition(description: Str) -> Condition {
  terms = attributes(description).map((attribute, value) => {
    :category(category) = value else panic("only categories can be compared with =")
    Term { attribute, test: :equals(category) }
  })

  Condition { terms }
}

// The condition that an attribute is one of some categories, such as "JP KR", in the order given.
pub fn set_of(attribute: Str, categories: Str) -> Condition {
  names = categories.words().map(name => Text(name))
  Condition { terms: [Term { attribute, test: :one_of(names) }] }
}

// Cases with the same attributes. The first ones fail now but passed before, the next `fixed` did
// the opposite, and the others pass in both versions.
pub data Block { attributes: Text, size: Int, failed: Int, fixed: Int = 0 }

// The numbers are in a report's order, so 160/200 is `block("country=JP", 160, 200)`.
pub fn block(attributes: Str, failed: Int, size: Int) -> Block {
  Block { attributes, size, failed }
}

// Returns a block for each word in `endings`, which completes its attributes.
pub fn blocks_of(start: Str, endings: Str, failed: Int, size: Int) -> List<Block> {
  endings.words().map(ending => block("{start}{ending}", failed, size))
}

pub fn cases_of(blocks: [Block], id_prefix: Str = "") -> List<Case> {
  var cases = List<Case>()
  for block in blocks {
    shared_attributes = attributes(block.attributes)
    for at in 0..block.size {
      cases.push(Case {
        id: "{id_prefix}{cases.size}",
        attributes: shared_attributes,
        passed: at >= block.failed,
        passed_before: not (block.failed <= at < block.failed + block.fixed),
      })
    }
  }

  cases
}

// A made-up case. A test picks each one's chance of failing from these fields.
pub data Sample { a: Int, b: Int, c: Int, x: Int, y: Int, unit: Int? }

// The categories a, b and c have 4, 5 and 3 values, and the numbers x and y run from 0 to 99. A
// quarter of the cases have a unit number. Results in the two versions are independent.
pub fn simulated(
  size: Size,
  seed: Int,
  failure_chance: fn(Sample) -> F64,
  previous_chance: fn(Sample) -> F64,
) -> List<Case> {
  var rng = random.new(seed), cases = List<Case>()
  for at in 0..size {
    sample = Sample {
      a: rng.below(4),
      b: rng.below(5),
      c: rng.below(3),
      x: rng.below(100),
      y: rng.below(100),
      unit: if rng.chance(0.25) { some(rng.below(40)) } else { none },
    }

    var description = "a=a{sample.a} b=b{sample.b} c=c{sample.c} x={sample.x} y={sample.y}"
    if sample.unit is some(unit) { description.add(" unit={unit}") }
    cases.push(Case {
      id: "{at}",
      attributes: attributes(description),
      passed: not rng.chance(failure_chance(sample)),
      passed_before: not rng.chance(previous_chance(sample)),
    })
  }

  cases
}

// The cases that `is_weak` picks fail 90% of the time, and the others 3%, as all of them did
// before.
pub fn with_weak_spot(size: Size, seed: Int, is_weak: fn(Sample) -> Bool) -> List<Case> {
  simulated(size, seed, sample => if is_weak(sample) { 0.9 } else { 0.03 }, _ => 0.03)
}

// Gives the cases ids that put them all on one side of the split.
pub fn on_one_side(is_held_back: Bool, blocks: [Block]) -> List<Case> {
  ids = List.filled_by(1000, n => "{n}").filter(id => Options {}.holds_back(id) == is_held_back)
  var cases = cases_of(blocks)
  for at, edit case in cases { case.id = ids[at] }
  cases
}

// Returns the spots that are reported if these are the search's proposals.
pub fn spots_among(
  cases: [Case],
  proposals: [Condition],
  goal: Goal = :failures,
  options: Options = Options {},
) -> List<Spot> {
  distinct.choose(cases, proposals, Trial.new(cases, proposals, goal, options))
}

// Counts the cases the slow way, as a model for the package's own counting.
pub fn counted(cases: [Case]) -> Counts {
  Counts {
    cases: cases.size,
    failed: cases.count(case => not case.passed),
    failed_before: cases.count(case => case.passed_before == false),
    broke: cases.count(case => (case.passed_before, case.passed) == (some(true), false)),
    fixed: cases.count(case => (case.passed_before, case.passed) == (some(false), true)),
  }
}

pub fn conditions_of(spots: [Spot]) -> List<Condition> { spots.map(spot => spot.condition) }

// Returns the descriptions of the conditions that are reported. Every one of them has to be a weak
// spot in its own right.
pub fn chosen(blocks: [Block], descriptions: [Str], options: Options = Options {}) -> List<Text> {
  cases = cases_of(blocks)
  proposals = descriptions.map(condition)
  if not proposals.all(proposal => is_spot_alone(cases, proposal, options)) {
    panic("a condition wasn't confirmed")
  }

  spots_among(cases, proposals, :failures, options).map(spot => {
    at = proposals.find(spot.condition) else panic("a spot was made up")
    copy descriptions[at]
  })
}

fn is_spot_alone(cases: [Case], proposal: Condition, options: Options = Options {}) -> Bool {
  not spots_among(cases, [proposal], :failures, options).is_empty()
}
