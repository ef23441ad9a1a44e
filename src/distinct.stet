// Narrows the confirmed weak spots down to a few that each say something new.
import ./cases { Case, Goal }
import ./counts { Counts }
import ./evidence { Evidence }
import ./options { Options }
import ./rules
import ./spots { Spot }
import ./tally { Tally }
import ./rule_lemmas

// Of the cases that are in no spot above this one, `added` are in it, and `left` aren't.
data Kept { spot: Spot, added: Tally, left: Tally }

// Returns the spots to report, with the highest rate first. That puts a condition before its
// simpler parts, which are then only kept if they're bad without it.
pub fn choose(cases: [Case], spots: [Spot], goal: Goal, options: Options) -> List<Spot> {
  claim result.size <= options.max_spots
  claim every chosen in result {
    any spot in spots { identical(spot, chosen) }
  }

  claim rules.are_distinct(result, cases, goal, options.min_gap)
  claim rules.never_repeat(result, cases) by {
    rule_lemmas.distinct_spots_never_repeat(result, cases, goal, options.min_gap)
  }

  claim rules.are_worst_first(result, goal)

  var kept = keep_distinct(cases, spots, goal, options)
  if kept.size <= options.max_spots { return kept.map(each => each.spot) }

  usual_rate = kept[kept.size - 1].left.rate()
  kept.sort_by(each => -extra_harm(each.added, usual_rate))
  keep_first(cases, kept.map(each => each.spot), goal, options)
}

// Keeps up to `max_spots` of the spots, and favors the earlier ones. They have to be judged again,
// as the cases of the others now count as the rest.
fn keep_first(cases: [Case], spots: [Spot], goal: Goal, options: Options) -> List<Spot> {
  claim result.size <= options.max_spots
  claim every chosen in result {
    any spot in spots { identical(spot, chosen) }
  }

  claim rules.are_distinct(result, cases, goal, options.min_gap)
  claim rules.are_worst_first(result, goal)

  // Usually the first ones still stand, which spares the slower way below.
  first = keep_distinct(cases, spots.first_items(options.max_spots), goal, options)
  if first.size == options.max_spots { return first.map(each => each.spot) }

  var shown = List<Spot>()
  for _ in 0..options.max_spots {
    shown = with_one_more(cases, shown, spots, goal, options) else break
  }

  shown
}

// Adds the first of the spots that leaves all of them distinct, if there's one.
fn with_one_more(
  cases: [Case],
  shown: [Spot],
  spots: [Spot],
  goal: Goal,
  options: Options,
) -> List<Spot>? {
  claim if result is some(more) {
    more.size == shown.size + 1
      and rules.are_distinct(more, cases, goal, options.min_gap)
      and rules.are_worst_first(more, goal)
  }

  claim if result is some(more) {
    every chosen in more {
      (any spot in shown { identical(spot, chosen) })
        or any spot in spots { identical(spot, chosen) }
    }
  }

  for spot in spots {
    if shown.any(each => each.condition == spot.condition) { continue }
    kept = keep_distinct(cases, shown + [spot], goal, options)
    if kept.size > shown.size { return kept.map(each => each.spot) }
  }

  none
}

fn keep_distinct(cases: [Case], spots: [Spot], goal: Goal, options: Options) -> List<Kept> {
  claim result.size <= spots.size
  claim every each in result {
    any spot in spots { identical(spot, each.spot) }
  }

  claim rules.are_distinct(result.map(each => each.spot), cases, goal, options.min_gap)
  claim rules.are_worst_first(result.map(each => each.spot), goal)

  var kept = List<Kept>(), is_covered = List.filled(cases.size, false)
  ranked = worst_first(spots, goal)
  for at, spot in ranked {
    spec above = kept.map(each => each.spot)

    invariant every each in kept {
      any earlier in ranked[..at] { identical(earlier, each.spot) }
    }

    invariant rules.are_worst_first(above, goal)

    // Each spot is judged against just those above it, so a later one can't undo that.
    invariant rules.are_distinct(above, cases, goal, options.min_gap)

    // Only a spot that was kept covers its cases.
    invariant marks_cases_of(above, is_covered, cases)

    (inside, everyone, covered_next) = cover(cases, is_covered, spot, proof_only(above))
    new_cases = Evidence { goal, group: Tally.of(inside, goal), everyone: Tally.of(everyone, goal) }
    if is_distinct(spot, new_cases, options) {
      proof rule_lemmas.one_more_is_distinct(
        above, spot, inside, everyone, cases, goal, options.min_gap,
      )
      added = new_cases.group
      kept.push(Kept { spot, added, left: new_cases.everyone.without(added) })
      is_covered = covered_next
      prove identical(kept.map(each => each.spot), above + [spot])
    }
  }

  kept
}

fn worst_first(spots: [Spot], goal: Goal) -> List<Spot> {
  claim is_permutation(result, spots) and rules.are_worst_first(result, goal)

  spots.sorted_by(spot => -Tally.of(spot.counts, goal).rate())
}

// Of the cases that are in no spot above this one, counts those that are in it, and then all of
// them. It also returns the marks that would cover this spot too.
fn cover(
  cases: [Case],
  is_covered: [Bool],
  spot: Spot,
  above: ProofOnly<List<Spot>>,
) -> (Counts, Counts, List<Bool>) {
  proved require marks_cases_of(above, is_covered, cases)

  claim result.0.describe(
    cases.filter(case => not rules.is_in_any(case, above) and spot.condition.matches(case))
  )
  claim result.1.describe(cases.filter(case => not rules.is_in_any(case, above)))
  claim result.1.includes(result.0) by {
    rule_lemmas.wider_includes(
      cases,
      result.1,
      result.0,
      case => not rules.is_in_any(case, above),
      case => not rules.is_in_any(case, above) and spot.condition.matches(case),
    )
  }

  claim marks_cases_of(above + [spot], result.2, cases)

  var inside = Counts {}, everyone = Counts {}, covered_next = copy is_covered
  for row, case in cases {
    invariant everyone.describe(cases[..row].filter(each => not rules.is_in_any(each, above)))
    invariant inside.describe(
      cases[..row].filter(each => not rules.is_in_any(each, above) and spot.condition.matches(each))
    )

    if is_covered[row] { continue }
    everyone.add(case)
    if spot.condition.matches(case) {
      inside.add(case)
      covered_next[row] = true
    }
  }

  (inside, everyone, covered_next)
}

spec fn marks_cases_of(spots: [Spot], marks: [Bool], cases: [Case]) -> Bool {
  marks.size == cases.size and every row, case in cases {
    marks[row] == spots.any(spot => spot.condition.matches(case))
  }
}

// `new_cases` leaves out every case that's in an earlier spot.
fn is_distinct(spot: Spot, new_cases: Evidence, options: Options) -> Bool {
  proved require new_cases.is_nested()

  2 * new_cases.group.cases >= spot.counts.cases
    and new_cases.shows_gap(options.min_gap)
    and new_cases.p_value() <= options.significance
}

// `usual_rate` is that of the cases that are in no spot, so that all spots are measured alike.
fn extra_harm(group: Tally, usual_rate: F64) -> F64 {
  F64(group.harm()) - usual_rate * F64(group.cases)
}
