// Narrows the proposals down to a few weak spots that each say something new.
import ./cases { Case, Goal }
import ./conditions { Condition }
import ./counts { Group }
import ./marks
import ./rule_lemmas
import ./rules
import ./spots { Prospect, Remainder, Spot, confirm }
import ./tally { Tally }
import ./trial { Trial }

// Returns the spots to report, with the highest rate first. That puts a condition before its
// simpler parts, which are then only kept if they're bad without it. One that can't be shown in its
// place may still come further down.
pub fn choose(cases: [Case], proposals: [Condition], trial: Trial) -> List<Spot> {
  proved require trial.is_for(cases)

  claim result.size <= trial.options.max_spots
  claim every spot in result {
    any proposal in proposals { identical(proposal, spot.condition) }
  }

  claim trial.are_sound(result, cases)
  claim rules.never_repeat(result, cases) by {
    rule_lemmas.distinct_spots_never_repeat(result, cases, trial.options)
  }

  prospects = proposals.filter_map(condition => Prospect.measure(cases, condition, trial))
  var kept = with_whole_sets(cases, keep_distinct(cases, prospects, trial), prospects, trial)
  if kept.size <= trial.options.max_spots { return kept }

  // All the spots are measured alike, against the cases that are in none of them.
  usual_rate = Tally.of(kept[kept.size - 1].left, trial.goal).rate()
  kept.sort_by(spot => -Tally.of(spot.new, trial.goal).extra_harm(usual_rate))
  ranked = prospects_of(kept, prospects)
  first = keep_first(cases, ranked, trial)
  shown = with_whole_sets(cases, first, prospects, trial, is_crowded: true)
  if shown.size == first.size { return shown }

  // Joining some pieces has freed a place.
  keep_first(cases, prospects_of(shown, prospects) + ranked, trial)
}

// A spot with over nine tenths of all the cases says little more than that the rest are healthy.
pub fn is_broad(size: Size, case_count: Size) -> Bool { 10 * size > 9 * case_count }

// Whether the prospect is a broad set that could take over the place of a spot that isn't broad.
fn would_turn_broad(spot: Spot, whole: Prospect, trial: Trial) -> Bool {
  case_count = trial.everyone.counts.cases
  is_broad(whole.group.counts.cases, case_count)
    and not is_broad(spot.counts.cases, case_count)
    and is_scrap_of(spot, whole, trial)
}

// Puts each set in place of its pieces, where it can. A trimmed version may have gone first just
// for its slightly higher rate, or have been needed below a spot that was dropped since. If there
// were too many spots, the report `is_crowded`, and a broad set only replaces a broad piece.
fn with_whole_sets(
  cases: [Case],
  spots: [Spot],
  prospects: [Prospect],
  trial: Trial,
  is_crowded: Bool = false,
) -> List<Spot> {
  proved require trial.is_for(cases) and are_valid(prospects, cases, trial)
  proved require are_among(spots, prospects)
  proved require trial.are_sound(spots, cases)

  claim result.size <= spots.size and are_among(result, prospects)
  claim trial.are_sound(result, cases)

  var shown = copy spots
  for whole in prospects {
    invariant shown.size <= spots.size and are_among(shown, prospects)

    // The spots are only ever replaced by ones that were all judged again.
    invariant trial.are_sound(shown, cases)

    at = shown.find_where(spot => is_scrap_of(spot, whole, trial)) else continue
    if is_crowded and shown.any(spot => would_turn_broad(spot, whole, trial)) { continue }

    below = shown[at + 1..].filter(spot => not is_scrap_of(spot, whole, trial))
    wanted = prospects_of(shown[..at], prospects) + [whole] + prospects_of(below, prospects)
    joined = keep_distinct(cases, wanted, trial)
    if joined.size == wanted.size { shown = joined }
  }

  shown
}

// Whether the spot has only some of the prospect's categories, and the others are about as weak.
fn is_scrap_of(spot: Spot, whole: Prospect, trial: Trial) -> Bool {
  piece = Tally.of(spot.counts, trial.goal)
  others_rate = Tally.of(whole.group.counts, trial.goal).rate_without(piece)
  spot.condition.is_piece_of(whole.group.condition)
    and (piece.rate() - others_rate).abs() < F64(trial.options.min_gap.units) / 10_000.0
}

// Returns the prospects that the spots came from.
fn prospects_of(spots: [Spot], prospects: [Prospect]) -> List<Prospect> {
  claim result.size <= spots.size and every found in result {
    any prospect in prospects { identical(prospect, found) }
  }

  spots.filter_map(
    spot => copy prospects.first_where(each => each.group.condition == spot.condition)
  )
}

// Keeps up to `max_spots` of the prospects. It favors the earlier ones, but a broad one only gets a
// place that's left over. They have to be judged again, as the others no longer set any cases
// aside.
fn keep_first(cases: [Case], prospects: [Prospect], trial: Trial) -> List<Spot> {
  proved require trial.is_for(cases) and are_valid(prospects, cases, trial)

  claim result.size <= trial.options.max_spots and are_among(result, prospects)
  claim trial.are_sound(result, cases)

  broad_last = prospects.sorted_by(prospect => is_broad(prospect.group.counts.cases, cases.size))

  // Usually the first ones still stand, which spares the slower way below.
  max_spots = trial.options.max_spots
  first = keep_distinct(cases, broad_last.first_items(max_spots), trial)
  if first.size == max_spots { return first }

  var shown = List<Spot>()
  for _ in 0..max_spots {
    shown = with_one_more(cases, shown, broad_last, trial) else break
  }

  shown
}

// Adds the first of the prospects that leaves all of them distinct, if there's one.
fn with_one_more(cases: [Case], shown: [Spot], prospects: [Prospect], trial: Trial) -> List<Spot>? {
  proved require trial.is_for(cases) and are_valid(prospects, cases, trial)
  proved require are_among(shown, prospects)

  claim if result is some(more) { more.size == shown.size + 1 and are_among(more, prospects) }
  claim if result is some(more) { trial.are_sound(more, cases) }

  for prospect in prospects {
    if shown.any(spot => spot.condition == prospect.group.condition) { continue }
    kept = keep_distinct(cases, prospects_of(shown, prospects) + [prospect], trial)
    if kept.size > shown.size { return kept }
  }

  none
}

// Gives each place in turn to the worst prospect that can be shown there.
fn keep_distinct(cases: [Case], prospects: [Prospect], trial: Trial) -> List<Spot> {
  proved require trial.is_for(cases) and are_valid(prospects, cases, trial)

  claim result.size <= prospects.size and are_among(result, prospects)
  claim trial.are_sound(result, cases)

  // None is left out that could be shown below the others.
  claim result.size == prospects.size or every prospect in prospects {
    not trial.could_be_shown(prospect.group.condition, result, cases)
  }

  var kept = List<Spot>()
  var remainder = Remainder.of(cases, List.filled(cases.size, true), trial, proof_only(kept))
  ranked = worst_first(prospects, trial.goal)
  for count in 0..ranked.size {
    invariant kept.size == count and are_among(kept, ranked)

    // Each spot is judged against just those above it, so a later one can't undo that.
    invariant trial.are_sound(kept, cases)

    // Each place so far went to the worst prospect that could have it.
    invariant every prospect in ranked { may_follow(prospect, kept, cases, trial) }

    // Only a spot that was kept covers its cases.
    invariant remainder.is_below(kept, cases, trial.options)

    (at, spot) = first_confirmed(cases, ranked, remainder, trial, kept) else break

    // It stands below those kept, and it was refused in the place of each milder one.
    proof rule_lemmas.one_more_is_sound(kept, spot, cases, trial)
    kept.push(spot)
    is_uncovered = marks.without(remainder.is_uncovered, ranked[at].is_inside)
    remainder = Remainder.of(cases, is_uncovered, trial, proof_only(kept))
  }

  kept
}

// Returns the first of the prospects that can be shown below these spots, along with its position.
fn first_confirmed(
  cases: [Case],
  prospects: [Prospect],
  remainder: Remainder,
  trial: Trial,
  above: [Spot],
) -> (Size, Spot)? {
  proved require trial.is_for(cases) and are_valid(prospects, cases, trial)
  proved require remainder.is_below(above, cases, trial.options)

  claim if result is some((at, spot)) {
    at < prospects.size
      and identical(spot.condition, prospects[at].group.condition)
      and spot.counts == prospects[at].group.counts
      and trial.stands_below(spot, above, cases)
  }

  claim every passed_over in 0..(result?.0 else prospects.size) {
    not trial.could_be_shown(prospects[passed_over].group.condition, above, cases)
  }

  for at, prospect in prospects {
    if confirm(cases, prospect, remainder, trial, above) is some(spot) { return (at, spot) }
  }

  none
}

spec fn may_follow(prospect: Prospect, above: [Spot], cases: [Case], trial: Trial) -> Bool {
  Group { condition, counts, .. } = prospect.group
  trial.is_in_its_place(condition, counts, above, cases)
}

fn worst_first(prospects: [Prospect], goal: Goal) -> List<Prospect> {
  claim is_permutation(result, prospects)
  claim every at, prospect in result {
    every earlier in result[..at] {
      not (rules.rate(prospect.group.counts, goal) > rules.rate(earlier.group.counts, goal))
    }
  }

  prospects.sorted_by(prospect => -Tally.of(prospect.group.counts, goal).rate())
}

spec fn are_valid(prospects: [Prospect], cases: [Case], trial: Trial) -> Bool {
  every prospect in prospects { prospect.is_valid(cases, trial) }
}

spec fn are_among(spots: [Spot], prospects: [Prospect]) -> Bool {
  every spot in spots {
    any prospect in prospects { identical(prospect.group.condition, spot.condition) }
  }
}
