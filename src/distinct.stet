// Narrows the proposals down to a few weak spots that each say something new.
import ./cases { Case, Goal }
import ./conditions { Condition }
import ./lineup { Lineup, are_among, are_valid }
import ./rule_lemmas
import ./rules
import ./spots { Prospect, Spot }
import ./tally { Tally }
import ./trial { Trial }

// Returns the spots to report, with the highest rate first. That puts a condition before its
// simpler parts, which are then only kept if they're bad without it. One that can't be shown in its
// place may still come further down.
pub fn choose(cases: [Case], proposals: [Condition], trial: Trial) -> List<Spot> {
  proved require trial.is_for(cases)

  claim result.size <= trial.options.max_spots
  claim every spot in result {
    any proposal in proposals { identical(proposal, spot.condition) }
  }

  claim trial.are_sound(result, cases)
  claim rules.never_repeat(result, cases) by {
    rule_lemmas.distinct_spots_never_repeat(result, cases, trial.options)
  }

  prospects = proposals.filter_map(condition => Prospect.measure(cases, condition, trial))
  all = with_whole_sets(cases, Lineup.of(cases, prospects, trial), prospects, trial)
  if all.spots.size <= trial.options.max_spots { return all.spots }

  ranked = by_extra_harm(all, trial.goal)
  first = keep_first(cases, ranked, trial)
  joined = with_whole_sets(cases, first, prospects, trial, is_crowded: true)
  if joined.spots.size == first.spots.size { return joined.spots }

  // Joining some pieces has freed a place.
  keep_first(cases, joined.prospects + ranked, trial).spots
}

// Returns the lineup's prospects, starting with the one whose new cases have the most extra harm.
fn by_extra_harm(lineup: Lineup, goal: Goal) -> List<Prospect> {
  proved require lineup.spots.size > 0

  claim are_among(result, lineup.prospects)

  // All the spots are measured alike, against the cases that are in none of them.
  spots = lineup.spots
  usual_rate = Tally.of(spots[spots.size - 1].left, goal).rate()
  List
    .filled_by(spots.size, place => place)
    .sorted_by(place => -Tally.of(spots[place].new, goal).extra_harm(usual_rate))
    .map(place => copy lineup.prospects[place])
}

// A spot with over nine tenths of all the cases says little more than that the rest are healthy.
pub fn is_broad(size: Size, case_count: Size) -> Bool { 10 * size > 9 * case_count }

// Whether the prospect is a broad set that could take over the place of a spot that isn't broad.
fn would_turn_broad(spot: Prospect, whole: Prospect, trial: Trial) -> Bool {
  case_count = trial.everyone.counts.cases
  is_broad(whole.group.counts.cases, case_count)
    and not is_broad(spot.group.counts.cases, case_count)
    and is_scrap_of(spot, whole, trial)
}

// Puts each set in place of its pieces, where it can. A trimmed version may have gone first just
// for its slightly higher rate, or have been needed below a spot that was dropped since. If there
// were too many spots, the report `is_crowded`, and a broad set only replaces a broad piece.
fn with_whole_sets(
  cases: [Case],
  lineup: Lineup,
  prospects: [Prospect],
  trial: Trial,
  is_crowded: Bool = false,
) -> Lineup {
  proved require trial.is_for(cases) and are_valid(prospects, cases, trial)
  proved require are_among(lineup.prospects, prospects) and trial.are_sound(lineup.spots, cases)

  claim result.spots.size <= lineup.spots.size
  claim are_among(result.prospects, prospects) and trial.are_sound(result.spots, cases)

  var shown = copy lineup
  for whole in prospects {
    invariant shown.spots.size <= lineup.spots.size and are_among(shown.prospects, prospects)

    // The spots are only ever replaced by ones that were all judged again.
    invariant trial.are_sound(shown.spots, cases)

    at = shown.prospects.find_where(spot => is_scrap_of(spot, whole, trial)) else continue
    if is_crowded and shown.prospects.any(spot => would_turn_broad(spot, whole, trial)) { continue }

    below = shown.prospects[at + 1..].filter(spot => not is_scrap_of(spot, whole, trial))
    wanted = shown.prospects[..at] + [whole] + below
    joined = Lineup.of(cases, wanted, trial)
    if joined.spots.size == wanted.size { shown = joined }
  }

  shown
}

// Whether the spot has only some of the prospect's categories, and the others are about as weak.
fn is_scrap_of(spot: Prospect, whole: Prospect, trial: Trial) -> Bool {
  piece = Tally.of(spot.group.counts, trial.goal)
  others_rate = Tally.of(whole.group.counts, trial.goal).rate_without(piece)
  spot.group.condition.is_piece_of(whole.group.condition)
    and (piece.rate() - others_rate).abs() < F64(trial.options.min_gap.units) / 10_000.0
}

// Keeps up to `max_spots` of the prospects. It favors the earlier ones, but a broad one only gets a
// place that's left over. They have to be judged again, as the others no longer set any cases
// aside.
fn keep_first(cases: [Case], prospects: [Prospect], trial: Trial) -> Lineup {
  proved require trial.is_for(cases) and are_valid(prospects, cases, trial)

  claim result.spots.size <= trial.options.max_spots and are_among(result.prospects, prospects)
  claim trial.are_sound(result.spots, cases)

  broad_last = prospects.sorted_by(prospect => is_broad(prospect.group.counts.cases, cases.size))

  // Usually the first ones still stand, which spares the slower way below.
  max_spots = trial.options.max_spots
  first = Lineup.of(cases, broad_last.first_items(max_spots), trial)
  if first.spots.size == max_spots { return first }

  var shown = Lineup.empty()
  for _ in 0..max_spots {
    shown = with_one_more(cases, shown, broad_last, trial) else break
  }

  shown
}

// Adds the first of the prospects that leaves all of them distinct, if there's one.
fn with_one_more(cases: [Case], shown: Lineup, prospects: [Prospect], trial: Trial) -> Lineup? {
  proved require trial.is_for(cases) and are_valid(prospects, cases, trial)
  proved require are_among(shown.prospects, prospects)

  claim if result is some(more) {
    more.spots.size == shown.spots.size + 1 and are_among(more.prospects, prospects)
  }

  claim if result is some(more) { trial.are_sound(more.spots, cases) }

  for prospect in prospects {
    if shown.spots.any(spot => spot.condition == prospect.group.condition) { continue }
    kept = Lineup.of(cases, shown.prospects + [prospect], trial)
    if kept.spots.size > shown.spots.size { return kept }
  }

  none
}
