// Decides which spots are kept when there are more than `max_spots`.
import ./cases { Case, Goal }
import ./lineup { Lineup, are_among, are_valid }
import ./pieces { can_replace, with_whole_set }
import ./spots { Prospect }
import ./tally { Tally }
import ./trial { Trial }

// A spot with over nine tenths of all the cases says little more than that the rest are healthy.
pub fn is_broad(size: Size, case_count: Size) -> Bool { 10 * size > 9 * case_count }

// This is the rule on broad spots. No spot takes a place from one with a higher priority, either by
// its extra harm or by being a set that the other is a piece of.
fn priority(spot: Prospect, trial: Trial) -> Int {
  if is_broad(spot.group.counts.cases, trial.everyone.counts.cases) { 0 } else { 1 }
}

// Keeps the spots that matter most. `all` is the lineup that the prospects make if there's no
// limit.
pub fn cut_down(cases: [Case], all: Lineup, prospects: [Prospect], trial: Trial) -> Lineup {
  proved require trial.is_for(cases) and are_valid(prospects, cases, trial)
  proved require are_among(all.prospects, prospects) and all.spots.size > trial.options.max_spots

  claim result.spots.size <= trial.options.max_spots and are_among(result.prospects, prospects)
  claim trial.are_sound(result.spots, cases)

  ranked = by_extra_harm(all, trial.goal)
  kept = keep_first(cases, ranked, trial)
  joined = with_whole_sets(cases, kept, prospects, trial)
  if joined.spots.size == kept.spots.size { return joined }

  // Joining some pieces has freed a place.
  keep_first(cases, joined.prospects + ranked, trial)
}

// Returns the lineup's prospects, starting with the one whose new cases have the most extra harm.
fn by_extra_harm(lineup: Lineup, goal: Goal) -> List<Prospect> {
  proved require lineup.spots.size > 0

  claim are_among(result, lineup.prospects)

  // All the spots are measured alike, against the cases that are in none of them.
  spots = lineup.spots
  usual_rate = Tally.of(spots[spots.size - 1].left, goal).rate()
  var measured = List.filled_by(spots.size, place => {
    (copy lineup.prospects[place], Tally.of(spots[place].new, goal).extra_harm(usual_rate))
  })

  measured.sort_by(((_, extra_harm)) => -extra_harm)
  measured.map(((prospect, _)) => copy prospect)
}

// Keeps up to `max_spots` of the prospects. Of those with the same priority, it favors the earlier
// ones. They have to be judged again, as the others no longer set any cases aside.
fn keep_first(cases: [Case], prospects: [Prospect], trial: Trial) -> Lineup {
  proved require trial.is_for(cases) and are_valid(prospects, cases, trial)

  claim result.spots.size <= trial.options.max_spots and are_among(result.prospects, prospects)
  claim trial.are_sound(result.spots, cases)

  queue = prospects.sorted_by(prospect => -priority(prospect, trial))

  // Usually the first ones still stand, which spares the slower way below.
  max_spots = trial.options.max_spots
  first = Lineup.of(cases, queue.first_items(max_spots), trial)
  if first.spots.size == max_spots { return first }

  var shown = Lineup.empty()
  for _ in 0..max_spots {
    shown = with_one_more(cases, shown.prospects, queue, trial) else break
  }

  shown
}

// Adds the first of the prospects that leaves all of them distinct, if there's one.
fn with_one_more(cases: [Case], shown: [Prospect], prospects: [Prospect], trial: Trial) -> Lineup? {
  proved require trial.is_for(cases) and are_valid(prospects, cases, trial)
  proved require are_among(shown, prospects)

  claim if result is some(more) {
    more.spots.size == shown.size + 1 and are_among(more.prospects, prospects)
  }

  claim if result is some(more) { trial.are_sound(more.spots, cases) }

  for prospect in prospects {
    if shown.any(spot => spot.group.condition == prospect.group.condition) { continue }
    kept = Lineup.of(cases, shown + [prospect], trial)
    if kept.spots.size > shown.size { return kept }
  }

  none
}

// Without the spots that were dropped, a set may stand where only its pieces could before.
fn with_whole_sets(cases: [Case], kept: Lineup, prospects: [Prospect], trial: Trial) -> Lineup {
  proved require trial.is_for(cases) and are_valid(prospects, cases, trial)
  proved require are_among(kept.prospects, prospects) and trial.are_sound(kept.spots, cases)

  claim result.spots.size <= kept.spots.size and are_among(result.prospects, prospects)
  claim trial.are_sound(result.spots, cases)

  var shown = copy kept
  for whole in prospects {
    is_outranked = shown.prospects.any(spot => {
      can_replace(whole, spot, trial) and priority(spot, trial) > priority(whole, trial)
    })

    if not is_outranked { shown = with_whole_set(cases, shown, whole, trial) }
  }

  shown
}
