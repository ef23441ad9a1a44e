// Judges some prospects together, and puts those that are weak spots in a report's order.
import ./cases { Case, Goal }
import ./marks
import ./rule_lemmas
import ./rules
import ./spots { Prospect, Remainder, Spot, confirm }
import ./tally { Tally }
import ./trial { Trial }

// Spots that can be shown together, and in the same order, the prospects that they came from. A
// spot depends on those above it, so a lineup is changed by making a new one from prospects.
pub type Lineup { pub readonly spots: List<Spot>, pub readonly prospects: List<Prospect> }
  claim @spots.size == @prospects.size
  claim every at, spot in @spots { identical(spot.condition, @prospects[at].group.condition) }

pub fn Lineup.empty() -> Lineup { Lineup { spots: [], prospects: [] } }

// Gives each place in turn to the worst prospect that can be shown there.
pub fn Lineup.of(cases: [Case], prospects: [Prospect], trial: Trial) -> Lineup {
  proved require trial.is_for(cases) and are_valid(prospects, cases, trial)

  claim result.spots.size <= prospects.size and are_among(result.prospects, prospects)
  claim trial.are_sound(result.spots, cases)

  // None is left out that could be shown below the others.
  claim result.spots.size == prospects.size or every prospect in prospects {
    not trial.could_be_shown(prospect.group.condition, result.spots, cases)
  }

  var kept = List<Spot>(), sources = List<Prospect>()
  var remainder = Remainder.of(cases, List.filled(cases.size, true), trial, proof_only(kept))
  ranked = worst_first(prospects, trial.goal)
  for count in 0..ranked.size {
    invariant kept.size == count and sources.size == count and are_among(sources, ranked)

    // Each spot is judged against just those above it, so a later one can't undo that.
    invariant trial.are_sound(kept, cases)

    // Each place so far went to the worst prospect that could have it.
    invariant every prospect in ranked {
      trial.is_in_its_place(prospect.group.condition, prospect.group.counts, kept, cases)
    }

    // Only a spot that was kept covers its cases.
    invariant remainder.is_below(kept, cases, trial.options)

    (at, spot) = first_confirmed(cases, ranked, remainder, trial, kept) else break

    // It stands below those kept, and it was refused in the place of each milder one.
    proof rule_lemmas.one_more_is_sound(kept, spot, cases, trial)
    kept.push(spot)
    sources.push(ranked[at])
    is_uncovered = marks.without(remainder.is_uncovered, ranked[at].is_inside)
    remainder = Remainder.of(cases, is_uncovered, trial, proof_only(kept))
  }

  Lineup { spots: kept, prospects: sources }
}

// Returns the first of the prospects that can be shown below these spots, along with its position.
fn first_confirmed(
  cases: [Case],
  prospects: [Prospect],
  remainder: Remainder,
  trial: Trial,
  above: [Spot],
) -> (Size, Spot)? {
  proved require trial.is_for(cases) and are_valid(prospects, cases, trial)
  proved require remainder.is_below(above, cases, trial.options)

  claim if result is some((at, spot)) {
    at < prospects.size
      and identical(spot.condition, prospects[at].group.condition)
      and spot.counts == prospects[at].group.counts
      and trial.stands_below(spot, above, cases)
  }

  claim every passed_over in 0..(result?.0 else prospects.size) {
    not trial.could_be_shown(prospects[passed_over].group.condition, above, cases)
  }

  for at, prospect in prospects {
    if confirm(cases, prospect, remainder, trial, above) is some(spot) { return (at, spot) }
  }

  none
}

fn worst_first(prospects: [Prospect], goal: Goal) -> List<Prospect> {
  claim is_permutation(result, prospects)
  claim every at, prospect in result {
    every earlier in result[..at] {
      not (rules.rate(prospect.group.counts, goal) > rules.rate(earlier.group.counts, goal))
    }
  }

  prospects.sorted_by(prospect => -Tally.of(prospect.group.counts, goal).rate())
}

pub spec fn are_valid(prospects: [Prospect], cases: [Case], trial: Trial) -> Bool {
  every prospect in prospects { prospect.is_valid(cases, trial) }
}

pub spec fn are_among(some_prospects: [Prospect], prospects: [Prospect]) -> Bool {
  every each in some_prospects {
    any prospect in prospects { identical(prospect, each) }
  }
}
