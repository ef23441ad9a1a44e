// Narrows the proposals down to a few weak spots that each say something new.
import ./cases { Case }
import ./conditions { Condition }
import ./crowding
import ./lineup { Lineup, are_among }
import ./pieces { with_whole_set }
import ./rule_lemmas
import ./rules
import ./spots { Prospect, Spot }
import ./trial { Trial }

// Returns the spots to report, with the highest rate first. That puts a condition before its
// simpler parts, which are then only kept if they're bad without it. One that can't be shown in its
// place may still come further down.
pub fn choose(cases: [Case], proposals: [Condition], trial: Trial) -> List<Spot> {
  proved require trial.is_for(cases)

  claim result.size <= trial.options.max_spots
  claim every spot in result {
    any proposal in proposals { identical(proposal, spot.condition) }
  }

  claim trial.are_sound(result, cases)
  claim rules.never_repeat(result, cases) by {
    rule_lemmas.distinct_spots_never_repeat(result, cases, trial.options)
  }

  prospects = proposals.filter_map(condition => Prospect.measure(cases, condition, trial))
  var shown = Lineup.of(cases, prospects, trial)
  for whole in prospects {
    invariant are_among(shown.prospects, prospects) and trial.are_sound(shown.spots, cases)

    shown = with_whole_set(cases, shown, whole, trial)
  }

  if shown.spots.size > trial.options.max_spots {
    shown = crowding.cut_down(cases, shown, prospects, trial)
  }

  // Each spot has its prospect's condition, and each prospect has its proposal's.
  prove every prospect in shown.prospects {
    any proposal in proposals { identical(proposal, prospect.group.condition) }
  }

  shown.spots
}
