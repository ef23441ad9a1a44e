// Puts sets back together. A piece of a set is a spot that names only some of its categories. One
// may have gone first just for its slightly higher rate, or have been needed below a spot that was
// dropped since.
import ./cases { Case }
import ./lineup { Lineup, are_among, are_valid }
import ./spots { Prospect }
import ./tally { Tally, as_rate }
import ./trial { Trial }

// Shows `whole` in place of the pieces that it can replace, if every other spot still stands.
pub fn with_whole_set(cases: [Case], take lineup: Lineup, whole: Prospect, trial: Trial) -> Lineup {
  proved require trial.is_for(cases) and whole.is_valid(cases, trial)
  proved require are_valid(lineup.prospects, cases, trial) and trial.are_sound(lineup.spots, cases)

  claim result.spots.size <= lineup.spots.size and trial.are_sound(result.spots, cases)
  claim are_among(result.prospects, lineup.prospects + [whole])

  shown = lineup.prospects
  at = shown.find_where(spot => can_replace(whole, spot, trial)) else return lineup
  below = shown[at + 1..].filter(spot => not can_replace(whole, spot, trial))
  wanted = shown[..at] + [whole] + below
  joined = Lineup.of(cases, wanted, trial)
  if joined.spots.size == wanted.size { joined } else { lineup }
}

// Whether the spot is a piece of `whole`, whose other categories are about as weak.
pub fn can_replace(whole: Prospect, spot: Prospect, trial: Trial) -> Bool {
  piece = Tally.of(spot.group.counts, trial.goal)
  others_rate = Tally.of(whole.group.counts, trial.goal).rate_without(piece)
  spot.group.condition.is_piece_of(whole.group.condition)
    and (piece.rate() - others_rate).abs() < as_rate(trial.options.min_gap)
}
