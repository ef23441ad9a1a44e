// Narrows the confirmed weak spots down to a few that each say something new.
import ./cases { Case, Goal }
import ./counts { Counts }
import ./evidence { Evidence }
import ./options { Options }
import ./spots { Spot }
import ./tally { Tally }

// `excess` is how much more harm a spot's new cases show than they would at the rate of the rest.
data Kept { position: Size, excess: F64 }

// Returns the positions of the spots to report, with the highest rate first. That puts a condition
// before its simpler parts, which are then only kept if they're bad without it.
pub fn choose(cases: [Case], spots: [Spot], goal: Goal, options: Options) -> List<Size> {
  claim result.size <= options.max_spots

  positions = List.filled_by(spots.size, at => Size(at))
  var kept = keep_distinct(cases, spots, positions, goal, options)
  if kept.size > options.max_spots {
    // The ones that matter most are judged again, as the cases of the others now count as the rest.
    kept.sort_by(each => -each.excess)
    largest = kept[..options.max_spots].map(each => each.position)
    kept = keep_distinct(cases, spots, largest, goal, options)
  }

  kept.map(each => each.position)
}

fn keep_distinct(
  cases: [Case],
  spots: [Spot],
  positions: [Size],
  goal: Goal,
  options: Options,
) -> List<Kept> {
  claim result.size <= positions.size

  var kept = List<Kept>(), uncovered = List.filled_by(cases.size, row => Size(row))
  for position in positions.sorted_by(at => -Tally.of(spots[at].counts, goal).rate()) {
    spot = spots[position]
    var inside = Counts {}, everyone = Counts {}, outside_rows = List<Size>()
    for row in uncovered {
      everyone.add(cases[row])
      if spot.condition.matches(cases[row]) {
        inside.add(cases[row])
      } else {
        outside_rows.push(row)
      }
    }

    new_cases = Evidence { goal, group: Tally.of(inside, goal), everyone: Tally.of(everyone, goal) }
    if is_distinct(spot, new_cases, options) {
      kept.push(Kept { position, excess: excess_harm(new_cases) })
      uncovered = outside_rows
    }
  }

  kept
}

// `new_cases` leaves out every case that's in an earlier spot.
fn is_distinct(spot: Spot, new_cases: Evidence, options: Options) -> Bool {
  2 * new_cases.group.cases >= spot.counts.cases
    and new_cases.shows_gap(options.min_gap)
    and new_cases.p_value() <= options.significance
}

fn excess_harm(evidence: Evidence) -> F64 {
  rest = evidence.everyone.without(evidence.group)
  (evidence.group.rate() - rest.rate()) * F64(evidence.group.cases)
}
