// What a search returns.
import ./cases { Goal }
import ./counts { Counts }
import ./spots { Spot }

pub data Report {
  goal: Goal,
  // All of the cases, and those of them that were held back.
  counts: Counts,
  held_back: Counts,
  // How many conditions were tried on the held-back cases.
  proposal_count: Size,
  // The highest failure rate comes first, or in a search for regressions, the steepest rise.
  spots: List<Spot>,
}
