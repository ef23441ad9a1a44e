// What a caller can choose about a search.
import siphash

// A difference between two failure rates, where 0.1 is ten percentage points. It's a Decimal so
// that a difference of exactly this size is enough, which floats would often get wrong.
pub type Gap = Decimal(4) where 0 < it <= 1

// Each term doubles the number of simpler parts that have to be counted.
pub type TermCount = Int where 1 <= it <= 6

pub type CategoryCount = Int where 1 <= it <= 64
pub type Positive = Int where 1 <= it <= 1 << 48
pub type Percent = Int where 1 <= it <= 99
pub type Probability = F64 where 0.0 < it < 1.0

pub data Options {
  // The fewest cases in any group that a report shows, counting both searched and held-back ones.
  // That covers a spot, its rest and each entry of its breakdown. Of the cases in no spot above, it
  // also covers the spot's new ones and those that it leaves.
  min_size: Positive = 30,
  // How much worse a spot's new cases have to be than those left, and the spot than each of its
  // simpler parts. For a regression, the spot and its new cases also have to have got this much
  // worse.
  min_gap: Gap = 0.1,
  max_terms: TermCount = 3,
  max_spots: Positive = 5,
  max_examples: Size = 3,
  // The accepted chance of reporting any weak spot when no group is really worse.
  significance: Probability = 0.05,
  held_back_percent: Percent = 50,
  // Picks the cases that are held back.
  seed: u64 = 0,
  // How many conditions of each length the search tries to extend. More is slower and misses less.
  search_width: Positive = 32,
  // The most categories in a set. With 1, no sets are proposed.
  max_categories: CategoryCount = 8,
}

// Says whether the case with this id is held back from the search. Nothing else about the case
// matters, so it stays on its side when results change, or when cases are added or reordered.
pub fn Options.holds_back(self, id: Str) -> Bool {
  Int(siphash.siphash13([0; 16], @seed, id) % 100) < @held_back_percent
}
