// How far a group of the searched cases has to stand out for the search to take it up.

// The p-value at which a difference among the searched cases is worth following up. It's about one
// over the number of ways to choose a term.
pub const promising = 0.005

// A candidate with less lift than this is far from promising, so it's spared the exact tests.
pub const min_lift = 2.0
