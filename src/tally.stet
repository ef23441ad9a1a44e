// Reduces both kinds of search to one measure, so that the same rules serve for each.
import ./cases { Goal }
import ./counts { Counts }
import ./options { Gap }

// In a search for failures, `worse` counts those that failed, and `better` is 0. In a search for
// regressions they count those that broke and those that were fixed, so a group whose results
// merely flip back and forth comes out even.
pub data Tally { cases: Size = 0, worse: Size = 0, better: Size = 0 }

pub fn Tally.of(counts: Counts, goal: Goal) -> Tally {
  match goal {
    :failures => Tally { cases: counts.cases, worse: counts.failed }
    :regressions => Tally { cases: counts.cases, worse: counts.broke, better: counts.fixed }
  }
}

// The number of failures, or how far that number has risen.
pub fn Tally.harm(self) -> Int { @worse - @better }

pub fn Tally.unchanged(self) -> Int { @cases - @worse - @better }

// The harm per case.
pub fn Tally.rate(self) -> F64 { F64(@harm()) / F64(@cases) }

// The harm per case, once some of these cases are taken away.
pub fn Tally.rate_without(self, inner: Tally) -> F64 {
  F64(@harm() - inner.harm()) / F64(@cases - inner.cases)
}

// How much more harm there is than there would be at the usual rate.
pub fn Tally.extra_harm(self, usual_rate: F64) -> F64 { F64(@harm()) - usual_rate * F64(@cases) }

// Whether one rate is more than twice the other, which is what it takes to keep two weak groups
// apart.
pub fn is_far_above(rate: F64, other: F64) -> Bool { rate > 2.0 * other }

// Returns the gap as a float, to compare with rates. That's good enough for a guess, but a spot is
// only confirmed by `reaches` and `exceeds`, which are exact.
pub fn as_rate(gap: Gap) -> F64 { F64(gap.units) / 10_000.0 }

// Whether `inner` could be the tally of some of these cases.
pub spec fn Tally.includes(self, inner: Tally) -> Bool {
  inner.worse <= @worse
    and inner.better <= @better
    and 0 <= inner.cases - inner.worse - inner.better <= @cases - @worse - @better
}

pub fn Tally.without(self, inner: Tally) -> Tally {
  proved require @includes(inner)

  Tally { cases: @cases - inner.cases, worse: @worse - inner.worse, better: @better - inner.better }
}

// Whether the harm per case is at least `gap`.
pub fn Tally.reaches(self, gap: Gap) -> Bool {
  @cases > 0 and i128(@harm()) * 10_000 >= i128(gap.units) * i128(@cases)
}

// Whether the harm per case is at least `gap` more than the other's.
pub fn Tally.exceeds(self, other: Tally, gap: Gap) -> Bool {
  difference = i128(@harm()) * i128(other.cases) - i128(other.harm()) * i128(@cases)
  @cases > 0
    and other.cases > 0
    and difference * 10_000 >= i128(gap.units) * i128(@cases) * i128(other.cases)
}

// Returns how many standard deviations the harm is above that of a random draw from `whole`. It's
// quick but rough, so it ranks conditions and doesn't confirm them.
pub fn Tally.standard_score(self, whole: Tally) -> F64 {
  if @cases == 0 or @cases == whole.cases { return 0.0 }

  mean = F64(whole.harm()) / F64(whole.cases)
  variance = F64(whole.worse + whole.better) / F64(whole.cases) - mean * mean
  if variance <= 0.0 { return 0.0 }

  share_outside = F64(whole.cases - @cases) / F64(whole.cases)
  (F64(@harm()) - mean * F64(@cases)) / (variance * F64(@cases) * share_outside).sqrt()
}

// What a wide filter keeps includes what a narrow one does, in the sense of `Tally.includes`.
pub proof fn filters_nest<T: Exact>(
  items: [T],
  wide: fn(T) -> Bool,
  narrow: fn(T) -> Bool,
  is_worse: fn(T) -> Bool,
  is_better: fn(T) -> Bool,
) {
  require every item in items { wide(item) or not narrow(item) }
  require every item in items { not (is_worse(item) and is_better(item)) }

  spec whole = items.filter(wide)
  spec inner = items.filter(narrow)

  claim inner.count(is_worse) <= whole.count(is_worse)
  claim inner.count(is_better) <= whole.count(is_better)
  claim 0
    <= inner.size - inner.count(is_worse) - inner.count(is_better)
    <= whole.size - whole.count(is_worse) - whole.count(is_better)

  if items.size > 0 {
    filters_nest(items[..items.size - 1], wide, narrow, is_worse, is_better)
  }
}
