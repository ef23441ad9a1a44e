// Picks out an attribute's weak categories, and sorts them into tiers that are about equally weak.
//
// Among many categories, the worst few always look striking together. So a way to divide them is
// scored by how much likelier it makes the results, less the number of ways that it was picked
// from. Both are natural logarithms.
import ./cases { Goal }
import ./chance
import ./options { Gap }
import ./sets { is_weak }
import ./tally { Tally, is_far_above }

// A division has to make the results about 20 times likelier, after allowing for luck.
const min_score = 3.0

pub data Category { code: Size, tally: Tally }

// Some rows, and the categories that enough of them have for a set.
pub data CategoryTallies { whole: Tally, categories: List<Category> }

// What it takes for some categories to be a spot.
pub data Standard { goal: Goal, gap: Gap, min_rows: Size }

// Whether the categories could be different parts of the whole.
pub spec fn fit_in(categories: [Category], whole: Tally) -> Bool {
  (every category in categories { category.tally.unchanged() >= 0 })
    and categories.sum(category => category.tally.worse) <= whole.worse
    and categories.sum(category => category.tally.better) <= whole.better
    and categories.sum(category => category.tally.unchanged()) <= whole.unchanged()
}

pub spec fn CategoryTallies.is_valid(self) -> Bool { fit_in(@categories, @whole) }

// Returns the tally of the categories that have these codes.
pub fn CategoryTallies.tally(self, codes: [Size]) -> Tally {
  proved require @is_valid()

  claim @whole.includes(result)

  wanted = Set.of(codes)

  // Some of the categories add up to no more than all of them do.
  proof filter_fits(@categories, @whole, category => wanted.has(category.code))
  total(@categories.filter(category => wanted.has(category.code)), proof_only(@whole))
}

// Returns the codes in each tier. The worst tier comes first, as do its most striking categories.
pub fn CategoryTallies.tiers(self, standard: Standard) -> List<List<Size>> {
  proved require @is_valid()

  var weak = @weak_enough(standard).sorted_by(category => -category.tally.rate())
  var found = List<List<Size>>()
  while not weak.is_empty() {
    decreases weak.size
    invariant fit_in(weak, @whole)

    milder = weak.split_off(first_tier_size(weak, standard.min_rows, proof_only(@whole)))
    found.push(most_striking_first(weak, @whole).map(category => category.code))
    weak = milder
  }

  found
}

// Returns weak categories with `min_rows` between them, if there are any. Those that are too small
// are joined by milder ones, which they would otherwise hide.
fn CategoryTallies.weak_enough(self, standard: Standard) -> List<Category> {
  proved require @is_valid()

  claim fit_in(result, @whole)

  var codes = Set<Size>()
  for _ in 0..=@categories.size {
    others = @without(codes)
    if @whole.cases - others.whole.cases >= standard.min_rows {
      proof filter_fits(@categories, @whole, category => codes.has(category.code))
      return @categories.filter(category => codes.has(category.code))
    }

    more = weakest(others.categories, others.whole, standard)
    if more.is_empty() { break }
    codes.extend(more.map(category => category.code))
  }

  []
}

// Takes away the categories that have these codes, along with their rows.
fn CategoryTallies.without(self, codes: Set<Size>) -> CategoryTallies {
  proved require @is_valid()

  claim result.is_valid()

  var whole = @whole, categories = List<Category>()
  for at, category in @categories {
    invariant fit_in(categories + @categories[at..], whole)

    if codes.has(category.code) {
      whole = whole.without(category.tally)
    } else {
      categories.push(category)
    }
  }

  CategoryTallies { whole, categories }
}

// Returns the categories that stand out most from all the other rows, each by the gap.
fn weakest(categories: [Category], whole: Tally, standard: Standard) -> List<Category> {
  proved require fit_in(categories, whole)

  claim fit_in(result, whole)

  Standard { goal, gap, .. } = standard
  var suspects = most_striking_first(
    categories.filter(category => category.tally.reaches(gap) and not may_be_flaky(category.tally)),
    whole,
  )

  loop {
    decreases suspects.size
    invariant fit_in(suspects, whole)

    size = leader_count(suspects, whole, categories.size) else return []
    left = whole.without(total(suspects[..size], proof_only(whole)))
    if suspects[..size].all(category => is_weak(category.tally, left, goal, gap)) {
      return suspects[..size]
    }

    proof filter_fits(suspects, whole, category => is_weak(category.tally, left, goal, gap))
    suspects = suspects.filter(category => is_weak(category.tally, left, goal, gap))
  }
}

// Returns how many of the first suspects stand out together. A striking first one would vouch for
// any lucky ones behind it, so those have to stand out without it too.
fn leader_count(suspects: [Category], whole: Tally, count: Size) -> Size? {
  proved require fit_in(suspects, whole) and suspects.size <= count

  claim if result is some(size) { 0 < size <= suspects.size }

  size = try best_cut(suspects, whole, count, is_worse)
  others = whole.without(suspects[0].tally)
  if best_cut(suspects[1..size], others, count - 1, is_worse) is none { 1 } else { size }
}

fn is_worse(group: Tally, rest: Tally) -> Bool { group.rate() > rest.rate() }

// Whether results that merely flip could explain the harm, to within two standard deviations. About
// as many would flip for the worse as did for the better.
fn may_be_flaky(tally: Tally) -> Bool { F64(tally.harm()) < 2.0 * (2.0 * F64(tally.better)).sqrt() }

// `weak` has the highest rates first.
fn first_tier_size(weak: [Category], min_rows: Size, whole: ProofOnly<Tally>) -> Size {
  proved require weak.size > 0 and fit_in(weak, whole)

  claim 0 < result <= weak.size

  var size = weak.size
  loop {
    decreases size

    cut = best_cut(weak[..size - 1], total(weak[..size], whole), size, (worse, milder) => {
      min(worse.cases, milder.cases) >= min_rows and is_far_above(worse.rate(), milder.rate())
    })

    size = cut else return size
  }
}

// Returns how many of the first categories are best told apart from the rest of the whole, unless
// that may be luck. They were picked from `count` categories.
fn best_cut(
  categories: [Category],
  whole: Tally,
  count: Size,
  is_allowed: pure fn(Tally, Tally) -> Bool,
) -> Size? {
  proved require fit_in(categories, whole) and categories.size <= count

  claim if result is some(size) { 0 < size <= categories.size }

  undivided = ln_likelihood(whole)
  var rest = whole, best: Size? = none, best_score = min_score
  for at, category in categories {
    invariant fit_in(categories[at..], rest) and whole.includes(rest)
    invariant if best is some(size) { 0 < size <= at }

    rest = rest.without(category.tally)
    group = whole.without(rest)
    if not is_allowed(group, rest) { continue }

    score = ln_likelihood(group) + ln_likelihood(rest) - undivided - chance.ln_choose(count, at + 1)
    if score > best_score {
      best = at + 1
      best_score = score
    }
  }

  best
}

// Returns the logarithm of the chance of just these outcomes, at the tally's own rates.
fn ln_likelihood(tally: Tally) -> F64 {
  var sum = 0.0
  for count in [Int(tally.worse), tally.better, tally.unchanged()] {
    if count > 0 { sum += F64(count) * (F64(count) / F64(tally.cases)).ln() }
  }

  sum
}

fn most_striking_first(categories: [Category], whole: Tally) -> List<Category> {
  claim is_permutation(result, categories)

  categories.sorted_by(category => -category.tally.standard_score(whole))
}

fn total(categories: [Category], whole: ProofOnly<Tally>) -> Tally {
  proved require fit_in(categories, whole)

  claim whole.includes(result) and is_total(result, categories)

  var sum = Tally {}
  for at, category in categories {
    invariant is_total(sum, categories[..at])

    // The sums stay within the whole, so they can't overflow.
    prove fit_in(categories[..at + 1], whole)
    sum.cases += category.tally.cases
    sum.worse += category.tally.worse
    sum.better += category.tally.better
  }

  sum
}

spec fn is_total(sum: Tally, categories: [Category]) -> Bool {
  sum.worse == categories.sum(category => category.tally.worse)
    and sum.better == categories.sum(category => category.tally.better)
    and sum.unchanged() == categories.sum(category => category.tally.unchanged())
}

proof fn filter_fits(categories: [Category], whole: Tally, is_kept: fn(Category) -> Bool) {
  require fit_in(categories, whole)

  claim fit_in(categories.filter(is_kept), whole)

  filter_sum(categories, is_kept, each => each.tally.worse)
  filter_sum(categories, is_kept, each => each.tally.better)
  filter_sum(categories, is_kept, each => each.tally.unchanged())
}
