// One-sided significance tests. Each comparison gets an exact one, since the usual approximations
// overstate the evidence when a group is small and failures are rare, which is just where weak
// spots are looked for.
import ./tally { Tally }

// Returns the chance that as many cases as `group` has, drawn at random from `whole`, would show
// at least as much harm. When no case got better, this is Fisher's exact test.
pub fn of_standing_out(group: Tally, whole: Tally) -> F64 {
  proved require whole.includes(group)

  if group.cases == 0 { return 1.0 }

  // This sums over the number of better cases that the draw might have.
  betters = Draw { from: whole.cases, marked: whole.better, size: group.cases }
  (fewest, most) = betters.plausible_range()
  var chance = 0.0
  for better in fewest..=most {
    worses = Draw {
      from: whole.cases - whole.better,
      marked: whole.worse,
      size: group.cases - better,
    }

    chance += betters.chance_of(better) * worses.chance_of_at_least(group.harm() + better)
  }

  min(chance, 1.0)
}

// Returns the chance that at least this many of the changed results would be changes for the
// worse, if each were a coin toss. This is McNemar's exact test.
pub fn of_worsening(group: Tally) -> F64 {
  changed = group.worse + group.better
  var chance = 0.0
  for worse in group.worse..=changed {
    term = (ln_choose(changed, worse) - F64(changed) * F64(2).ln()).exp()
    chance += term
    if 2 * worse > changed and term <= chance * F64.epsilon() { break }
  }

  min(chance, 1.0)
}

// Returns the chance of at least this much harm if the group's results may be more changeable than
// the others in `whole`, but are no worse on average. `of_standing_out` takes them all to be alike,
// so a flaky group passes it too easily. This is a score test with a variance for each side. It's
// approximate, so it's only used to raise the p-value that the exact tests give.
pub fn of_outpacing(group: Tally, whole: Tally) -> F64 {
  proved require whole.includes(group)

  if group.cases == 0 or group.cases == whole.cases { return 1.0 }

  mean = whole.rate()
  share = F64(group.cases) / F64(whole.cases)
  variance = (1.0 - share).powi(2) * variance_of_harm(group, mean)
    + share.powi(2) * variance_of_harm(whole.without(group), mean)
  if variance <= 0.0 { return 1.0 }

  // A result that flips the other way moves the harm by 2, and half of that step is allowed for.
  surplus = F64(group.harm()) - mean * F64(group.cases) - 1.0
  (surplus / (2.0 * variance).sqrt()).erfc() / 2.0
}

// Returns the likeliest variance of the tally's harm, if its true rate is `mean`. This is Tango's
// estimate, in which the chance that a result changes is the larger root of a quadratic.
fn variance_of_harm(tally: Tally, mean: F64) -> F64 {
  cases = F64(tally.cases)
  changed = F64(tally.worse + tally.better)
  drift = F64(tally.harm()) * mean
  linear = changed + drift
  constant = drift - (cases - changed) * mean * mean
  changes = (linear + max(0.0, linear * linear - 4.0 * cases * constant).sqrt()) / 2.0
  changes - cases * mean * mean
}

// Takes `size` items without replacement from among `from`, of which `marked` are marked. Its
// methods are about how many of the items that are taken are marked.
type Draw { from: Size, marked: Size, size: Size }
  claim @marked <= @from and @size <= @from

fn Draw.fewest(self) -> Int { max(0, @size + @marked - @from) }

fn Draw.most(self) -> Int { min(@size, @marked) }

fn Draw.mean(self) -> Int {
  proved require @from > 0

  claim 0 <= result <= @size

  Int(i128(@size) * i128(@marked) / i128(@from))
}

// By Hoeffding's inequality, anything outside this range has a chance that an F64 rounds to 0.
fn Draw.plausible_range(self) -> (Int, Int) {
  proved require @from > 0

  reach = 20 * (@most().isqrt() + 1)
  (max(@fewest(), @mean() - reach), min(@most(), @mean() + reach))
}

fn Draw.chance_of(self, count: Int) -> F64 {
  proved require @fewest() <= count <= @most()

  ln_ways = ln_choose(@marked, count) + ln_choose(@from - @marked, @size - count)
  (ln_ways - ln_choose(@from, @size)).exp()
}

fn Draw.chance_of_at_least(self, count: Int) -> F64 {
  if count <= @fewest() { return 1.0 }
  if count > @most() { return 0.0 }
  if count > @mean() { return @upper_tail(count) }

  unmarked = Draw { ..self, marked: @from - @marked }
  1.0 - unmarked.upper_tail(@size - count + 1)
}

// `start` has to be above the mean, so that the terms shrink and the sum can stop early.
fn Draw.upper_tail(self, start: Int) -> F64 {
  proved require @fewest() <= start <= @most()

  var term = @chance_of(start), chance = 0.0
  for count in start..=@most() {
    chance += term
    term *= F64(@marked - count) * F64(@size - count)
    term /= F64(count + 1) * F64(@from - @marked - @size + count + 1)
    if term <= chance * F64.epsilon() { break }
  }

  chance
}

// Returns the logarithm of the number of ways to choose k things from n.
pub fn ln_choose(n: Int, k: Int) -> F64 {
  proved require 0 <= k <= n < Int.max_value()

  F64(n + 1).ln_gamma() - F64(k + 1).ln_gamma() - F64(n - k + 1).ln_gamma()
}
