type GroupSize = Int where 10 <= it <= 60
type Tenths = Int where 0 <= it <= 6
type Quarters = Int where 0 <= it <= 4

// The chances that a case breaks, and that it's fixed.
data Chances { breaks: F64, is_fixed: F64 }

// Flakiness makes both likelier, and leaves the decline as it is. At 4, every result flips.
fn Chances.new(decline: Tenths, flakiness: Quarters) -> Chances {
  is_fixed = F64((10 - decline) * flakiness) / 80.0
  Chances { breaks: F64(decline) / 10.0 + is_fixed, is_fixed }
}

fn Chances.of_getting(self, tally: Tally) -> F64 {
  counts = [tally.worse, tally.better, tally.cases - tally.worse - tally.better]
  ways = (F64(tally.cases + 1).ln_gamma() - counts.sum(count => F64(count + 1).ln_gamma())).exp()
  unchanged = max(0.0, 1.0 - @breaks - @is_fixed)
  ways * @breaks.powi(counts[0]) * @is_fixed.powi(counts[1]) * unchanged.powi(counts[2])
}

// This goes through every result that the group can have, beside 4,000 typical other cases.
test "a group that declined just as the others did seldom gets a small p-value, however flaky" (
  size: GroupSize,
  decline: Tenths,
  flakiness: Quarters,
  others_flakiness: Quarters,
  is_in_part: Bool,
) {
  chances = Chances(decline, flakiness)
  others_fixed = 50 * (10 - decline) * others_flakiness
  var outcomes = List<(F64, F64)>()
  for worse in 0..=size {
    for better in 0..=min(worse, size - worse) {
      group = Tally { cases: size, worse, better }
      whole = Tally {
        cases: 4000 + size,
        worse: 400 * decline + others_fixed + worse,
        better: others_fixed + better,
      }

      // The others are either all of the rest, or what's left of a simpler part.
      evidence = if is_in_part {
        everyone = Tally { ..whole, cases: 100 * whole.cases }
        Evidence { goal: :regressions, group, parts: [whole], uncovered: everyone, new: group }
      } else {
        Evidence { goal: :regressions, group, uncovered: whole, new: group }
      }

      outcomes.push((evidence.p_value(), chances.of_getting(group)))
    }
  }

  for level in [0.05, 0.005, 0.0005] {
    expect outcomes.sum(((p_value, chance)) => if p_value <= level { chance } else { 0.0 }) <= level
  }
}
