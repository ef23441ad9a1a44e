// Finds runs of neighboring numbers that do much worse than the others. Neither end of a narrow run
// stands out as a cut-off by itself, so the two have to be found together.
import ./chance
import ./columns { Histogram }
import ./thresholds { min_lift, promising }

// A run's ends are clearest at a level halfway between its rate and the usual one. These are the
// levels that are tried, as shares of the way from the usual rate up to 1.
const levels = [0.5, 0.25, 0.125]

// The codes in `from..to`.
pub data Run { from: Size, to: Size }

pub fn Run.has(self, inner: Run) -> Bool { @from <= inner.from < inner.to <= @to }

// Returns the runs that stand out within `all` by more than the luckiest of them would.
pub fn striking(histogram: Histogram, all: Run, min_rows: Size) -> List<Run> {
  proved require all.from <= all.to <= histogram.code_count()

  claim every run in result { all.has(run) }

  whole = histogram.between(all.from, all.to)
  max_chance = promising / F64(all.to - all.from).powi(2)
  var found = List<Run>()
  for share in levels {
    for run in worse_than(histogram, all, whole.rate() + share * (1.0 - whole.rate())) {
      tally = histogram.between(run.from, run.to)
      score = tally.standard_score(whole)
      if tally.cases < min_rows or score < min_lift { continue }

      // A lower level may only give the same run again, or add some unlucky neighbors to it.
      is_diluted = found.any(inner => {
        run.has(inner) and histogram.between(inner.from, inner.to).standard_score(whole) >= score
      })

      if not is_diluted
          and chance.of_standing_out(tally, whole) <= max_chance
          and beats_its_neighbors(histogram, all, run) {
        found.push(run)
      }
    }
  }

  found
}

// Any lucky piece of a wide, mild run stands out from the usual rate too, but not from what's
// beside it.
fn beats_its_neighbors(histogram: Histogram, all: Run, run: Run) -> Bool {
  proved require all.has(run) and all.to <= histogram.code_count()

  reach = 2 * (run.to - run.from)
  nearby = histogram.between(max(all.from, run.from - reach), min(all.to, run.to + reach))
  chance.of_standing_out(histogram.between(run.from, run.to), nearby) <= promising
}

// This is Kadane's scan. A run goes on while it has more harm than `level` would give it, and then
// it's cut back to where that surplus was greatest.
fn worse_than(histogram: Histogram, all: Run, level: F64) -> List<Run> {
  proved require all.from <= all.to <= histogram.code_count()

  claim every run in result { all.has(run) }

  var found = List<Run>(), from = all.from, surplus = 0.0, peak = 0.0
  for code in all.from..all.to {
    invariant all.from <= from <= code and every run in found { all.has(run) }

    tally = histogram.between(code, code + 1)
    surplus += F64(tally.harm()) - level * F64(tally.cases)
    if surplus <= 0.0 {
      (from, surplus, peak) = (code + 1, 0.0, 0.0)
    } else if surplus > peak {
      if peak > 0.0 { _ = found.pop() }
      found.push(Run { from, to: code + 1 })
      peak = surplus
    }
  }

  found
}
