// Chooses the cut-offs that the search tries for a numeric attribute.
import ./columns { Histogram, Outcome }
import ./runs { Run }

// This sets how finely a cut-off can be placed, against the time that the search takes.
const quantiles = 256

// A run of numbers is narrow if it spans no more quantiles than this.
const narrow_quantiles = 16

// Returns cut-offs in rising order, each of which has some of the numbers on either side.
pub fn choose(rows: [(F64, Outcome)], min_rows: Size) -> List<F64> {
  sorted_rows = rows.sorted_by(((number, _)) => number)
  ordered = sorted_rows.map(((number, _)) => number)

  // The positions where a larger number begins.
  var steps = List<Int>()
  for at in 1..ordered.size {
    invariant every step in steps { 0 < step < ordered.size }

    if ordered[at - 1] < ordered[at] { steps.push(at) }
  }

  if steps.size > quantiles {
    ends = ends_of_narrow_runs(steps, sorted_rows.map(((_, outcome)) => outcome), min_rows)
    steps = thin_out(steps, ordered.size) + ends
    steps.sort()
    steps.dedup()
  }

  steps.map(at => tidy_cut(ordered[at - 1], ordered[at]))
}

// Keeps the steps on each side of each quantile. It keeps more toward both ends, since a few
// extreme values would otherwise be lost among ordinary ones.
fn thin_out(steps: [Int], size: Size) -> List<Int> {
  proved require size <= 1 << 48  // No list is longer.

  claim every step in result { steps.has(step) }

  var targets = List.filled_by(quantiles, i => size * i / quantiles)
  var distance = size / quantiles
  while distance > 0 {
    decreases distance

    targets.extend([distance, size - distance])
    distance = distance * 2 / 3
  }

  var kept = List<Int>()
  for target in targets {
    next = steps.partition_point(step => step < target)
    if next < steps.size { kept.push(steps[next]) }
    if next > 0 and steps.get(next) != target { kept.push(steps[next - 1]) }
  }

  kept
}

// Returns the steps where a narrow weak run begins or ends. The nearest quantiles would give it a
// large share of healthy neighbors.
fn ends_of_narrow_runs(steps: [Int], outcomes: [Outcome], min_rows: Size) -> List<Int> {
  proved require steps.size < outcomes.size and every step in steps { step <= outcomes.size }

  claim every step in result { steps.has(step) }

  histogram = Histogram.of_stretches(outcomes, steps)
  var ends = List<Int>()
  for run in runs.striking(histogram, Run { from: 0, to: steps.size + 1 }, min_rows) {
    if histogram.between(run.from, run.to).cases * quantiles > outcomes.size * narrow_quantiles {
      continue
    }

    if run.from > 0 { ends.push(steps[run.from - 1]) }
    if run.to <= steps.size { ends.push(steps[run.to - 1]) }
  }

  ends
}

// Returns a number with few decimal places that's above `low`, but not above `high`.
fn tidy_cut(low: F64, high: F64) -> F64 {
  // Adding 0 turns -0 into 0.
  if high == high.round() { return high + 0.0 }
  for places in 0..=15 {
    cut = (low / 2.0 + high / 2.0).round_to(places)
    if low < cut <= high { return cut + 0.0 }
  }

  high
}
