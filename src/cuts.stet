// Chooses the cut-offs that the search tries for a numeric attribute.

// This sets how finely a cut-off can be placed, against the time that the search takes.
const quantiles = 256

// Returns cut-offs in rising order, each of which has some of the numbers on either side.
pub fn choose(numbers: [F64]) -> List<F64> {
  ordered = numbers.sorted_by(number => number)

  // The positions where a larger number begins.
  var steps = List<Int>()
  for at in 1..ordered.size {
    invariant every step in steps { 0 < step < ordered.size }

    if ordered[at - 1] < ordered[at] { steps.push(at) }
  }

  if steps.size > quantiles { steps = thin_out(steps, ordered.size) }
  steps.map(at => tidy_cut(ordered[at - 1], ordered[at]))
}

// Keeps the steps on each side of each quantile. It keeps more toward both ends, since a few
// extreme values would otherwise be lost among ordinary ones.
fn thin_out(steps: [Int], size: Size) -> List<Int> {
  proved require size <= 1 << 48  // No list is longer.

  claim every step in result { steps.has(step) }

  var targets = List.filled_by(quantiles, i => size * i / quantiles)
  var distance = size / quantiles
  while distance > 0 {
    decreases distance

    targets.extend([distance, size - distance])
    distance = distance * 2 / 3
  }

  var kept = List<Int>()
  for target in targets {
    next = steps.partition_point(step => step < target)
    if next < steps.size { kept.push(steps[next]) }
    if next > 0 and steps.get(next) != target { kept.push(steps[next - 1]) }
  }

  kept.sort()
  kept.dedup()
  kept
}

// Returns a number with few decimal places that's above `low`, but not above `high`.
fn tidy_cut(low: F64, high: F64) -> F64 {
  // Adding 0 turns -0 into 0.
  if high == high.round() { return high + 0.0 }
  for places in 0..=15 {
    cut = (low / 2.0 + high / 2.0).round_to(places)
    if low < cut <= high { return cut + 0.0 }
  }

  high
}
