// Recognizes counts that follow an exponential of any base. The scores can't, since they measure
// average drift, and an exponential that starts flatter than a cubic and ends steeper has none.

part of growth

// Counts that follow an exponential keep that claim, and exceed every other.
fn judge_as_exponential(claimed: Growth) -> Verdict {
  if claimed is :exponential { :holds(:exponential) } else { :exceeded(:exponential) }
}

fn is_exponential(points: [Point]) -> Bool {
  require can_fit(points)

  points.map(point => point.steps).is_sorted()
    and (bends_past_cubic(points) or fits_exponential_best(points))
}

// Whether the counts end clearly steeper than a cubic, and their logarithm is much closer to a
// straight line in n than in log n. This finds noisy exponentials, and whatever is steeper still.
fn bends_past_cubic(points: [Point]) -> Bool {
  require can_fit(points)

  last = points[points.size - 1]
  half = points.last_where(point => point.size <= last.size / 2) else return false

  // When the size doubles, a cubic rises eightfold, and these have to rise over tenfold.
  doublings = (F64(last.size) / F64(half.size)).log2()
  if (count_of(last) / count_of(half)).log10() <= doublings { return false }

  logs = points.map(point => count_of(point).ln())
  level = points.map(_ => 1.0)
  is_much_closer(
    residual(logs, [level, points.map(point => F64(point.size))]),
    residual(logs, [level, points.map(point => point.log_size)]),
  )
}

// Whether some a + b c^n is much closer to the counts than any polynomial up to a cubic. This finds
// smooth exponentials even if their base is small, or they have a setup cost.
fn fits_exponential_best(points: [Point]) -> Bool {
  require can_fit(points)

  (first, middle, last) = (points[0], points[points.size / 2], points[points.size - 1])
  place = place_of(middle, first, last)
  share = F64(middle.steps - first.steps) / F64(last.steps - first.steps)
  if not (0.0 < share < place) { return false }
  rate = fitted_rate(place, share)

  // Each term is divided by the count, so that the small counts matter as much as the large.
  powers = List.filled_by(4, power => {
    points.map(point => place_of(point, first, last).powi(power) / count_of(point))
  })

  rises = points.map(point => (rate * place_of(point, first, last)).expm1() / count_of(point))
  whole = points.map(_ => 1.0)
  is_much_closer(residual(whole, [powers[0], rises]), residual(whole, powers))
}

// The extra billionth keeps rounding from deciding between two fits that are both exact.
fn is_much_closer(own: F64, other: F64) -> Bool { 2.0 * own + 1e-9 < other }

// The count with its setup cost left in. As in a plot, 0 is taken as 1.
fn count_of(point: Point) -> F64 { F64(max(point.steps, 1)) }

// Where a point's size is, from 0 at the first to 1 at the last.
fn place_of(point: Point, first: Point, last: Point) -> F64 {
  F64(point.size - first.size) / F64(last.size - first.size)
}

// The rate at which an exponential makes this share of its rise from 0 to 1 by this place. Unlike
// `scoring_rate`, it finds a base however small, and no setup cost affects it. No count can grow as
// much as e^64.
fn fitted_rate(place: F64, share: F64) -> F64 {
  var low = 0.0, high = 64.0
  for _ in 0..32 {
    rate = (low + high) / 2.0
    if (rate * place).expm1() / rate.expm1() > share { low = rate } else { high = rate }
  }

  high
}

// The rate of the exponential that's scored beside the other curves. `fitted_rate` won't do there,
// since with a base near 1 it could pass for any of them. So this rises at least as much as a cubic
// over the first half of the points, and has to predict the rest.
fn scoring_rate(first: Point, middle: Point) -> F64 {
  rise = max(middle.log_steps - first.log_steps, 3.0 * (middle.log_size - first.log_size))
  rise / F64(middle.size - first.size)
}

// How far the values are from the closest sum of multiples of the terms, by least squares.
fn residual(values: [F64], terms: [List<F64>]) -> F64 {
  var rest = copy values, taken = List<List<F64>>()
  for term in terms {
    var new = copy term
    for earlier in taken { take_out(edit new, earlier) }
    take_out(edit rest, new)
    taken.push(new)
  }

  rest.sum(value => value * value).sqrt()
}

// Subtracts the multiple of the term that leaves the values smallest.
fn take_out(edit values: [F64], term: [F64]) {
  if values.size != term.size { panic("each has a number for every point") }
  var overlap = 0.0
  for i, value in values { overlap += value * term[i] }
  multiple = overlap / term.sum(value => value * value)
  for i in 0..values.size { values[i] -= multiple * term[i] }
}
