// Sees through a constant in the counts that the first one doesn't reveal.
//
// Code may skip its setup for one item, or count nothing until a window fits, and a plan may start
// too high for its first count to be setup. However it got there, a constant cancels out of the
// difference between two counts. But a difference magnifies jitter, so it isn't always clearer.

part of growth

// Plots how far the counts rise from the first point, if that fits a curve much better than the
// counts themselves. Otherwise the points are left as they are.
fn without_offset(take points: List<Point>) -> List<Point> {
  claim result.size == points.size
  claim every i, point in points { result[i].size == point.size }

  if not can_fit(points) { return points }
  if not points[1..].all(point => point.steps > points[0].steps) { return points }

  // The first point doesn't rise from itself, so it shows the rise to the second.
  rises =
    List.filled_by(points.size, i => rise_between(points[i], points[if i == 0 { 1 } else { 0 }]))
  (plain_growth, plain_misfit) = best_match(points)
  (growth, misfit) = best_match(rises)

  // A false pass is the worse mistake. With the right constant, n sqrt n looks much like n log n.
  limit = if Int(growth) > Int(plain_growth) { 0.25 } else { 0.01 }
  if misfit < limit and misfit < plain_misfit / 2.0 { rises } else { points }
}

fn rise_between(point: Point, other: Point) -> Point {
  Point { ..point, log_steps: F64((point.steps - other.steps).abs()).ln(), setup_size: other.size }
}

// The closest curve, and how far off it may be, as a share of the points' own slope. Level counts
// have a share of 1 or more, since a large enough constant would level any curve.
fn best_match(points: [Point]) -> (Growth, F64) {
  require points.size >= 3

  closest = closest_fit(fit_all(points))

  // Slopes are rounded, so each may be up to 1 more than it seems.
  doubt = closest.drift.abs() + closest.margin() + 1
  slope = fit(:constant, points).drift.abs() + 1
  (closest.growth, F64(doubt) / F64(slope))
}
