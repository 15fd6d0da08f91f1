// Measures whether the counts are gaining on the claimed curve, overall and at the last few sizes.

part of growth

// How the counts move against the claimed curve, once noise has been allowed for.
type Pace = keeps_within | unclear | pulls_away

// The counts may gain on the claimed curve by half a factor of log n. Lower-order terms, as in
// n log n - n, gain less than that, and a whole missing logarithm gains more.
fn pace(claimed: Growth, points: [Point]) -> Pace {
  require points.size >= 3

  // The counts gain on the claim by `gain`, give or take `noise`.
  spec gain = fit(claimed, points).drift
  spec noise = 3 * fit(claimed, points).noise
  spec log_gain = drift_of_log(points)
  claim (result is :pulls_away) == (claimed is not :exponential and gain - noise > log_gain / 2)
  claim (result is :keeps_within) == (claimed is :exponential or gain + noise < log_gain / 2)

  if claimed is :exponential { return :keeps_within }

  tolerance = drift_of_log(points) / 2
  against = fit(claimed, points)
  if against.drift - against.margin() > tolerance { return :pulls_away }
  if against.drift + against.margin() < tolerance { :keeps_within } else { :unclear }
}

// The drift that one factor of log n makes at these sizes. It's a plain log n whatever was taken
// off as setup, since one that's measured from the setup's size is steeper.
fn drift_of_log(points: [Point]) -> Int {
  require points.size >= 3

  level = points.map(point => to_point(Sample { size: point.size, steps: 1 }))
  -fit(:logarithmic, level).drift
}

// The pace at the last few sizes. A sharp bend is far from any straight line, so `pace` alone would
// excuse it as noise.
fn recent_pace(claimed: Growth, points: [Point]) -> Pace {
  require can_fit(points)

  if has_taken_off(claimed, points) { :pulls_away } else { pace(claimed, last_points(points)) }
}

// The points from a quarter of the largest size on, or more if those are too few.
fn last_points(points: [Point]) -> [Point] {
  require points.size >= fewest_points

  claim result.size >= fewest_points
  claim identical(result, points[points.size - result.size..])
  claim result.size == max(6, points.count(point => point.size >= points[points.size - 1].size / 4))

  largest = points[points.size - 1].size
  points.last_items(max(points.count(point => point.size >= largest / 4), fewest_points))
}
