// Takes setup cost off the counts. That's any fixed amount in all of them, which would make
// `10_000 + n` look flatter than n. There are two ways to do it.
//
// `plot` takes off the first count, if that's nearly all setup. But code may skip its setup for one
// item, or count nothing until a window fits, and a plan may start too high for that. So
// `judge_without_setup` also tries how far the counts rise, since a setup cost cancels out of the
// difference between two counts, even if it's below zero. A difference magnifies jitter, though, so
// it isn't always clearer.

part of growth

// The setup cost that the first count shows, or 0. The cost of a tiny input is nearly all setup.
// It's left in if the counts jitter close to it, since taking it off would magnify the jitter.
fn setup_cost(first: Sample, large: [Sample]) -> Count {
  claim result == 0 or (first.size <= 4 and result == first.steps)

  // Taking it off never wipes out a count.
  claim result == 0 or every sample in large { sample.steps > result }
  claim if first.size <= 4 and every sample in large { 2 * sample.steps > 3 * first.steps } {
    result == first.steps
  }

  is_far_above = large.all(sample => sample.steps - first.steps > first.steps / 2)
  is_steadily_above = large.all(sample => sample.steps > first.steps)
    and large.map(sample => sample.steps).is_sorted()

  if first.size <= 4 and (is_far_above or is_steadily_above) { first.steps } else { 0 }
}

const no_setup = Sample { size: 0, steps: 0 }

// The logarithm of how far a curve rises between the setup's size and the point's. The count that
// was taken off as setup holds some real work too, and n - 4 would look steeper than a plain n.
fn log_rise(point: Point, curve: fn(F64) -> F64) -> F64 {
  start = if point.setup_size == 0 { 0.0 } else { curve(F64(point.setup_size)) }
  (curve(F64(point.size)) - start).abs().ln()
}

// Compares the curves on how far the counts rise, if that's clearer, or else on the counts.
fn judge_without_setup(claimed: Growth, points: [Point]) -> Verdict {
  require can_fit(points)

  spec is_in_doubt = is_ruled_out_doubtfully(claimed, points)
  spec compared = if is_in_doubt { points } else { clear_rises(points) else points }
  spec scored = judge_by_closest_curve(claimed, compared)

  // The claims on `judge_by_closest_curve` cover the verdict, except that doubt may withhold a
  // pass.
  claim if is_in_doubt
      and scored is :holds(named)
      and not (named == claimed and is_steady_between_jumps(claimed, points)) {
    is_undecided(result, claimed)
  } else {
    result == scored
  }

  rises = clear_rises(points) else return judge_by_closest_curve(claimed, points)
  by_rises = judge_by_closest_curve(claimed, rises)
  if not (rules_out(by_rises, claimed) and is_gain_doubtful(claimed, points)) { return by_rises }

  // Setup makes the counts themselves look flatter than the work, so a pass takes more than them.
  by_counts = judge_by_closest_curve(claimed, points)
  :holds(closest) = by_counts else return by_counts
  if closest == claimed and is_steady_between_jumps(claimed, points) { return by_counts }
  undecided(claimed)
}

spec fn is_ruled_out_doubtfully(claimed: Growth, points: [Point]) -> Bool {
  6 <= points.size <= 1 << 48
    and clear_rises(points) is some(rises)
    and rules_out(judge_by_closest_curve(claimed, rises), claimed)
    and is_gain_doubtful(claimed, points)
}

// Plots how far the counts rise from the first point, if that fits a curve much better than the
// counts themselves.
fn clear_rises(points: [Point]) -> List<Point>? {
  claim if result is some(plotted) {
    plotted.size == points.size and every i, point in points { plotted[i].size == point.size }
  }

  if not can_fit(points) { return none }
  if not points[1..].all(point => point.steps > points[0].steps) { return none }

  // The first point doesn't rise from itself, so it shows the rise to the second.
  rises =
    List.filled_by(points.size, i => rise_between(points[i], points[if i == 0 { 1 } else { 0 }]))
  (plain_growth, plain_misfit) = best_match(points)
  (growth, misfit) = best_match(rises)

  // A false pass is the worse mistake. With the right setup cost, n sqrt n looks much like n log n.
  limit = if growth.is_steeper_than(plain_growth) { 0.25 } else { 0.01 }
  if misfit < limit and misfit < plain_misfit / 2.0 { rises } else { none }
}

// Like a count of 0, a rise of 0 is plotted as 1.
fn rise_between(point: Point, other: Point) -> Point {
  rise = max((point.steps - other.steps).abs(), 1)
  Point { ..point, log_steps: F64(rise).ln(), setup_size: other.size }
}

// The closest curve, and how far off it may be, as a share of the points' own slope. Level counts
// have a share of 1 or more, since a large enough setup cost would level any curve.
fn best_match(points: [Point]) -> (Growth, F64) {
  require points.size >= 3

  closest = closest_fit(fit_all(points))

  // Slopes are rounded, so each may be up to 1 more than it seems.
  doubt = closest.drift.abs() + closest.margin() + 1
  slope = fit(:constant, points).drift.abs() + 1
  (closest.growth, F64(doubt) / F64(slope))
}

// Rises from one point all share its error. If it's just after a jump in the counts, as when an
// array has been copied, the first few are low, and the rest seem to gain on any curve. So this
// measures each from half its own size instead, and asks whether their gain is within the noise.
fn is_gain_doubtful(claimed: Growth, points: [Point]) -> Bool {
  // Any rise at all is a gain on a constant.
  if claimed is :constant { return false }

  doublings = points.filter_map(point => {
    points.last_where(half => half.size <= point.size / 2).map(half => rise_between(point, half))
  })

  if doublings.size < 3 { return false }
  gain = fit(claimed, doublings)
  gain.drift <= gain.margin()
}

// Whether the counts climb between their jumps at the very same multiple of the claimed curve in
// the last third of the strides as in the first. A missing factor would raise it, and noise would
// move it.
fn is_steady_between_jumps(claimed: Growth, points: [Point]) -> Bool {
  require can_fit(points)

  strides = List.filled_by(points.size - 1, i => rise_between(points[i + 1], points[i]))
  rates = log_ratios(claimed, strides)
  early = slowest(rates.first_items(rates.size / 3))
  late = slowest(rates.last_items(rates.size / 3))
  (late - early).abs() < rounding_error
}

fn slowest(rates: [F64]) -> F64 {
  rates.min_by(rate => rate) else panic("there's at least one rate")
}
