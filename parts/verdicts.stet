// Decides what the curves' scores say about a claimed growth rate.

part of growth

pub type Verdict =
  // The closest curve is the claimed one, or a flatter one.
  | holds(Growth)
  // The counts outgrow the claim. This names the closest curve, if that's steeper than the claim.
  | exceeded(Growth?)
  // The counts can't tell these two curves apart. The flatter one is first.
  | inconclusive(Growth, Growth)
  // The plan ended before there was enough to compare.
  | too_few_sizes

// How the counts move against the claimed curve, once noise has been allowed for.
type Pace = keeps_within | unclear | pulls_away

// Judges a claim by samples whose sizes rise. A claim is an upper limit, so it also passes if a
// stricter one does. That can happen because a leap past the stricter curve may not be one past
// the looser, which is then fitted across it.
fn judge(claimed: Growth, samples: [Sample]) -> Verdict {
  spec own = judge_alone(claimed, samples)

  claim (result is :holds(_)) == any stricter: Growth {
    claimed.covers(stricter) and judge_alone(stricter, samples) is :holds(_)
  }

  claim if own is :holds(_) or result is not :holds(_) { result == own }
  claim is_well_formed(result, claimed)
  claim (result is :too_few_sizes) == not can_fit(plot(samples))
  claim if samples.size < 6 { result is :too_few_sizes }
  claim passes_polynomials(result, claimed, samples)

  verdict = judge_alone(claimed, samples)
  if verdict is :holds(_) | :too_few_sizes { return verdict }
  for at in reverse 0..Int(claimed) {
    invariant every tried: Growth {
      if at <= Int(tried) and claimed.covers(tried) { judge_alone(tried, samples) is not :holds(_) }
    }

    if judge_alone(Growth.all[at], samples) is :holds(closest) { return :holds(closest) }
  }

  verdict
}

// Judges a claim by all of the compared sizes, or by those from the last cliff on.
fn judge_overall(claimed: Growth, samples: [Sample]) -> Verdict {
  spec settled = points_from_last_cliff(claimed, samples)

  claim (result is :too_few_sizes) == not can_fit(plot(samples))
  claim is_well_formed(result, claimed)
  claim passes_polynomials(result, claimed, samples)

  // On any other counts, the claims on `judge_points` cover the verdict, unless they leap again.
  claim if can_fit(plot(samples)) and not covers_exactly(claimed, samples) {
    if not can_fit(settled) {
      result == :exceeded(none)
    } else if judge_points(claimed, settled) is :holds(_) and leaps_again(claimed, samples) {
      is_undecided(result, claimed)
    } else {
      result == judge_points(claimed, settled)
    }
  }

  claim if claimed is :exponential { result is not :exceeded(_) }

  plotted = plot(samples)
  if not can_fit(plotted) { return :too_few_sizes }

  // An exact match is the best fit, even if its lower terms make it look like a cliff.
  if exact_growth(large_samples(samples)) is some(exact) and claimed.covers(exact) {
    return :holds(exact)
  }

  // No curve fits across a cliff. So the claim is judged by what follows it, and is broken unless
  // that's enough to show that the counts have settled.
  cliff = last_cliff(claimed, samples) else 0
  points = plotted.filter(point => point.size >= cliff)

  // An exponential claim has no cliff, so it keeps every point. The proof is slow without this
  // step.
  prove if claimed is :exponential { identical(points, plotted) }
  if not can_fit(points) { return :exceeded(none) }
  verdict = judge_points(claimed, points)
  if verdict is :holds(_) and leaps_again(claimed, samples) { undecided(claimed) } else { verdict }
}

// The verdict when the counts neither pass the claim nor rule it out.
fn undecided(claimed: Growth) -> Verdict {
  claim is_undecided(result, claimed)

  next = Growth.all.get(Int(claimed) + 1) else panic("nothing outgrows the steepest claim")
  :inconclusive(claimed, next)
}

spec fn is_undecided(verdict: Verdict, claimed: Growth) -> Bool {
  verdict is :inconclusive(flatter, steeper)
    and flatter == claimed
    and Int(steeper) == Int(claimed) + 1
}

// A pass names a curve that the claim covers, and a tie names the flatter curve first.
spec fn is_well_formed(verdict: Verdict, claimed: Growth) -> Bool {
  match verdict {
    :holds(closest) => claimed.covers(closest)
    :inconclusive(flatter, steeper) => steeper.is_steeper_than(flatter)
    else => true
  }
}

// Counts that are exactly a polynomial keep every claim that covers it.
spec fn passes_polynomials(verdict: Verdict, claimed: Growth, samples: [Sample]) -> Bool {
  samples.size <= 1 << 48 and every polynomial: Polynomial {
    if verdict is not :too_few_sizes
        and sizes_rise(large_samples(samples))
        and polynomial.matches(large_samples(samples))
        and polynomial.growth() is some(highest)
        and claimed.covers(highest) {
      verdict == :holds(highest)
    }
  }
}

spec fn covers_exactly(claimed: Growth, samples: [Sample]) -> Bool {
  samples.size <= 1 << 48
    and large_samples(samples).size >= 4
    and exact_growth(large_samples(samples)) is some(exact)
    and claimed.covers(exact)
}

spec fn points_from_last_cliff(claimed: Growth, samples: [Sample]) -> [Point] {
  cliff = last_cliff(claimed, samples) else 0
  plot(samples).filter(point => point.size >= cliff)
}

// Counts that follow an exponential keep that claim alone. Any others go by the curves' scores.
fn judge_points(claimed: Growth, points: [Point]) -> Verdict {
  require can_fit(points)

  claim if is_exponential(points) {
    (result is :holds(_)) == (claimed is :exponential)
      and rules_out(result, claimed) == (claimed is not :exponential)
  } else {
    result == judge_by_scores(claimed, points)
  }

  claim is_well_formed(result, claimed) and result is not :too_few_sizes

  if not is_exponential(points) { return judge_by_scores(claimed, points) }
  if claimed is :exponential { :holds(:exponential) } else { :exceeded(:exponential) }
}

// Compares the curves on how far the counts rise, if that's clearer, or else on the counts.
fn judge_by_scores(claimed: Growth, points: [Point]) -> Verdict {
  require can_fit(points)

  spec is_in_doubt = is_ruled_out_doubtfully(claimed, points)
  spec compared = if is_in_doubt { points } else { clear_rises(points) else points }
  spec scored = compare_curves(claimed, compared)

  // The claims on `compare_curves` cover the verdict, except that doubt may withhold a pass.
  claim if is_in_doubt
      and scored is :holds(named)
      and not (named == claimed and is_steady_between_jumps(claimed, points)) {
    is_undecided(result, claimed)
  } else {
    result == scored
  }

  rises = clear_rises(points) else return compare_curves(claimed, points)
  by_rises = compare_curves(claimed, rises)
  if not (rules_out(by_rises, claimed) and is_gain_doubtful(claimed, points)) { return by_rises }

  // Setup makes the counts themselves look flatter than the work, so a pass takes more than them.
  by_counts = compare_curves(claimed, points)
  :holds(closest) = by_counts else return by_counts
  if closest == claimed and is_steady_between_jumps(claimed, points) { return by_counts }
  undecided(claimed)
}

spec fn is_ruled_out_doubtfully(claimed: Growth, points: [Point]) -> Bool {
  6 <= points.size <= 1 << 48
    and clear_rises(points) is some(rises)
    and rules_out(compare_curves(claimed, rises), claimed)
    and is_gain_doubtful(claimed, points)
}

fn compare_curves(claimed: Growth, points: [Point]) -> Verdict {
  require can_fit(points)

  // All eight curves are scored, and the claims on `decide` cover the verdict.
  claim result
    == decide(claimed, fit_all(points), pace(claimed, points), recent_pace(claimed, points))

  // A claim never passes if any steeper curve scores as well as the one that's named.
  claim if result is :holds(named) {
    every steeper: Growth {
      if not claimed.covers(steeper) {
        fit(steeper, points).drift.abs() > fit(named, points).drift.abs()
      }
    }
  }

  // If any other curve ties with the closest, the verdict is inconclusive.
  claim every best: Growth, other: Growth {
    if other != best
        and is_closest(best, points)
        and fits_as_well(fit(other, points), fit(best, points)) {
      result is :inconclusive(_, _)
    }
  }

  // These steps tie the list that `decide` is given to the curves that the claims are about.
  fits = fit_all(points)
  spec closest = closest_fit(fits)
  prove closest == fit(closest.growth, points)

  // No curve is missing, so the closest in the list is the closest of all.
  prove every growth: Growth { fits.has(fit(growth, points)) }

  // Several curves may be the closest, but they're all equally far off.
  prove every growth: Growth {
    if is_closest(growth, points) { fit(growth, points).drift.abs() == closest.drift.abs() }
  }

  verdict = decide(claimed, fits, pace(claimed, points), recent_pace(claimed, points))

  // A tie with any closest curve comes down to a tie with the one that `decide` picked.
  prove every other: Growth {
    if other != closest.growth and fits_as_well(fit(other, points), closest) {
      verdict is :inconclusive(_, _)
    }
  }

  // Any other closest curve ties with that one too.
  prove every best: Growth {
    if is_closest(best, points) { fits_as_well(fit(best, points), closest) }
  }

  // Without this step, the proof about a pass takes ten times as long.
  prove if verdict is :holds(named) { fit(named, points) == closest }
  verdict
}

spec fn is_closest(growth: Growth, points: [Point]) -> Bool {
  3 <= points.size <= 1 << 48 and every other: Growth {
    fit(growth, points).drift.abs() <= fit(other, points).drift.abs()
  }
}

// The closest curve isn't enough to go on. The counts may lie between the claim and the next curve,
// as n^2 log n does, or a small quadratic term may only show at the largest sizes. So this also
// takes their pace over all the points, and over the last few.
fn decide(claimed: Growth, fits: [Fit], overall: Pace, lately: Pace) -> Verdict {
  require fits.size >= 1

  spec best = closest_fit(fits)
  spec has_tie = any other in fits { other.growth != best.growth and fits_as_well(other, best) }

  // A tie is always inconclusive, and names two curves that really are tied.
  claim if has_tie {
    result is :inconclusive(flatter, steeper)
      and (flatter == best.growth or steeper == best.growth)
      and any other in fits {
        other.growth != best.growth
          and (flatter == other.growth or steeper == other.growth)
          and fits_as_well(other, best)
      }
  }

  // If several curves tie with the closest, the one that's named is the closest of them.
  claim if has_tie and result is :inconclusive(flatter, steeper) {
    any named in fits {
      named.growth != best.growth
        and (named.growth == flatter or named.growth == steeper)
        and every other in fits {
          if other.growth != best.growth and fits_as_well(other, best) {
            named.drift.abs() <= other.drift.abs()
          }
        }
    }
  }

  claim if result is :inconclusive(flatter, steeper) { steeper.is_steeper_than(flatter) }
  claim result is not :too_few_sizes

  // A claim never passes if a steeper curve is as close as any, or if the counts are leaving it.
  claim if result is :holds(named) {
    named == best.growth
      and overall is not :pulls_away
      and lately is not :pulls_away
      and every other in fits {
        if not claimed.covers(other.growth) { other.drift.abs() > best.drift.abs() }
      }
  }

  // Clear evidence gets a clear verdict.
  claim if not has_tie and overall == lately {
    (if overall is :keeps_within and claimed.covers(best.growth) { result is :holds(_) })
      and if overall is :pulls_away { result is :exceeded(_) }
  }

  // Counts that fit a steeper curve best break the claim, unless they've since leveled off.
  claim if not has_tie and not claimed.covers(best.growth) {
    result
      == if lately is :keeps_within {
        :inconclusive(claimed, best.growth)
      } else {
        :exceeded(best.growth)
      }
  }

  // The last few sizes can't overrule the rest, or the rest them.
  claim if not has_tie and claimed.covers(best.growth) and claimed is not :exponential {
    match (overall, lately) {
      (:pulls_away, :pulls_away) | (:pulls_away, :unclear) => result is :exceeded(none)
      (:pulls_away, :keeps_within) | (_, :pulls_away) => result is :inconclusive(flatter, steeper)
        and flatter == best.growth
        and Int(steeper) == Int(claimed) + 1
      else => result is :holds(_)
    }
  }

  closest = closest_fit(fits)
  rivals = fits.filter(other => other.growth != closest.growth and fits_as_well(other, closest))
  if not rivals.is_empty() { return between(closest.growth, closest_fit(rivals).growth) }

  if not claimed.covers(closest.growth) {
    // Growth that has since leveled off may have been a passing phase.
    if lately is :keeps_within { return between(claimed, closest.growth) }
    return :exceeded(closest.growth)
  }

  if overall is not :pulls_away and lately is not :pulls_away { return :holds(closest.growth) }
  if overall is :pulls_away and lately is not :keeps_within { return :exceeded(none) }
  next = Growth.all.get(Int(claimed) + 1) else return :exceeded(none)
  between(closest.growth, next)
}

fn closest_fit(fits: [Fit]) -> Fit {
  require fits.size >= 1

  claim fits.has(result) and every other in fits { result.drift.abs() <= other.drift.abs() }

  fits.min_by(each => each.drift.abs()) else panic("there's at least one fit")
}

// Two curves fit about equally well if both are within the noise, or if the counts lie between
// them and the other curve is at most twice as far off, or only further off by the noise.
// Erratic counts fit every curve equally badly.
fn fits_as_well(other: Fit, closest: Fit) -> Bool {
  // An exact tie is one, and a curve that's far behind steady counts never ties.
  claim if other.drift.abs() == closest.drift.abs() { result }
  claim if result and not closest.is_erratic {
    other.drift.abs() <= 2 * closest.drift.abs() + 3 * closest.noise
  }

  // Unless they're erratic, the counts have to lie between the curves or within the noise of both.
  spec lies_between = other.drift * closest.drift < 0
  spec noise = 3 * closest.noise
  claim if closest.is_erratic or other.drift.abs() <= noise { result }
  claim if not closest.is_erratic and lies_between {
    result
      == (other.drift.abs() <= 2 * closest.drift.abs()
        or other.drift.abs() - closest.drift.abs() <= noise)
  }

  claim if not closest.is_erratic and not lies_between and other.drift.abs() > closest.drift.abs() {
    result == (other.drift.abs() <= noise)
  }

  is_between = other.drift.sign() != closest.drift.sign()
  slack = max(closest.drift.abs(), closest.margin())
  reach = if is_between { closest.drift.abs() + slack } else { slack }
  closest.is_erratic or other.drift.abs() <= reach
}

// How far noise may have moved the drift. It's wide, since it may come from a handful of points.
fn Fit.margin(self) -> Int { 3 * @noise }

fn between(a: Growth, b: Growth) -> Verdict {
  if b.is_steeper_than(a) { :inconclusive(a, b) } else { :inconclusive(b, a) }
}

// The counts may gain on the claimed curve by half a factor of log n. Lower-order terms, as in
// n log n - n, gain less than that, and a whole missing logarithm gains more.
fn pace(claimed: Growth, points: [Point]) -> Pace {
  require points.size >= 3

  // The counts gain on the claim by `gain`, give or take `noise`.
  spec gain = fit(claimed, points).drift
  spec noise = 3 * fit(claimed, points).noise
  spec log_gain = drift_of_log(points)
  claim (result is :pulls_away) == (claimed is not :exponential and gain - noise > log_gain / 2)
  claim (result is :keeps_within) == (claimed is :exponential or gain + noise < log_gain / 2)

  if claimed is :exponential { return :keeps_within }

  tolerance = drift_of_log(points) / 2
  against = fit(claimed, points)
  if against.drift - against.margin() > tolerance { return :pulls_away }
  if against.drift + against.margin() < tolerance { :keeps_within } else { :unclear }
}

// The drift that one factor of log n makes at these sizes. It's a plain log n whatever was taken
// off as setup, since one that's measured from the setup's size is steeper.
fn drift_of_log(points: [Point]) -> Int {
  require points.size >= 3

  level = points.map(point => to_point(Sample { size: point.size, steps: 1 }))
  -fit(:logarithmic, level).drift
}

// The pace at the last few sizes. A sharp bend is far from any straight line, so `pace` alone would
// excuse it as noise.
fn recent_pace(claimed: Growth, points: [Point]) -> Pace {
  require can_fit(points)

  if has_taken_off(claimed, points) { :pulls_away } else { pace(claimed, last_points(points)) }
}

// Whether the last count has gained as much as a cliff on all those up to half its size. It may
// have done that in several steps, none of which was a cliff.
fn has_taken_off(claimed: Growth, points: [Point]) -> Bool {
  require can_fit(points)

  claim if claimed is :exponential { not result }

  if claimed is :exponential { return false }

  ratios = log_ratios(claimed, points)
  last = points.size - 1
  earlier = ratios.first_items(points.count(point => point.size <= points[last].size / 2))
  earlier.all(ratio => ratios[last] > ratio + cliff_factor.ln() + rounding_error)
}

// The points from a quarter of the largest size on, or more if those are too few.
fn last_points(points: [Point]) -> [Point] {
  require points.size >= fewest_points

  claim result.size >= fewest_points
  claim identical(result, points[points.size - result.size..])
  claim result.size == max(6, points.count(point => point.size >= points[points.size - 1].size / 4))

  largest = points[points.size - 1].size
  points.last_items(max(points.count(point => point.size >= largest / 4), fewest_points))
}
