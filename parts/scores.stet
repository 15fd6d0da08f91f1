// Decides what the curves' scores say about a claim: which curve is closest, and whether it ties.

part of growth

// Scores every curve on the points, and measures the claim's pace.
fn judge_by_closest_curve(claimed: Growth, points: [Point]) -> Verdict {
  require can_fit(points)

  // All eight curves are scored, and the claims on `weigh_ties_and_pace` cover the verdict.
  claim result == weigh_ties_and_pace(
    claimed,
    fit_all(points),
    pace(claimed, points),
    recent_pace(claimed, points),
  )

  // A claim never passes if any steeper curve scores as well as the one that's named.
  claim if result is :holds(named) {
    every steeper: Growth {
      if not claimed.covers(steeper) {
        fit(steeper, points).drift.abs() > fit(named, points).drift.abs()
      }
    }
  }

  // If any other curve ties with the closest, the verdict is inconclusive.
  claim every best: Growth, other: Growth {
    if other != best
        and is_closest(best, points)
        and fits_as_well(fit(other, points), fit(best, points)) {
      result is :inconclusive(_, _)
    }
  }

  // These steps tie the list that `weigh_ties_and_pace` is given to the curves that the claims are
  // about.
  fits = fit_all(points)
  spec closest = closest_fit(fits)
  prove closest == fit(closest.growth, points)

  // No curve is missing, so the closest in the list is the closest of all.
  prove every growth: Growth { fits.has(fit(growth, points)) }

  // Several curves may be the closest, but they're all equally far off.
  prove every growth: Growth {
    if is_closest(growth, points) { fit(growth, points).drift.abs() == closest.drift.abs() }
  }

  verdict = weigh_ties_and_pace(claimed, fits, pace(claimed, points), recent_pace(claimed, points))

  // A tie with any closest curve comes down to a tie with the one that `weigh_ties_and_pace`
  // picked.
  prove every other: Growth {
    if other != closest.growth and fits_as_well(fit(other, points), closest) {
      verdict is :inconclusive(_, _)
    }
  }

  // Any other closest curve ties with that one too.
  prove every best: Growth {
    if is_closest(best, points) { fits_as_well(fit(best, points), closest) }
  }

  // Without this step, the proof about a pass takes ten times as long.
  prove if verdict is :holds(named) { fit(named, points) == closest }
  verdict
}

spec fn is_closest(growth: Growth, points: [Point]) -> Bool {
  3 <= points.size <= 1 << 48 and every other: Growth {
    fit(growth, points).drift.abs() <= fit(other, points).drift.abs()
  }
}

// The closest curve isn't enough to go on. The counts may lie between the claim and the next curve,
// as n^2 log n does, or a small quadratic term may only show at the largest sizes. So this also
// takes their pace over all the points, and over the last few.
fn weigh_ties_and_pace(claimed: Growth, fits: [Fit], overall: Pace, lately: Pace) -> Verdict {
  require fits.size >= 1

  spec best = closest_fit(fits)
  spec has_tie = any other in fits { other.growth != best.growth and fits_as_well(other, best) }

  // A tie is always inconclusive, and names two curves that really are tied.
  claim if has_tie {
    result is :inconclusive(flatter, steeper)
      and (flatter == best.growth or steeper == best.growth)
      and any other in fits {
        other.growth != best.growth
          and (flatter == other.growth or steeper == other.growth)
          and fits_as_well(other, best)
      }
  }

  // If several curves tie with the closest, the one that's named is the closest of them.
  claim if has_tie and result is :inconclusive(flatter, steeper) {
    any named in fits {
      named.growth != best.growth
        and (named.growth == flatter or named.growth == steeper)
        and every other in fits {
          if other.growth != best.growth and fits_as_well(other, best) {
            named.drift.abs() <= other.drift.abs()
          }
        }
    }
  }

  claim if result is :inconclusive(flatter, steeper) { steeper.is_steeper_than(flatter) }
  claim result is not :too_few_sizes

  // A claim never passes if a steeper curve is as close as any, or if the counts are leaving it.
  claim if result is :holds(named) {
    named == best.growth
      and overall is not :pulls_away
      and lately is not :pulls_away
      and every other in fits {
        if not claimed.covers(other.growth) { other.drift.abs() > best.drift.abs() }
      }
  }

  // Clear evidence gets a clear verdict.
  claim if not has_tie and overall == lately {
    (if overall is :keeps_within and claimed.covers(best.growth) { result is :holds(_) })
      and if overall is :pulls_away { result is :exceeded(_) }
  }

  // Counts that fit a steeper curve best break the claim, unless they've since leveled off.
  claim if not has_tie and not claimed.covers(best.growth) {
    result
      == if lately is :keeps_within {
        :inconclusive(claimed, best.growth)
      } else {
        :exceeded(best.growth)
      }
  }

  // The last few sizes can't overrule the rest, or the rest them.
  claim if not has_tie and claimed.covers(best.growth) and claimed is not :exponential {
    match (overall, lately) {
      (:pulls_away, :pulls_away) | (:pulls_away, :unclear) => result is :exceeded(none)
      (:pulls_away, :keeps_within) | (_, :pulls_away) => result is :inconclusive(flatter, steeper)
        and flatter == best.growth
        and Int(steeper) == Int(claimed) + 1
      else => result is :holds(_)
    }
  }

  closest = closest_fit(fits)
  rivals = fits.filter(other => other.growth != closest.growth and fits_as_well(other, closest))
  if not rivals.is_empty() { return between(closest.growth, closest_fit(rivals).growth) }

  if not claimed.covers(closest.growth) {
    // Growth that has since leveled off may have been a passing phase.
    if lately is :keeps_within { return between(claimed, closest.growth) }
    return :exceeded(closest.growth)
  }

  if overall is not :pulls_away and lately is not :pulls_away { return :holds(closest.growth) }
  if overall is :pulls_away and lately is not :keeps_within { return :exceeded(none) }
  next = Growth.all.get(Int(claimed) + 1) else return :exceeded(none)
  between(closest.growth, next)
}

fn closest_fit(fits: [Fit]) -> Fit {
  require fits.size >= 1

  claim fits.has(result) and every other in fits { result.drift.abs() <= other.drift.abs() }

  fits.min_by(each => each.drift.abs()) else panic("there's at least one fit")
}

// Two curves fit about equally well if both are within the noise, or if the counts lie between
// them and the other curve is at most twice as far off, or only further off by the noise.
// Erratic counts fit every curve equally badly.
fn fits_as_well(other: Fit, closest: Fit) -> Bool {
  // An exact tie is one, and a curve that's far behind steady counts never ties.
  claim if other.drift.abs() == closest.drift.abs() { result }
  claim if result and not closest.is_erratic {
    other.drift.abs() <= 2 * closest.drift.abs() + 3 * closest.noise
  }

  // Unless they're erratic, the counts have to lie between the curves or within the noise of both.
  spec lies_between = other.drift * closest.drift < 0
  spec noise = 3 * closest.noise
  claim if closest.is_erratic or other.drift.abs() <= noise { result }
  claim if not closest.is_erratic and lies_between {
    result
      == (other.drift.abs() <= 2 * closest.drift.abs()
        or other.drift.abs() - closest.drift.abs() <= noise)
  }

  claim if not closest.is_erratic and not lies_between and other.drift.abs() > closest.drift.abs() {
    result == (other.drift.abs() <= noise)
  }

  is_between = other.drift.sign() != closest.drift.sign()
  slack = max(closest.drift.abs(), closest.margin())
  reach = if is_between { closest.drift.abs() + slack } else { slack }
  closest.is_erratic or other.drift.abs() <= reach
}

fn between(a: Growth, b: Growth) -> Verdict {
  if b.is_steeper_than(a) { :inconclusive(a, b) } else { :inconclusive(b, a) }
}
