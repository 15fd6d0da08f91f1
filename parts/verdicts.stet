// Decides what the curves' scores say about a claimed growth rate.

part of growth

pub type Verdict =
  // The closest curve is the claimed one, or a flatter one.
  | holds(Growth)
  // The counts outgrow the claim. This names the closest curve, if that's steeper than the claim.
  | exceeded(Growth?)
  // The counts can't tell these two curves apart. The flatter one is first.
  | inconclusive(Growth, Growth)
  // The plan ended before there was enough to compare.
  | too_few_sizes

// Judges a claim by samples whose sizes rise. A claim is an upper limit, so it also passes if a
// stricter one does. That can happen because a leap past the stricter curve may not be one past
// the looser, which is then fitted across it.
fn judge(claimed: Growth, samples: [Sample]) -> Verdict {
  spec own = judge_alone(claimed, samples)

  claim (result is :holds(_)) == any stricter: Growth {
    claimed.covers(stricter) and judge_alone(stricter, samples) is :holds(_)
  }

  claim if own is :holds(_) or result is not :holds(_) { result == own }
  claim is_well_formed(result, claimed)
  claim (result is :too_few_sizes) == not can_fit(plot(samples))
  claim if samples.size < 6 { result is :too_few_sizes }
  claim passes_polynomials(result, claimed, samples)

  verdict = judge_alone(claimed, samples)
  if verdict is :holds(_) | :too_few_sizes { return verdict }
  for at in reverse 0..Int(claimed) {
    invariant every tried: Growth {
      if at <= Int(tried) and claimed.covers(tried) { judge_alone(tried, samples) is not :holds(_) }
    }

    if judge_alone(Growth.all[at], samples) is :holds(closest) { return :holds(closest) }
  }

  verdict
}

// Judges a claim by all of the compared sizes, or by those from the last cliff on.
fn judge_overall(claimed: Growth, samples: [Sample]) -> Verdict {
  spec settled = points_from_last_cliff(claimed, samples)

  claim (result is :too_few_sizes) == not can_fit(plot(samples))
  claim is_well_formed(result, claimed)
  claim passes_polynomials(result, claimed, samples)

  // On any other counts, the claims on `judge_points` cover the verdict, unless they leap again.
  claim if can_fit(plot(samples)) and not covers_exactly(claimed, samples) {
    if not can_fit(settled) {
      result == :exceeded(none)
    } else if judge_points(claimed, settled) is :holds(_) and leaps_again(claimed, samples) {
      is_undecided(result, claimed)
    } else {
      result == judge_points(claimed, settled)
    }
  }

  claim if claimed is :exponential { result is not :exceeded(_) }

  plotted = plot(samples)
  if not can_fit(plotted) { return :too_few_sizes }

  // An exact match is the best fit, even if its lower terms make it look like a cliff.
  if exact_growth(large_samples(samples)) is some(exact) and claimed.covers(exact) {
    return :holds(exact)
  }

  // No curve fits across a cliff. So the claim is judged by what follows it, and is broken unless
  // that's enough to show that the counts have settled.
  cliff = last_cliff(claimed, samples) else 0
  points = plotted.filter(point => point.size >= cliff)

  // An exponential claim has no cliff, so it keeps every point. The proof is slow without this
  // step.
  prove if claimed is :exponential { identical(points, plotted) }
  if not can_fit(points) { return :exceeded(none) }
  verdict = judge_points(claimed, points)
  if verdict is :holds(_) and leaps_again(claimed, samples) { undecided(claimed) } else { verdict }
}

// The verdict when the counts neither pass the claim nor rule it out.
fn undecided(claimed: Growth) -> Verdict {
  claim is_undecided(result, claimed)

  next = Growth.all.get(Int(claimed) + 1) else panic("nothing outgrows the steepest claim")
  :inconclusive(claimed, next)
}

spec fn is_undecided(verdict: Verdict, claimed: Growth) -> Bool {
  verdict is :inconclusive(flatter, steeper)
    and flatter == claimed
    and Int(steeper) == Int(claimed) + 1
}

// A pass names a curve that the claim covers, and a tie names the flatter curve first.
spec fn is_well_formed(verdict: Verdict, claimed: Growth) -> Bool {
  match verdict {
    :holds(closest) => claimed.covers(closest)
    :inconclusive(flatter, steeper) => steeper.is_steeper_than(flatter)
    else => true
  }
}

// Counts that are exactly a polynomial keep every claim that covers it.
spec fn passes_polynomials(verdict: Verdict, claimed: Growth, samples: [Sample]) -> Bool {
  samples.size <= 1 << 48 and every polynomial: Polynomial {
    if verdict is not :too_few_sizes
        and sizes_rise(large_samples(samples))
        and polynomial.matches(large_samples(samples))
        and polynomial.growth() is some(highest)
        and claimed.covers(highest) {
      verdict == :holds(highest)
    }
  }
}

spec fn covers_exactly(claimed: Growth, samples: [Sample]) -> Bool {
  samples.size <= 1 << 48
    and large_samples(samples).size >= 4
    and exact_growth(large_samples(samples)) is some(exact)
    and claimed.covers(exact)
}

spec fn points_from_last_cliff(claimed: Growth, samples: [Sample]) -> [Point] {
  cliff = last_cliff(claimed, samples) else 0
  plot(samples).filter(point => point.size >= cliff)
}

// Counts that follow an exponential keep that claim alone. Any others go by the curves' scores.
fn judge_points(claimed: Growth, points: [Point]) -> Verdict {
  require can_fit(points)

  claim if is_exponential(points) {
    (result is :holds(_)) == (claimed is :exponential)
      and rules_out(result, claimed) == (claimed is not :exponential)
  } else {
    result == judge_by_scores(claimed, points)
  }

  claim is_well_formed(result, claimed) and result is not :too_few_sizes

  if not is_exponential(points) { return judge_by_scores(claimed, points) }
  if claimed is :exponential { :holds(:exponential) } else { :exceeded(:exponential) }
}

// Compares the curves on how far the counts rise, if that's clearer, or else on the counts.
fn judge_by_scores(claimed: Growth, points: [Point]) -> Verdict {
  require can_fit(points)

  spec is_in_doubt = is_ruled_out_doubtfully(claimed, points)
  spec compared = if is_in_doubt { points } else { clear_rises(points) else points }
  spec scored = compare_curves(claimed, compared)

  // The claims on `compare_curves` cover the verdict, except that doubt may withhold a pass.
  claim if is_in_doubt
      and scored is :holds(named)
      and not (named == claimed and is_steady_between_jumps(claimed, points)) {
    is_undecided(result, claimed)
  } else {
    result == scored
  }

  rises = clear_rises(points) else return compare_curves(claimed, points)
  by_rises = compare_curves(claimed, rises)
  if not (rules_out(by_rises, claimed) and is_gain_doubtful(claimed, points)) { return by_rises }

  // Setup makes the counts themselves look flatter than the work, so a pass takes more than them.
  by_counts = compare_curves(claimed, points)
  :holds(closest) = by_counts else return by_counts
  if closest == claimed and is_steady_between_jumps(claimed, points) { return by_counts }
  undecided(claimed)
}

spec fn is_ruled_out_doubtfully(claimed: Growth, points: [Point]) -> Bool {
  6 <= points.size <= 1 << 48
    and clear_rises(points) is some(rises)
    and rules_out(compare_curves(claimed, rises), claimed)
    and is_gain_doubtful(claimed, points)
}
