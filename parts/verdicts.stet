// Takes a growth claim from its samples to a verdict. The rules apply in this order.
//
// `judge_alone` applies these, without regard to any other claim:
// 1. With too little to compare, there's no verdict (`can_fit`, in curves.stet).
// 2. An exact polynomial that the claim covers passes (`covered_polynomial`, in polynomials.stet).
// 3. Only the stretch of sizes from the last leap on is judged, and a second leap withholds a pass
//    (`judge_from_last_leap`, in leaps.stet). On that stretch, `judge_stretch` applies these:
//    a. An exponential keeps that claim alone (`judge_as_exponential`, in exponentials.stet).
//    b. Otherwise any setup cost is taken off (`judge_without_setup`, in setup.stet),
//    c. and the closest curve, ties and pace decide (`judge_by_closest_curve`, in scores.stet).
// 4. Work that starts late may save a claim (`allow_for_late_start`, in late_work.stet).
//
// Then `judge` and `growth_report` add one each:
// 5. A claim passes if a stricter one does (`nearest_stricter_pass`).
// 6. A size's missing runs can't rule a claim out (`hangs_on_missing_runs`, in checking.stet).

part of growth

pub type Verdict =
  // The closest curve is the claimed one, or a flatter one.
  | holds(Growth)
  // The counts outgrow the claim. This names the closest curve, if that's steeper than the claim.
  | exceeded(Growth?)
  // These two curves fit about equally well, or the counts leave the claim in doubt, and these lie
  // on either side of it. The flatter one is first, and may be the claimed one.
  | inconclusive(Growth, Growth)
  // The plan ended before there was enough to compare.
  | too_few_sizes

// Judges a claim by samples whose sizes rise.
fn judge(claimed: Growth, samples: [Sample]) -> Verdict {
  spec own = judge_alone(claimed, samples)

  claim (result is :holds(_)) == any stricter: Growth {
    claimed.covers(stricter) and judge_alone(stricter, samples) is :holds(_)
  }

  claim if own is :holds(_) or result is not :holds(_) { result == own }
  claim is_well_formed(result, claimed)
  claim (result is :too_few_sizes) == not can_fit(plot(samples))
  claim passes_polynomials(result, claimed, samples)

  verdict = judge_alone(claimed, samples)
  if verdict is :holds(_) | :too_few_sizes { return verdict }
  if nearest_stricter_pass(claimed, samples) is some(closest) { :holds(closest) } else { verdict }
}

// Judges a claim without regard to any other.
fn judge_alone(claimed: Growth, samples: [Sample]) -> Verdict {
  claim (result is :too_few_sizes) == not can_fit(plot(samples))
  claim is_well_formed(result, claimed)
  claim passes_polynomials(result, claimed, samples)

  // On any other counts, the claims on these two rules cover the verdict.
  claim if can_fit(plot(samples)) and not covers_exactly(claimed, samples) {
    result == allow_for_late_start(
      judge_from_last_leap(claimed, samples, plot(samples)),
      claimed,
      samples,
    )
  }

  claim if claimed is :exponential { result is not :exceeded(_) }

  plotted = plot(samples)
  if not can_fit(plotted) { return :too_few_sizes }

  // An exact match is the best fit, even if its lower terms make it look like a leap.
  if covered_polynomial(claimed, large_samples(samples)) is some(exact) { return :holds(exact) }

  verdict = judge_from_last_leap(claimed, samples, plotted)
  allow_for_late_start(verdict, claimed, samples)
}

// Judges a claim by a stretch of sizes, such as those from a leap or a late start on.
fn judge_stretch(claimed: Growth, points: [Point]) -> Verdict {
  require can_fit(points)

  claim if is_exponential(points) {
    (result is :holds(_)) == (claimed is :exponential)
      and rules_out(result, claimed) == (claimed is not :exponential)
  } else {
    result == judge_without_setup(claimed, points)
  }

  claim is_well_formed(result, claimed) and result is not :too_few_sizes

  if is_exponential(points) { return judge_as_exponential(claimed) }
  judge_without_setup(claimed, points)
}

// The closest curve of the nearest stricter claim that passes alone. One may pass though this claim
// doesn't, because a leap past its curve may not be one past this, which is then fitted across it.
fn nearest_stricter_pass(claimed: Growth, samples: [Sample]) -> Growth? {
  claim (result is not none) == any stricter: Growth {
    claimed.is_steeper_than(stricter) and judge_alone(stricter, samples) is :holds(_)
  }

  claim if result is some(closest) { claimed.covers(closest) }

  for at in reverse 0..Int(claimed) {
    if judge_alone(Growth.all[at], samples) is :holds(closest) { return closest }
  }

  none
}

fn rules_out(verdict: Verdict, claimed: Growth) -> Bool {
  match verdict {
    :exceeded(_) => true
    :inconclusive(flatter, _) => not claimed.covers(flatter)
    :holds(_) | :too_few_sizes => false
  }
}

// The verdict when the counts neither pass the claim nor rule it out.
fn undecided(claimed: Growth) -> Verdict {
  claim is_undecided(result, claimed)

  next = Growth.all.get(Int(claimed) + 1) else panic("nothing outgrows the steepest claim")
  :inconclusive(claimed, next)
}

spec fn is_undecided(verdict: Verdict, claimed: Growth) -> Bool {
  verdict is :inconclusive(flatter, steeper)
    and flatter == claimed
    and Int(steeper) == Int(claimed) + 1
}

// A pass names a curve that the claim covers, and a tie names the flatter curve first.
spec fn is_well_formed(verdict: Verdict, claimed: Growth) -> Bool {
  match verdict {
    :holds(closest) => claimed.covers(closest)
    :inconclusive(flatter, steeper) => steeper.is_steeper_than(flatter)
    else => true
  }
}

// Counts that are exactly a polynomial keep every claim that covers it.
spec fn passes_polynomials(verdict: Verdict, claimed: Growth, samples: [Sample]) -> Bool {
  samples.size <= 1 << 48 and every polynomial: Polynomial {
    if verdict is not :too_few_sizes
        and sizes_rise(large_samples(samples))
        and polynomial.matches(large_samples(samples))
        and polynomial.growth() is some(highest)
        and claimed.covers(highest) {
      verdict == :holds(highest)
    }
  }
}

spec fn covers_exactly(claimed: Growth, samples: [Sample]) -> Bool {
  samples.size <= 1 << 48
    and large_samples(samples).size >= 4
    and exact_growth(large_samples(samples)) is some(exact)
    and claimed.covers(exact)
}
