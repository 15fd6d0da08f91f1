// Checks a claimed growth rate, and finds the size at which it stops holding.

part of growth

// `breaks_at` is the size from which the counts rule the claim out, if the verdict is `exceeded`,
// or a tie between two curves that would both break it. The samples are in the order that they were
// measured.
pub data GrowthReport {
  claimed: Growth,
  verdict: Verdict,
  breaks_at: Count?,
  samples: List<Sample>,
}

// An inconclusive verdict isn't a pass.
pub fn GrowthReport.holds(self) -> Bool { @verdict is :holds(_) }

pub GrowthReport is Shown {
  fn text(self) -> Text {
    sizes = describe_sizes(@samples)
    place = if @breaks_at is some(size) { " at size {size}" } else { "" }
    match @verdict {
      :holds(closest) => "{@claimed} holds at {sizes}: the closest curve is {closest}"
      :exceeded(some(closest)) => "{@claimed} stops holding{place}: the closest curve is {closest}"
      :exceeded(none) => "{@claimed} stops holding{place}: the counts pull away from it"
      :inconclusive(flatter, steeper) => {
        tie =
          "{@claimed} is inconclusive at {sizes}: {flatter} and {steeper} fit about equally well"
        if not @claimed.covers(flatter) { return "{tie}, and either would break it{place}" }
        if @claimed.covers(steeper) { "{tie}, and either would keep it" } else { tie }
      }
      :too_few_sizes => "{@claimed} can't be judged at just {sizes}: raise the budget or max_size"
    }
  }
}

// Calls `run` at growing sizes, and judges whether the counts of steps that it returns grow no
// faster than the claimed curve. To check the worst case, have it build its worst input.
pub fn check<E>(claimed: Growth, run: fn(Int) -> Int fails E, plan: Plan = Plan {}) -> GrowthReport
    fails E | NegativeCount {
  claim if succeeds {
    follows_plan(runs_made(), plan) and uses_up_plan(runs_made(), plan)
  }

  claim if succeeds {
    is_start_alone(runs_made(), plan, :growing, none) and is_end_alone(runs_made(), plan, none)
  }

  claim if succeeds { are_samples_of(result.samples, runs_made(), plan, :growing) }
  claim fails == (run_once failed _)

  // The verdict is on the user's claim and all of the samples, so the claims on `judge` cover it,
  // unless only the last size's missing runs would rule the claim out.
  claim if succeeds { result.claimed == claimed }
  claim if succeeds {
    if is_ruled_out_by(result.samples, claimed)
        and not is_ruled_out_anyway(claimed, result.samples, runs_made(), plan) {
      is_undecided(result.verdict, claimed)
    } else {
      result.verdict == judge(claimed, result.samples)
    }
  }

  claim if succeeds
      and runs_at(result.samples[result.samples.size - 1].size, runs_made()) == plan.runs_per_size {
    result.verdict == judge(claimed, result.samples)
  }

  claim if succeeds { is_report_on(result, claimed, runs_made(), plan) }

  // With enough to compare, counts that are exactly a polynomial keep every claim that covers it.
  claim if succeeds and result.verdict is not :too_few_sizes {
    every polynomial: Polynomial {
      if polynomial.matches(large_samples(result.samples))
          and polynomial.growth() is some(highest)
          and claimed.covers(highest) {
        result.holds() and result.verdict == :holds(highest)
      }
    }
  }

  claim if succeeds and result.verdict is :holds(closest) { claimed.covers(closest) }
  claim if succeeds and result.holds() { result.samples.size >= 6 }
  claim if succeeds {
    (result.breaks_at is not none) == match result.verdict {
      :exceeded(_) => true
      :inconclusive(flatter, steeper) =>
        not claimed.covers(flatter) and steeper.is_steeper_than(flatter)
      else => false
    }
  }

  claim if succeeds and result.breaks_at is some(size) {
    is_breaking_size(size, claimed, result.samples)
  }

  // Runs that the budget left out are never what rules a claim out.
  claim if succeeds and result.breaks_at is not none {
    is_ruled_out_anyway(claimed, result.samples, runs_made(), plan)
  }

  measured = measure(plan, :growing, run)
  samples = measured.samples
  proof samples_are_means(runs_made(), plan, :growing, none)
  prove sizes_rise(large_samples(samples)) by {
    still_rise_from(max(samples[samples.size - 1].size.isqrt(), 2), samples)
  }

  least_mean = measured.least_mean(plan)
  spec last = samples[samples.size - 1]
  prove last_total(runs_made()) == total_at(last.size, runs_made())
  prove if runs_at(last.size, runs_made()) == plan.runs_per_size { least_mean == last.steps }
  growth_report(claimed, samples, least_mean)
}

// `least_mean` is what the last sample would be if any runs that its size lacks had cost nothing.
fn growth_report(claimed: Growth, take samples: List<Sample>, least_mean: Count) -> GrowthReport {
  claim result.claimed == claimed and result.samples == old samples
  claim if is_ruled_out_by(result.samples, claimed)
      and not is_ruled_out_at_least(claimed, result.samples, least_mean) {
    is_undecided(result.verdict, claimed)
  } else {
    result.verdict == judge(claimed, result.samples)
  }

  claim if result.samples.last()?.steps == least_mean {
    result.verdict == judge(claimed, result.samples)
  }

  claim (result.breaks_at is not none) == rules_out(result.verdict, claimed)
  claim is_well_formed(result.verdict, claimed)
  claim passes_polynomials(result.verdict, claimed, result.samples)
  claim if result.breaks_at is some(size) { is_breaking_size(size, claimed, result.samples) }

  var verdict = judge(claimed, samples)
  if rules_out(verdict, claimed) and hangs_on_missing_runs(claimed, samples, least_mean) {
    verdict = undecided(claimed)
  }

  breaks_at = if rules_out(verdict, claimed) { some(breaking_size(claimed, samples)) } else { none }
  GrowthReport { claimed, verdict, breaks_at, samples }
}

// Whether samples that rule a claim out only do so because the last size lacks some of its runs.
// Those that were made may be the costly ones, as with a cold cache.
fn hangs_on_missing_runs(claimed: Growth, samples: [Sample], least_mean: Count) -> Bool {
  claim if is_ruled_out_by(samples, claimed) {
    result == not is_ruled_out_at_least(claimed, samples, least_mean)
  }

  last = samples.last() else return false
  if last.steps == least_mean { return false }

  var cheapest = copy samples
  cheapest[samples.size - 1].steps = least_mean
  not rules_out(judge(claimed, samples[..samples.size - 1]), claimed)
    and not rules_out(judge(claimed, cheapest), claimed)
}

// The smallest size such that a check which ended there, or at any later one, would have ruled the
// claim out. There are a few hundred samples at most, so each shorter check is simply judged again.
fn breaking_size(claimed: Growth, samples: [Sample]) -> Count {
  claim if rules_out(judge(claimed, samples), claimed) {
    is_breaking_size(result, claimed, samples)
  }

  if samples.is_empty() { panic("it takes samples to rule a claim out") }
  var first = samples.size - 1
  while first > 0 and rules_out(judge(claimed, samples[..first]), claimed) {
    invariant every count in first + 1..samples.size { is_ruled_out_by(samples[..count], claimed) }

    first -= 1
  }

  samples[first].size
}

// A check that ended at this size, or at any later one, would have ruled the claim out. One that
// ended just before it wouldn't have.
spec fn is_breaking_size(size: Int, claimed: Growth, samples: [Sample]) -> Bool {
  any at in 0..samples.size {
    samples[at].size == size
      and (every count in at + 1..=samples.size { is_ruled_out_by(samples[..count], claimed) })
      and not is_ruled_out_by(samples[..at], claimed)
  }
}

spec fn is_ruled_out_by(samples: [Sample], claimed: Growth) -> Bool {
  1 <= samples.size <= 1 << 48 and rules_out(judge(claimed, samples), claimed)
}

// The other sizes rule the claim out, or the last would if any runs that it lacks had cost nothing.
spec fn is_ruled_out_anyway(
  claimed: Growth,
  samples: [Sample],
  runs: [Sample],
  plan: Plan,
) -> Bool {
  is_ruled_out_at_least(claimed, samples, mean_of(last_total(runs), plan.runs_per_size))
}

spec fn is_ruled_out_at_least(claimed: Growth, samples: [Sample], least_mean: Int) -> Bool {
  last = samples.last() else return false
  steps = Count.of(least_mean) else return false
  others = samples[..samples.size - 1]
  is_ruled_out_by(others, claimed)
    or is_ruled_out_by(others + [Sample { size: last.size, steps }], claimed)
}

// The report is the usual one on its samples, given the runs behind the last of them.
spec fn is_report_on(report: GrowthReport, claimed: Growth, runs: [Sample], plan: Plan) -> Bool {
  Count.of(mean_of(last_total(runs), plan.runs_per_size)) is some(least_mean)
    and report == growth_report(claimed, report.samples, least_mean)
}

// A claim is an upper limit, so counts that keep one keep every looser one.
pub proof fn looser_claims_pass(
  claimed: Growth,
  looser: Growth,
  samples: List<Sample>,
  least_mean: Count,
) {
  require looser.covers(claimed)

  claim if growth_report(claimed, samples, least_mean) returns strict
      and growth_report(looser, samples, least_mean) returns loose {
    loose.holds() or not strict.holds()
  }
}
