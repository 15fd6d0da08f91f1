// Defines the terms that claims use for a check's runs, and for the samples that come of them. None
// of this is ever run.

part of growth

// The size and the count of each run of one function so far, in order.
pub spec fn runs_made() -> List<Sample> {
  run_once.calls.map(call => call.result else Sample { size: 0, steps: 0 })
}

// The sizes start at the plan's first, never fall, and rise by one or by up to a quarter. They stay
// within the plan, and each run was made with budget to spare.
pub spec fn follows_plan(runs: [Sample], plan: Plan) -> Bool {
  runs.size >= 1
    and runs[0].size == plan.first_size
    and (every run in runs { plan.first_size <= run.size <= plan.max_size })
    and grows_gradually(runs)
    and every i in 0..runs.size { total_steps(runs[..i]) < plan.budget }
}

spec fn grows_gradually(runs: [Sample]) -> Bool {
  every i in 1..runs.size {
    0 <= runs[i].size - runs[i - 1].size <= longest_stride(runs[i - 1].size)
  }
}

spec fn longest_stride(size: Int) -> Int { max(size / 4, 1) }

// The plan allows no further run.
pub spec fn uses_up_plan(runs: [Sample], plan: Plan) -> Bool {
  total_steps(runs) >= plan.budget or is_finished(runs, plan)
}

spec fn is_finished(runs: [Sample], plan: Plan) -> Bool {
  runs_at(plan.max_size, runs) >= plan.runs_per_size
}

// A check of one function that gave these counts would begin with just these runs.
pub spec fn is_start_alone(runs: [Sample], plan: Plan, spacing: Spacing, bound: Bound?) -> Bool {
  last = runs.last() else return true
  earlier = runs[..runs.size - 1]
  is_start_alone(earlier, plan, spacing, bound)
    and not is_end_alone(earlier, plan, bound)
    and last.size == cursor_after(earlier, plan, spacing).size
}

// A check of one function would make no run after these.
pub spec fn is_end_alone(runs: [Sample], plan: Plan, bound: Bound?) -> Bool {
  uses_up_plan(runs, plan) or ends_over(runs, bound)
}

// Two checks that each made just those runs, and got the same counts, ran the same sizes. So the
// claims that use these two functions leave one input no other runs than a check of its function.
pub proof fn same_counts_same_runs(
  a: [Sample],
  b: [Sample],
  plan: Plan,
  spacing: Spacing,
  bound: Bound?,
) {
  require is_start_alone(a, plan, spacing, bound) and is_start_alone(b, plan, spacing, bound)
  require a.size <= b.size and every i in 0..a.size { a[i].steps == b[i].steps }

  claim a == b[..a.size]
  claim if is_end_alone(a, plan, bound) { a == b }

  if a.size < b.size {
    same_counts_same_runs(a, b[..b.size - 1], plan, spacing, bound)
  } else if a.size > 0 {
    same_counts_same_runs(a[..a.size - 1], b[..b.size - 1], plan, spacing, bound)
  }
}

spec fn cursor_after(runs: [Sample], plan: Plan, spacing: Spacing) -> Cursor {
  last = runs.last() else return first_cursor(plan)
  cursor_after(runs[..runs.size - 1], plan, spacing).after(last.steps, plan, spacing)
}

// The samples that a check has after these runs.
spec fn samples_after(runs: [Sample], plan: Plan, spacing: Spacing) -> List<Sample> {
  claim result.is_empty() == runs.is_empty()

  last = runs.last() else return []
  cursor = cursor_after(runs[..runs.size - 1], plan, spacing)
  before = samples_after(runs[..runs.size - 1], plan, spacing)
  kept = if cursor.runs > 0 and before.size > 0 { before[..before.size - 1] } else { before }
  kept + [Sample { size: cursor.size, steps: cursor.mean_with(last.steps) }]
}

spec fn runs_at(size: Int, runs: [Sample]) -> Int { runs.count(run => run.size == size) }

spec fn total_at(size: Int, runs: [Sample]) -> Int {
  runs.sum(run => if run.size == size { run.steps } else { 0 })
}

// The total of the runs at the last size.
spec fn last_total(runs: [Sample]) -> Int {
  if runs.last() is some(last) { total_at(last.size, runs) } else { 0 }
}

spec fn mean_of(total: Int, count: Int) -> Int {
  require count >= 1

  claim is_mean(result, total, count)

  total.ceil_div(count)
}

// Whether `mean` is the mean of `count` numbers with this total, rounded up.
spec fn is_mean(mean: Int, total: Int, count: Int) -> Bool {
  count >= 1 and (mean - 1) * count < total <= mean * count
}

spec fn ends_over(runs: [Sample], bound: Bound?) -> Bool {
  runs.last() is some(last) and bound is some(given) and not given.allows(last)
}

pub spec fn total_steps(runs: [Sample]) -> Int { runs.sum(run => run.steps) }

// Each size that was run has one sample, in rising order, and no other size has any. Its count is
// the mean of the runs at that size, rounded up.
pub spec fn are_means(samples: [Sample], runs: [Sample]) -> Bool {
  sizes_rise(samples)
    and (every run in runs {
      any sample in samples { sample.size == run.size }
    })
    and every sample in samples {
      is_mean(sample.steps, total_at(sample.size, runs), runs_at(sample.size, runs))
    }
}

// Each size had the plan's number of runs, though the last may have had fewer.
pub spec fn have_their_runs(samples: [Sample], runs: [Sample], plan: Plan) -> Bool {
  every i, sample in samples {
    runs_at(sample.size, runs) <= plan.runs_per_size
      and (i == samples.size - 1 or runs_at(sample.size, runs) == plan.runs_per_size)
  }
}

// Each size is the one that a single run at each would go to, if it counted what the samples do.
pub spec fn are_spaced_by_samples(samples: [Sample], plan: Plan, spacing: Spacing) -> Bool {
  last = samples.last() else return true
  earlier = samples[..samples.size - 1]
  are_spaced_by_samples(earlier, plan, spacing)
    and last.size == cursor_after(earlier, Plan { ..plan, runs_per_size: 1 }, spacing).size
}

// All that a report's samples owe to the runs behind them.
pub spec fn are_samples_of(
  samples: [Sample],
  runs: [Sample],
  plan: Plan,
  spacing: Spacing,
) -> Bool {
  samples == samples_after(runs, plan, spacing)
    and are_means(samples, runs)
    and have_their_runs(samples, runs, plan)
    and are_spaced_by_samples(samples, plan, spacing)
    and (plan.runs_per_size > 1 or samples == runs)
    and (spacing is :growing or every i, sample in samples { sample.size == plan.first_size + i })
}
