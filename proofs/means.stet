// Shows that the cursor keeps a true count of a size's runs, so that each sample is their mean.

part of growth

// The cursor has the number and the total of the runs at its size, and no larger size has any.
proof fn cursor_counts_runs(runs: [Sample], plan: Plan, spacing: Spacing, bound: Bound?) {
  require is_start_alone(runs, plan, spacing, bound) and not is_finished(runs, plan)

  spec cursor = cursor_after(runs, plan, spacing)

  claim plan.first_size <= cursor.size <= plan.max_size and cursor.runs < plan.runs_per_size
  claim every run in runs { run.size <= cursor.size }
  claim cursor.runs == runs_at(cursor.size, runs) and cursor.total == total_at(cursor.size, runs)
  claim runs.size <= cursor.size * plan.runs_per_size + cursor.runs

  if runs.size > 0 {
    cursor_counts_runs(runs[..runs.size - 1], plan, spacing, bound)
  }
}

proof fn last_run_finishes(
  runs: [Sample],
  run: Sample,
  plan: Plan,
  spacing: Spacing,
  bound: Bound?,
) {
  require is_start_alone(runs, plan, spacing, bound) and not is_finished(runs, plan)
  require run.size == cursor_after(runs, plan, spacing).size

  claim is_finished(runs + [run], plan) == cursor_after(runs, plan, spacing).is_last(plan)
  claim last_total(runs + [run]) == cursor_after(runs, plan, spacing).total + run.steps

  cursor_counts_runs(runs, plan, spacing, bound)
}

// The last sample is at the cursor's size, unless that size has had all of its runs.
proof fn last_sample_is_latest(runs: [Sample], plan: Plan, spacing: Spacing, bound: Bound?) {
  require is_start_alone(runs, plan, spacing, bound) and not is_finished(runs, plan)

  spec cursor = cursor_after(runs, plan, spacing)

  claim if samples_after(runs, plan, spacing).last() is some(last) {
    if cursor.runs > 0 {
      last.size == cursor.size
    } else {
      last.size < cursor.size
        and runs_at(last.size, runs) == plan.runs_per_size
        and (spacing is :growing or cursor.size == last.size + 1)
    }
  }

  if runs.size > 0 {
    cursor_counts_runs(runs[..runs.size - 1], plan, spacing, bound)
  }
}

// Apart from its count of runs, the cursor depends only on the samples of the sizes that are done.
proof fn cursor_follows_samples(runs: [Sample], plan: Plan, spacing: Spacing) {
  spec cursor = cursor_after(runs, plan, spacing)
  spec samples = samples_after(runs, plan, spacing)
  spec done = if cursor.runs > 0 and samples.size > 0 {
    samples[..samples.size - 1]
  } else {
    samples
  }

  claim cursor_after(done, Plan { ..plan, runs_per_size: 1 }, spacing)
    == Cursor { ..cursor, runs: 0, total: 0 }
  claim are_spaced_by_samples(done, plan, spacing)
  claim are_spaced_by_samples(samples, plan, spacing)

  if runs.size > 0 { cursor_follows_samples(runs[..runs.size - 1], plan, spacing) }
}

proof fn samples_are_means(runs: [Sample], plan: Plan, spacing: Spacing, bound: Bound?) {
  require is_start_alone(runs, plan, spacing, bound)

  claim are_samples_of(samples_after(runs, plan, spacing), runs, plan, spacing)

  cursor_follows_samples(runs, plan, spacing)
  if runs.size > 0 {
    earlier = runs[..runs.size - 1]
    samples_are_means(earlier, plan, spacing, bound)
    cursor_counts_runs(earlier, plan, spacing, bound)
    last_sample_is_latest(earlier, plan, spacing, bound)
  }
}
