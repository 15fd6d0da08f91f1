// Picks growing sizes within a budget, and runs the user's code at each.

part of growth

// Which sizes a check may try, how many times it runs each, and how many steps it may spend on all
// of those runs together. A run's cost isn't known until it's over, so the last one may overspend.
pub data Plan {
  first_size: Count = 1,
  max_size: Count = 1 << 20,
  budget: Count = 10_000_000,
  runs_per_size: Count = 1,
} where first_size <= max_size and budget >= 1 and runs_per_size >= 1

// With `growing`, each size is up to a quarter larger than the one before.
pub type Spacing = growing | every_size

// The user's function returned a count below zero.
pub data NegativeCount { size: Count, steps: Int }

NegativeCount is Shown {
  fn text(self) -> LogLine {
    "the run at size {@size} counted {@steps} steps, which is below zero"
  }
}

// What one function's runs have shown. Each size has one sample, which is the mean of its runs. A
// mean could hide a run that's over a bound, and only the last run can be, so that one is kept.
// Only the last size can lack some of its runs, so the total of that one's is kept too.
type Measured { samples: List<Sample> = [], last_run: Sample? = none, last_total: i128 = 0 }
  where last_total >= 0

// Records the run that was made at the cursor.
fn Measured.add(edit self, cursor: Cursor, steps: Count) {
  if cursor.runs > 0 { _ = @samples.pop() }
  @samples.push(Sample { size: cursor.size, steps: cursor.mean_with(steps) })
  @last_run = Sample { size: cursor.size, steps }
  @last_total = cursor.total + steps
}

// What the last sample would be if any runs that its size lacks had cost nothing.
fn Measured.least_mean(self, plan: Plan) -> Count {
  claim result == mean_of(@last_total, plan.runs_per_size)

  mean = (@last_total - 1).floor_div(plan.runs_per_size) + 1
  if not (0 <= mean <= Int.max_value()) { panic("it's no more than the size's highest count") }
  Int(mean)
}

// Runs the user's code at growing sizes, until the budget is spent, the plan's largest size has
// had its runs, or a run is over the bound, if there is one.
fn measure<E>(
  plan: Plan,
  spacing: Spacing,
  run: fn(Int) -> Int fails E,
  bound: Bound? = none,
) -> Measured fails E | NegativeCount {
  claim if succeeds { follows_plan(runs_made(), plan) }
  claim if succeeds {
    is_start_alone(runs_made(), plan, spacing, bound) and is_end_alone(runs_made(), plan, bound)
  }

  // Every run is in the result, and only a run can make it fail.
  claim if succeeds {
    result.samples == samples_after(runs_made(), plan, spacing)
      and result.last_run == runs_made().last()
      and result.last_total == last_total(runs_made())
  }

  claim fails == (run_once failed _)

  var measured = Measured {}, cursor = first_cursor(plan), budget_left: Int = plan.budget
  spec var runs = List<Sample>()
  loop {
    decreases (plan.max_size - cursor.size, plan.runs_per_size - cursor.runs)

    invariant runs == runs_made()
    invariant plan.first_size <= cursor.size <= plan.max_size and cursor.runs < plan.runs_per_size

    // The first run is at the first size, and what's left of the budget is never nothing.
    invariant plan.first_size == if runs.is_empty() { cursor.size } else { runs[0].size }
    invariant budget_left == plan.budget - total_steps(runs) and budget_left > 0
    invariant runs.is_empty() or follows_plan(runs, plan)

    // No stride, past or to come, is over a quarter of the size that it's from.
    invariant cursor.stride <= longest_stride(cursor.size)
    invariant if runs.last() is some(last) {
      0 <= cursor.size - last.size <= longest_stride(last.size)
    }

    // The next size is at least all that have been run, as proved.stet claims.
    invariant every run_once(size) returned _ { size <= cursor.size }
    invariant every run_once(size) returned _ { size < cursor.size or plan.runs_per_size > 1 }

    invariant is_start_alone(runs, plan, spacing, bound) and not is_end_alone(runs, plan, bound)
    invariant cursor == cursor_after(runs, plan, spacing)
    invariant measured.samples == samples_after(runs, plan, spacing)

    sample = run_once(cursor.size, run)
    measured.add(cursor, sample.steps)
    proof last_run_finishes(runs, sample, plan, spacing, bound)
    spec runs = runs + [sample]
    if sample.steps >= budget_left or cursor.is_last(plan) { return measured }
    if bound is some(given) and given.violation(sample) is not none { return measured }

    budget_left -= sample.steps
    cursor = cursor.after(sample.steps, plan, spacing)
  }
}

// The size that a function is to be run at next, with its last stride and its highest sample so
// far. It has had `runs` runs at this size already, and their counts add up to `total`.
type Cursor { size: Count, stride: Count, highest: Count, runs: Count = 0, total: i128 = 0 }
  where 0 <= total <= i128(runs) * Int.max_value()

fn first_cursor(plan: Plan) -> Cursor {
  Cursor { size: plan.first_size, stride: max(plan.first_size / 4, 1), highest: 0 }
}

// Whether the plan has no run after this one.
fn Cursor.is_last(self, plan: Plan) -> Bool {
  @size == plan.max_size and @runs == plan.runs_per_size - 1
}

// The mean of this size's runs, rounded up, once one more has counted `steps`.
fn Cursor.mean_with(self, steps: Count) -> Count {
  claim is_mean(result, @total + steps, @runs + 1)

  Int((@total + steps + @runs) / (i128(@runs) + 1))
}

// Where to go once this run has counted `steps`.
fn Cursor.after(self, steps: Count, plan: Plan, spacing: Spacing) -> Cursor {
  if @runs < plan.runs_per_size - 1 {
    return Cursor { ..self, runs: @runs + 1, total: @total + steps }
  }

  @at_next_size(@mean_with(steps), plan, spacing)
}

// Where to go once this size's sample has the count `steps`.
fn Cursor.at_next_size(self, steps: Count, plan: Plan, spacing: Spacing) -> Cursor {
  stride = match spacing {
    :growing => next_stride(@stride, Sample { size: @size, steps }, @highest)
    :every_size => 1
  }

  Cursor { size: @size + min(stride, plan.max_size - @size), stride, highest: max(@highest, steps) }
}

// Claims here can only count the calls of this. Those in proved.stet see every call of `run`.
fn run_once<E>(size: Count, run: fn(Int) -> Int fails E) -> Sample fails E | NegativeCount {
  steps = run(size)
  if steps < 0 { fail NegativeCount { size, steps } }
  Sample { size, steps }
}

// The stride shrinks when the count soars past the highest so far. Otherwise exponential code would
// leap from a run that's well within the budget to one that costs it many times over.
fn next_stride(stride: Count, latest: Sample, highest: Count) -> Count {
  claim result >= 1
  claim if stride <= longest_stride(latest.size) { result <= longest_stride(latest.size) }

  is_soaring = highest > 0 and latest.steps / 3 > highest
  wanted = if is_soaring { stride / 2 } else { min(stride, latest.size / 8) * 2 }

  // An odd stride tries odd and even sizes in turn, since code may only be slow at one kind.
  if wanted > 2 and wanted % 2 == 0 { wanted - 1 } else { max(wanted, 1) }
}

fn describe_sizes(samples: [Sample]) -> Text {
  match samples {
    [] => "no sizes"
    [only] => "size {only.size}"
    [first, .., last] => "{samples.size} sizes from {first.size} to {last.size}"
  }
}

// The size and the count of each run of one function so far, in order.
pub spec fn runs_made() -> List<Sample> {
  run_once.calls.map(call => call.result else Sample { size: 0, steps: 0 })
}

// The sizes start at the plan's first, never fall, and rise by one or by up to a quarter. They stay
// within the plan, and each run was made with budget to spare.
pub spec fn follows_plan(runs: [Sample], plan: Plan) -> Bool {
  runs.size >= 1
    and runs[0].size == plan.first_size
    and (every run in runs { plan.first_size <= run.size <= plan.max_size })
    and grows_gradually(runs)
    and every i in 0..runs.size { total_steps(runs[..i]) < plan.budget }
}

spec fn grows_gradually(runs: [Sample]) -> Bool {
  every i in 1..runs.size {
    0 <= runs[i].size - runs[i - 1].size <= longest_stride(runs[i - 1].size)
  }
}

spec fn longest_stride(size: Int) -> Int { max(size / 4, 1) }

// The plan allows no further run.
pub spec fn uses_up_plan(runs: [Sample], plan: Plan) -> Bool {
  total_steps(runs) >= plan.budget or is_finished(runs, plan)
}

spec fn is_finished(runs: [Sample], plan: Plan) -> Bool {
  runs_at(plan.max_size, runs) >= plan.runs_per_size
}

// A check of one function that gave these counts would begin with just these runs.
pub spec fn is_start_alone(runs: [Sample], plan: Plan, spacing: Spacing, bound: Bound?) -> Bool {
  last = runs.last() else return true
  earlier = runs[..runs.size - 1]
  is_start_alone(earlier, plan, spacing, bound)
    and not is_end_alone(earlier, plan, bound)
    and last.size == cursor_after(earlier, plan, spacing).size
}

// A check of one function would make no run after these.
pub spec fn is_end_alone(runs: [Sample], plan: Plan, bound: Bound?) -> Bool {
  uses_up_plan(runs, plan) or ends_over(runs, bound)
}

// Two checks that each made just those runs, and got the same counts, ran the same sizes. So the
// claims that use these two functions leave one input no other runs than a check of its function.
pub proof fn same_counts_same_runs(
  a: [Sample],
  b: [Sample],
  plan: Plan,
  spacing: Spacing,
  bound: Bound?,
) {
  require is_start_alone(a, plan, spacing, bound) and is_start_alone(b, plan, spacing, bound)
  require a.size <= b.size and every i in 0..a.size { a[i].steps == b[i].steps }

  claim a == b[..a.size]
  claim if is_end_alone(a, plan, bound) { a == b }

  if a.size < b.size {
    same_counts_same_runs(a, b[..b.size - 1], plan, spacing, bound)
  } else if a.size > 0 {
    same_counts_same_runs(a[..a.size - 1], b[..b.size - 1], plan, spacing, bound)
  }
}

spec fn cursor_after(runs: [Sample], plan: Plan, spacing: Spacing) -> Cursor {
  last = runs.last() else return first_cursor(plan)
  cursor_after(runs[..runs.size - 1], plan, spacing).after(last.steps, plan, spacing)
}

// The samples that a check has after these runs.
spec fn samples_after(runs: [Sample], plan: Plan, spacing: Spacing) -> List<Sample> {
  claim result.is_empty() == runs.is_empty()

  last = runs.last() else return []
  cursor = cursor_after(runs[..runs.size - 1], plan, spacing)
  before = samples_after(runs[..runs.size - 1], plan, spacing)
  kept = if cursor.runs > 0 and before.size > 0 { before[..before.size - 1] } else { before }
  kept + [Sample { size: cursor.size, steps: cursor.mean_with(last.steps) }]
}

spec fn runs_at(size: Int, runs: [Sample]) -> Int { runs.count(run => run.size == size) }

spec fn total_at(size: Int, runs: [Sample]) -> Int {
  runs.sum(run => if run.size == size { run.steps } else { 0 })
}

// The total of the runs at the last size.
spec fn last_total(runs: [Sample]) -> Int {
  if runs.last() is some(last) { total_at(last.size, runs) } else { 0 }
}

spec fn mean_of(total: Int, count: Int) -> Int {
  require count >= 1

  claim is_mean(result, total, count)

  total.ceil_div(count)
}

// Whether `mean` is the mean of `count` numbers with this total, rounded up.
spec fn is_mean(mean: Int, total: Int, count: Int) -> Bool {
  count >= 1 and (mean - 1) * count < total <= mean * count
}

spec fn ends_over(runs: [Sample], bound: Bound?) -> Bool {
  runs.last() is some(last) and bound is some(given) and not given.allows(last)
}

pub spec fn total_steps(runs: [Sample]) -> Int { runs.sum(run => run.steps) }

// Each size that was run has one sample, in rising order, and no other size has any. Its count is
// the mean of the runs at that size, rounded up.
pub spec fn are_means(samples: [Sample], runs: [Sample]) -> Bool {
  sizes_rise(samples)
    and (every run in runs {
      any sample in samples { sample.size == run.size }
    })
    and every sample in samples {
      is_mean(sample.steps, total_at(sample.size, runs), runs_at(sample.size, runs))
    }
}

// Each size had the plan's number of runs, though the last may have had fewer.
pub spec fn have_their_runs(samples: [Sample], runs: [Sample], plan: Plan) -> Bool {
  every i, sample in samples {
    runs_at(sample.size, runs) <= plan.runs_per_size
      and (i == samples.size - 1 or runs_at(sample.size, runs) == plan.runs_per_size)
  }
}

// Each size is the one that a single run at each would go to, if it counted what the samples do.
pub spec fn are_spaced_by_samples(samples: [Sample], plan: Plan, spacing: Spacing) -> Bool {
  last = samples.last() else return true
  earlier = samples[..samples.size - 1]
  are_spaced_by_samples(earlier, plan, spacing)
    and last.size == cursor_after(earlier, Plan { ..plan, runs_per_size: 1 }, spacing).size
}

// All that a report's samples owe to the runs behind them.
pub spec fn are_samples_of(
  samples: [Sample],
  runs: [Sample],
  plan: Plan,
  spacing: Spacing,
) -> Bool {
  samples == samples_after(runs, plan, spacing)
    and are_means(samples, runs)
    and have_their_runs(samples, runs, plan)
    and are_spaced_by_samples(samples, plan, spacing)
    and (plan.runs_per_size > 1 or samples == runs)
    and (spacing is :growing or every i, sample in samples { sample.size == plan.first_size + i })
}
