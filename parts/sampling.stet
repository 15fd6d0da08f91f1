// Runs the user's code at each of a plan's sizes, within its budget.

part of growth

// The user's function returned a count below zero.
pub data NegativeCount { size: Count, steps: Int }

NegativeCount is Shown {
  fn text(self) -> LogLine {
    "the run at size {@size} counted {@steps} steps, which is below zero"
  }
}

// What one function's runs have shown. Each size has one sample, which is the mean of its runs. A
// mean could hide a run that's over a bound, and only the last run can be, so that one is kept.
// Only the last size can lack some of its runs, so the total of that one's is kept too.
type Measured { samples: List<Sample> = [], last_run: Sample? = none, last_total: i128 = 0 }
  where last_total >= 0

// What the last sample would be if any runs that its size lacks had cost nothing.
fn Measured.least_mean(self, plan: Plan) -> Count {
  claim result == mean_of(@last_total, plan.runs_per_size)

  mean = (@last_total - 1).floor_div(plan.runs_per_size) + 1
  if not (0 <= mean <= Int.max_value()) { panic("it's no more than the size's highest count") }
  Int(mean)
}

// Runs the user's code at growing sizes, until the budget is spent, the plan's largest size has
// had its runs, or a run is over the bound, if there is one.
fn measure<E>(
  plan: Plan,
  spacing: Spacing,
  run: fn(Int) -> Int fails E,
  bound: Bound? = none,
) -> Measured fails E | NegativeCount {
  claim if succeeds { follows_plan(runs_made(), plan) }
  claim if succeeds {
    is_start_alone(runs_made(), plan, spacing, bound) and is_end_alone(runs_made(), plan, bound)
  }

  // Every run is in the result, and only a run can make it fail.
  claim if succeeds {
    result.samples == samples_after(runs_made(), plan, spacing)
      and result.last_run == runs_made().last()
      and result.last_total == last_total(runs_made())
  }

  claim fails == (run_once failed _)

  var measured = Measured {}, cursor = first_cursor(plan), budget_left: Int = plan.budget
  spec var runs = List<Sample>()
  loop {
    decreases (plan.max_size - cursor.size, plan.runs_per_size - cursor.runs)

    invariant runs == runs_made()
    invariant plan.first_size <= cursor.size <= plan.max_size and cursor.runs < plan.runs_per_size

    // The first run is at the first size, and what's left of the budget is never nothing.
    invariant plan.first_size == if runs.is_empty() { cursor.size } else { runs[0].size }
    invariant budget_left == plan.budget - total_steps(runs) and budget_left > 0
    invariant runs.is_empty() or follows_plan(runs, plan)

    // No stride, past or to come, is over a quarter of the size that it's from.
    invariant cursor.stride <= longest_stride(cursor.size)
    invariant if runs.last() is some(last) {
      0 <= cursor.size - last.size <= longest_stride(last.size)
    }

    // The next size is at least all that have been run, as proved.stet claims.
    invariant every run_once(size) returned _ { size <= cursor.size }
    invariant every run_once(size) returned _ { size < cursor.size or plan.runs_per_size > 1 }

    invariant is_start_alone(runs, plan, spacing, bound) and not is_end_alone(runs, plan, bound)
    invariant cursor == cursor_after(runs, plan, spacing)
    invariant measured.samples == samples_after(runs, plan, spacing)

    sample = run_once(cursor.size, run)
    next = measured.record(cursor, sample.steps, edit budget_left, plan, spacing, bound)
    proof last_run_finishes(runs, sample, plan, spacing, bound)
    spec runs = runs + [sample]
    match next {
      :run_at(moved) => cursor = moved
      :finished | :end_of_check => return measured
    }
  }
}

// What follows a run. A function may be finished while other inputs go on.
type Next = run_at(Cursor) | finished | end_of_check

// Records the run that was made at the cursor, and pays for it out of the budget. It's inline
// because a call would nearly double what a check adds to each run.
inline fn Measured.record(
  edit self,
  cursor: Cursor,
  steps: Count,
  edit budget_left: Int,
  plan: Plan,
  spacing: Spacing,
  bound: Bound?,
) -> Next {
  made = Sample { size: cursor.size, steps }
  if cursor.runs > 0 { _ = @samples.pop() }
  @samples.push(Sample { size: cursor.size, steps: cursor.mean_with(steps) })
  @last_run = made
  @last_total = cursor.total + steps

  if steps >= budget_left { return :end_of_check }
  if bound is some(given) and given.violation(made) is not none { return :end_of_check }
  budget_left -= steps
  if cursor.is_last(plan) { :finished } else { :run_at(cursor.after(steps, plan, spacing)) }
}

// Claims here can only count the calls of this, which is why several inputs have `run_input`
// instead. Those in proved.stet see every call of `run`.
fn run_once<E>(size: Count, run: fn(Int) -> Int fails E) -> Sample fails E | NegativeCount {
  make_run(size, run, steps => fail NegativeCount { size, steps })
}

// Runs the user's code, and has `refuse` fail if the count is below zero. Each kind of check has
// its own failure for that, and mustn't catch the other's, which may come from the user's code.
fn make_run<E>(size: Count, run: fn(Int) -> Int fails E, refuse: fn(Int) -> Count fails E) -> Sample
    fails E {
  steps = run(size)
  Sample { size, steps: if steps >= 0 { steps } else { refuse(steps) } }
}
