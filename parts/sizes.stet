// Picks the growing sizes that a plan allows.

part of growth

// Which sizes a check may try, how many times it runs each, and how many steps it may spend on all
// of those runs together. A run's cost isn't known until it's over, so the last one may overspend.
pub data Plan {
  first_size: Count = 1,
  max_size: Count = 1 << 20,
  budget: Count = 10_000_000,
  runs_per_size: Count = 1,
} where first_size <= max_size and budget >= 1 and runs_per_size >= 1

// With `growing`, each size is up to a quarter larger than the one before.
pub type Spacing = growing | every_size

// The size that a function is to be run at next, with its last stride and its highest sample so
// far. It has had `runs` runs at this size already, and their counts add up to `total`.
type Cursor { size: Count, stride: Count, highest: Count, runs: Count = 0, total: i128 = 0 }
  where 0 <= total <= i128(runs) * Int.max_value()

fn first_cursor(plan: Plan) -> Cursor {
  Cursor { size: plan.first_size, stride: max(plan.first_size / 4, 1), highest: 0 }
}

// Whether the plan has no run after this one.
fn Cursor.is_last(self, plan: Plan) -> Bool {
  @size == plan.max_size and @runs == plan.runs_per_size - 1
}

// The mean of this size's runs, rounded up, once one more has counted `steps`.
fn Cursor.mean_with(self, steps: Count) -> Count {
  claim is_mean(result, @total + steps, @runs + 1)

  Int((@total + steps + @runs) / (i128(@runs) + 1))
}

// Where to go once this run has counted `steps`.
fn Cursor.after(self, steps: Count, plan: Plan, spacing: Spacing) -> Cursor {
  if @runs < plan.runs_per_size - 1 {
    return Cursor { ..self, runs: @runs + 1, total: @total + steps }
  }

  @at_next_size(@mean_with(steps), plan, spacing)
}

// Where to go once this size's sample has the count `steps`.
fn Cursor.at_next_size(self, steps: Count, plan: Plan, spacing: Spacing) -> Cursor {
  stride = match spacing {
    :growing => next_stride(@stride, Sample { size: @size, steps }, @highest)
    :every_size => 1
  }

  Cursor { size: @size + min(stride, plan.max_size - @size), stride, highest: max(@highest, steps) }
}

// The stride shrinks when the count soars past the highest so far. Otherwise exponential code would
// leap from a run that's well within the budget to one that costs it many times over.
fn next_stride(stride: Count, latest: Sample, highest: Count) -> Count {
  claim result >= 1
  claim if stride <= longest_stride(latest.size) { result <= longest_stride(latest.size) }

  is_soaring = highest > 0 and latest.steps / 3 > highest
  wanted = if is_soaring { stride / 2 } else { min(stride, latest.size / 8) * 2 }

  // An odd stride tries odd and even sizes in turn, since code may only be slow at one kind.
  if wanted > 2 and wanted % 2 == 0 { wanted - 1 } else { max(wanted, 1) }
}
