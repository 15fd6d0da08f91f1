fn sample_all(plan: Plan, run: fn(Int) -> Int) -> List<Sample> {
  measure(plan, :growing, run).samples
}

test "sizes grow from the plan's first to its largest" {
  sizes = sample_all(Plan { max_size: 50 }, n => n).map(sample => sample.size)
  expect sizes == [1, 2, 3, 4, 5, 6, 7, 8, 10, 12, 14, 16, 19, 22, 25, 30, 35, 42, 50]
}

test "large sizes are odd and even in turn" {
  samples = sample_all(Plan {}, _ => 1).filter(sample => 16 <= sample.size < 1 << 20)
  expect (samples.size - 1).all_below(i => samples[i].size % 2 != samples[i + 1].size % 2)
}

test "a budget that's spent to the last step allows no further run" {
  expect sample_all(Plan { budget: 1 }, _ => 1).size == 1
  expect sample_all(Plan { budget: 30 }, _ => 10).size == 3
  expect sample_all(Plan { budget: 31 }, _ => 10).size == 4
}

test "the code is run just while there's budget left" (plan: Plan, costs: List<Count>) {
  var runs = List<Sample>(), spent: i128 = 0
  samples = sample_all(plan, size => {
    expect spent < plan.budget and plan.first_size <= size <= plan.max_size
    steps = costs.get(runs.size) else 0
    runs.push(Sample { size, steps })
    spent += steps
    steps
  })

  expect samples == runs
  expect spent >= plan.budget or runs.last()?.size == plan.max_size
}

test "exponential code doesn't overspend many times over" {
  budget = each(1_000, 50_000, 10_000_000, 1_000_000_000_000)
  samples = sample_all(Plan { budget }, n => 1 << n)
  expect budget <= samples.sum(sample => sample.steps) <= 4 * budget
}

test "code that counts nothing still ends, even at the largest size" {
  samples = sample_all(Plan { first_size: 0, max_size: Int.max_value() }, _ => 0)
  expect samples.size < 250 and samples.last()?.size == Int.max_value()
}

test "a negative count is refused" {
  expect sample_all(Plan {}, n => 2 - n) fails NegativeCount { size: 3, steps: -1 }
  expect "{NegativeCount { size: 3, steps: -1 }}"
    == "the run at size 3 counted -1 steps, which is below zero"
}

data Broken { size: Int }

test "the user's own failure passes through" {
  expect measure(Plan {}, :growing, size => if size < 5 {
    1
  } else {
    fail Broken { size }
  }) fails Broken { size: 5 }
}

expect Plan {} == Plan { first_size: 1, max_size: 1_048_576, budget: 10_000_000 }

test "a plan that starts at a large size takes full strides at once" {
  samples = sample_all(Plan { first_size: 1_000, max_size: 2_000 }, n => n)
  expect samples.map(sample => sample.size) == [1_000, 1_249, 1_560, 1_949, 2_000]
}

test "the stride halves when a count is over three times the highest so far" {
  expect next_stride(100, Sample { size: 1_000, steps: 3_000 }, highest: 1_000) == 199
  expect next_stride(100, Sample { size: 1_000, steps: 3_003 }, highest: 1_000) == 49
  expect next_stride(102, Sample { size: 1_000, steps: 6 }, highest: 1) == 51
}

test "counts that dip and recover aren't soaring" {
  dipping = sample_all(Plan {}, n => if n % 2 == 0 { 1 } else { 100 })
  expect dipping.map(sample => sample.size)
    == sample_all(Plan {}, _ => 1).map(sample => sample.size)
}
