import sim
import tasks

expect Plan {} == Plan { first_size: 1, max_size: 1_048_576, budget: 10_000_000, runs_per_size: 1 }

test "a plan needs at least one run at each size" {
  sim.allow_panics(1)
  runs_per_size = each(0, -1)
  expect tasks.isolated(() => Plan { runs_per_size }) fails tasks.StopReport { reason: :panic, .. }
}

test "sizes grow from the plan's first to its largest" {
  sizes = sample_all(Plan { max_size: 50 }, n => n).map(sample => sample.size)
  expect sizes == [1, 2, 3, 4, 5, 6, 7, 8, 10, 12, 14, 16, 19, 22, 25, 30, 35, 42, 50]
}

test "large sizes are odd and even in turn" {
  samples = sample_all(Plan {}, _ => 1).filter(sample => 16 <= sample.size < 1 << 20)
  expect (samples.size - 1).all_below(i => samples[i].size % 2 != samples[i + 1].size % 2)
}

test "a plan that starts at a large size takes full strides at once" {
  samples = sample_all(Plan { first_size: 1_000, max_size: 2_000 }, n => n)
  expect samples.map(sample => sample.size) == [1_000, 1_249, 1_560, 1_949, 2_000]
}

test "the stride halves when a count is over three times the highest so far" {
  expect next_stride(100, Sample { size: 1_000, steps: 3_000 }, highest: 1_000) == 199
  expect next_stride(100, Sample { size: 1_000, steps: 3_003 }, highest: 1_000) == 49
  expect next_stride(102, Sample { size: 1_000, steps: 6 }, highest: 1) == 51
}

test "counts that dip and recover aren't soaring" {
  dipping = sample_all(Plan {}, n => if n % 2 == 0 { 1 } else { 100 })
  expect dipping.map(sample => sample.size)
    == sample_all(Plan {}, _ => 1).map(sample => sample.size)
}

test "exponential code doesn't overspend many times over" {
  budget = each(1_000, 50_000, 10_000_000, 1_000_000_000_000)
  samples = sample_all(Plan { budget }, n => 1 << n)
  expect budget <= samples.sum(sample => sample.steps) <= 4 * budget
}

test "code that counts nothing still ends, even at the largest size" {
  samples = sample_all(Plan { first_size: 0, max_size: Int.max_value() }, _ => 0)
  expect samples.size < 250 and samples.last()?.size == Int.max_value()
}
