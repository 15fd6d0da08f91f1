test "a budget that's spent to the last step allows no further run" {
  expect sample_all(Plan { budget: 1 }, _ => 1).size == 1
  expect sample_all(Plan { budget: 30 }, _ => 10).size == 3
  expect sample_all(Plan { budget: 31 }, _ => 10).size == 4
}

test "the code is run just while there's budget left" (drawn: Plan, costs: List<Count>) {
  plan = Plan { ..drawn, runs_per_size: 1 }
  var runs = List<Sample>(), spent: i128 = 0
  samples = sample_all(plan, size => {
    expect spent < plan.budget and plan.first_size <= size <= plan.max_size
    steps = costs.get(runs.size) else 0
    runs.push(Sample { size, steps })
    spent += steps
    steps
  })

  expect samples == runs
  expect spent >= plan.budget or runs.last()?.size == plan.max_size
}

test "a negative count is refused" {
  expect sample_all(Plan {}, n => 2 - n) fails NegativeCount { size: 3, steps: -1 }
  expect "{NegativeCount { size: 3, steps: -1 }}"
    == "the run at size 3 counted -1 steps, which is below zero"
}

test "the user's own failure passes through" {
  expect measure(Plan {}, :growing, size => if size < 5 {
    1
  } else {
    fail Broken { size }
  }) fails Broken { size: 5 }
}

test "a size has its runs before the next, and its sample is their mean, rounded up" {
  var script = Script {}
  report = check(:linear, n => script.run(n, [n, n, n + 1]), Plan { max_size: 3, runs_per_size: 3 })
  expect script.sizes == [1, 1, 1, 2, 2, 2, 3, 3, 3] and steps_of(report.samples) == [2, 3, 4]
  expect "{report}"
    == "O(n) can't be judged at just 3 sizes from 1 to 3: raise the budget or max_size"
}

test "a growth claim is judged on the means" {
  var script = Script {}
  plan = Plan { max_size: 100, runs_per_size: 2 }
  report = check(:linear, n => script.run(n, [10 * n + n * (n % 7), 10 * n - n * (n % 7)]), plan)
  expect script.sizes.size == 46 and report.samples.all(sample => sample.steps == 10 * sample.size)
  expect "{report}" == "O(n) holds at 23 sizes from 1 to 100: the closest curve is O(n)"
}

test "more runs don't hide a quadratic loop" {
  var script = Script {}
  plan = Plan { max_size: 100, runs_per_size: 4 }
  report = check(:linearithmic, n => script.run(n, [n * (n - 1) / 2; 4]), plan)
  expect script.sizes.size == 92
  expect "{report}" == "O(n log n) stops holding at size 7: the closest curve is O(n^2)"
}

test "every run comes out of the budget" {
  var script = Script {}
  report = check(:linear, n => script.run(n, [n, n]), Plan { budget: 72, runs_per_size: 2 })
  expect script.sizes.size == 16
  expect "{report}" == "O(n) holds at 8 sizes from 1 to 8: the closest curve is O(n)"
}

test "a budget that runs out partway through a size leaves the mean of the runs that were made" {
  var script = Script {}
  samples = sample_all(Plan { budget: 10, runs_per_size: 3 }, n => script.run(n, [n, 2 * n + 1, n]))
  expect script.sizes == [1, 1, 1, 2, 2] and steps_of(samples) == [2, 4]
}

test "a mean is exact even if its total doesn't fit in an Int" {
  var script = Script {}
  largest = Int.max_value()
  plan = Plan { budget: largest, runs_per_size: each(2, largest) }
  report = check(:linear, n => script.run(n, [largest - 1, largest]), plan)
  expect script.sizes == [1, 1] and steps_of(report.samples) == [largest]
}

test "any run at a size can fail the check, and nothing more is run" {
  var script = Script {}
  plan = Plan { runs_per_size: each(3, 4) }
  expect check(:linear, n => script.run(n, [5, 5, -1]), plan) fails NegativeCount {
    size: 1,
    steps: -1,
  }

  expect script.sizes == [1, 1, 1]

  script = Script {}
  expect check(
    :linear,
    size => if script.run(size, [0, 1]) == 0 { 5 } else { fail Broken { size } },
    plan,
  ) fails Broken { size: 1 }
  expect script.sizes == [1, 1]
}

test "a bound repeats its runs, and reports their means" {
  var script = Script {}
  plan = Plan { max_size: 4, runs_per_size: 2 }
  report =
    check_bound(Bound { linear: 10 }, n => script.run(n, [10 * n, 5 * n]), plan, each(Spacing.all))
  expect script.sizes == [1, 1, 2, 2, 3, 3, 4, 4] and steps_of(report.samples) == [8, 15, 23, 30]
  expect "{report}" == "the bound holds at 4 sizes from 1 to 4"
}

test "one run that's over a bound ends the check, though the mean is within it" {
  var script = Script {}
  plan = Plan { budget: each(16, 1_000), runs_per_size: 3 }
  report = check_bound(Bound { constant: 10 }, n => script.run(n, [0, 9 + n, 5]), plan)
  expect script.sizes == [1, 1, 1, 2, 2] and steps_of(report.samples) == [5, 6]
  expect "{report}" == "the bound breaks at size 2: the count is 11, and the limit is 10"
}
