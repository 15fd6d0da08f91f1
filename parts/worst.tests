type Cost = fn(Int) -> Int

fn input(name: Str, take cost: Cost) -> Input<Cost> { Input { name, value: cost } }

fn check_costs(
  claimed: Growth,
  inputs: [Input<Cost>],
  plan: Plan = Plan {},
) -> InputsReport<GrowthReport> {
  check_inputs(claimed, inputs, (cost, n) => cost(n), plan)
}

fn times(n: Int, factor: Int) -> Int { factor * n }
fn times_width(n: Int) -> Int { n * n.bit_width() }
fn times_root(n: Int) -> Int { n * n.isqrt() }
fn pairs(n: Int) -> Int { n * (n - 1) / 2 }
fn square(n: Int) -> Int { n * n }

test "the input that breaks the claim is named, and printed first" {
  report = check_costs(:linearithmic, [input("shuffled", times_width), input("sorted", pairs)])
  expect not report.holds() and report.worst().name == "sorted"
  expect "{report}".lines() == [
    "sorted: O(n log n) stops holding at size 7: the closest curve is O(n^2)",
    "shuffled: O(n log n) holds at 52 sizes from 1 to 68422: the closest curve is O(n log n)",
  ]

  expect report.inputs.map(each => each.name) == ["shuffled", "sorted"]
  samples = report.inputs.flat_map(each => each.report?.samples else [])
  expect samples.size == 88 and samples.sum(sample => sample.steps) == 10_479_191
}

test "a costly input doesn't hide a cheap one that grows faster" {
  report = check_costs(:linear, [input("hits", times(_, 40)), input("misses", times_width)])
  expect not report.holds()
  expect "{report}".lines() == [
    "misses: O(n) stops holding at size 19: the closest curve is O(n log n)",
    "hits: O(n) holds at 48 sizes from 1 to 28030: the closest curve is O(n)",
  ]
}

test "an input with too few sizes isn't a pass" {
  inputs = [input("a", times(_, 1)), input("b", times(_, 10))]
  report = check_costs(:linear, inputs, Plan { budget: 60 })
  expect not report.holds()
  expect "{report}".lines() == [
    "b: O(n) can't be judged at just 2 sizes from 1 to 2: raise the budget or max_size",
    "a: O(n) holds at 8 sizes from 1 to 8: the closest curve is O(n)",
  ]

  expect check_costs(:linear, inputs, Plan { max_size: 4, budget: 100 }).worst().name == "b"
}

test "of inputs that hold, the worst has the steepest curve, and then the highest count" {
  inputs = [input("sorted", times(_, 1_000)), input("mixed", pairs), input("reversed", square)]
  report = check_costs(:quadratic, inputs, Plan { max_size: 100 })
  expect report.holds()
  expect "{report}".lines() == [
    "reversed: O(n^2) holds at 23 sizes from 1 to 100: the closest curve is O(n^2)",
    "sorted: O(n^2) holds at 23 sizes from 1 to 100: the closest curve is O(n)",
    "mixed: O(n^2) holds at 23 sizes from 1 to 100: the closest curve is O(n^2)",
  ]
}

fn fast_path(n: Int) -> Int {
  if n <= 32 { n } else { 6 * n }
}

test "an input that passes by a stricter claim is ranked by that claim's closest curve" {
  inputs = [input("plain", times(_, 1)), input("fast", fast_path)]
  report = check_costs(:linearithmic, inputs, Plan { max_size: 100 })
  expect report.holds()
  expect "{report}".lines() == [
    "fast: O(n log n) holds at 25 sizes from 1 to 100: the closest curve is O(n)",
    "plain: O(n log n) holds at 23 sizes from 1 to 100: the closest curve is O(n)",
  ]
}

test "an inconclusive input isn't a pass, even if either curve would keep the claim" {
  report = check_costs(:quadratic, [input("plain", square), input("split", times_root)])
  expect not report.holds()
  expect "{report}".lines() == [
    "split: O(n^2) is inconclusive at 45 sizes from 1 to 14355: O(n log n) and O(n^2) fit about equally well, and either would keep it",
    "plain: O(n^2) holds at 34 sizes from 1 to 1240: the closest curve is O(n^2)",
  ]
}

test "the smallest breaking size is the worst, even if it's a tie's" {
  report = check_costs(:linear, [input("late", times_width), input("tie", times_root)], Plan {
    max_size: 1_000,
  })

  expect report.inputs[0].report?.verdict is some(:exceeded(_))
  expect report.worst().name == "tie"
    and report.worst().report?.verdict is some(:inconclusive(_, _))
}

test "an input that wasn't run is worse than one with too few sizes" {
  report =
    check_costs(:linear, ["a", "b", "c"].map(name => input(name, square)), Plan { budget: 1 })
  expect not report.holds() and report.inputs[1].report is none
  expect "{report}".lines() == [
    "b: not run",
    "a: O(n) can't be judged at just size 1: raise the budget or max_size",
    "c: not run",
  ]
}

test "each standing is worse than those after it, wherever it's listed" {
  order: List<Standing> = [
    :breaks_at(0),
    :breaks_at(9),
    :not_run,
    :too_few_sizes,
    :inconclusive,
    :holds(:exponential),
    :holds(:linear),
    :holds(:constant),
  ]
  worse = each(0..7)
  better = each(worse + 1..8)
  low = counts([(1, 1)])
  high = counts([(1, 2)])
  expect find_worst([order[worse], order[better]], [low, high]) == 0
  expect find_worst([order[better], order[worse]], [high, low]) == 1
}

fn counts(runs: [(Count, Count)]) -> Measured {
  Measured { samples: runs.map(((size, steps)) => Sample { size, steps }) }
}

test "level inputs are compared at the largest size that all of them share" {
  // That's size 2, since the third skipped size 3. The last input isn't level, so it has no say.
  measured = [
    counts([(1, 9), (2, 1), (3, 9), (4, 9)]),
    counts([(1, 1), (2, 2), (3, 1)]),
    counts([(1, 1), (2, 2), (4, 99)]),
    counts([(1, 99)]),
  ]

  expect find_worst([:inconclusive, :inconclusive, :inconclusive, :holds(:linear)], measured) == 1
}

test "one input gets the same runs and report as its function alone" (
  claimed: Growth,
  drawn: Plan,
  runs: FewRuns,
  costs: List<Count>,
) {
  plan = Plan { ..drawn, runs_per_size: runs }
  report = check_inputs(
    claimed,
    [Input { name: "only", value: costs }],
    (own, n) => listed_cost(own, n),
    plan,
  )
  alone = check(claimed, n => listed_cost(costs, n), plan)
  expect report.worst().report == alone and report.holds() == alone.holds()
  expect "{report}" == "only: {alone}"
}

fn crash_at(n: Int, size: Int) -> Int {
  if n < size { n } else { fail Broken { size } }
}

test "an input's own failure passes through, and nothing more is run" {
  inputs: List<Input<fn(Int) -> Int fails Broken>> = [
    Input { name: "sound", value: square },
    Input { name: "fragile", value: crash_at(_, 2) },
  ]

  var sizes = List<Int>()
  expect check_inputs(:linear, inputs, (cost, n) => {
    sizes.push(n)
    cost(n)
  }) fails Broken { size: 2 }

  expect sizes == [1, 1, 2, 2]
}

test "the failure of a check inside an input's code passes through as it is" {
  expect check_inputs(
    :linear,
    named(["outer"]),
    (_, _) => check(:linear, _ => -1).samples.size,
  ) fails NegativeCount { size: 1, steps: -1 }
}

fn bound_costs(
  bound: Bound,
  inputs: [Input<Cost>],
  plan: Plan = Plan {},
  spacing: Spacing = :growing,
) -> InputsReport<BoundReport> {
  check_bound_on_inputs(bound, inputs, (cost, n) => cost(n), plan, spacing)
}

fn flat(_n: Int, steps: Int) -> Int { steps }

test "the first violation of a bound ends the check for every input" {
  inputs = [input("late", pairs), input("early", square), input("fine", times(_, 1))]
  report = bound_costs(Bound { linear: 10 }, inputs, spacing: :every_size)
  expect not report.holds()
  expect report.inputs.sum(each => each.report?.samples.size else 0) == 32
  expect "{report}".lines() == [
    "early: the bound breaks at size 11: the count is 121, and the limit is 110",
    "late: the bound holds at 11 sizes from 1 to 11",
    "fine: the bound holds at 10 sizes from 1 to 10",
  ]
}

test "of inputs that keep a bound, the worst has the highest count" {
  inputs = [input("a", times(_, 1)), input("b", times(_, 10))]
  report = bound_costs(Bound { linear: 10 }, inputs, Plan { max_size: 100 })
  expect report.holds() and report.worst().name == "b"
}

test "a bound doesn't hold if an input wasn't run" {
  inputs = [input("huge", flat(_, 10)), input("small", times(_, 1))]
  report = bound_costs(Bound { linear: 10 }, inputs, Plan { budget: 10 })
  expect not report.holds()
  expect "{report}" == "small: not run\nhuge: the bound holds at size 1"
}

test "a violation is worse than not being run, even on the run that spends the budget" {
  inputs = [input("fine", flat(_, 1)), input("over", flat(_, 11)), input("unseen", flat(_, 99))]
  report = bound_costs(Bound { linear: 10 }, inputs, Plan { budget: each(2, 1_000) })
  expect "{report}".lines() == [
    "over: the bound breaks at size 1: the count is 11, and the limit is 10",
    "fine: the bound holds at size 1",
    "unseen: not run",
  ]
}

test "one input gets the same runs and report on a bound as its function alone" (
  bound: Bound,
  first: u16,
  span: u8,
  budget: u16,
  runs_per_size: FewRuns,
  costs: List<Count>,
  spacing: Spacing,
) {
  plan = Plan {
    first_size: first,
    max_size: Int(first) + span,
    budget: Int(budget) + 1,
    runs_per_size,
  }

  inputs = [Input { name: "only", value: costs }]
  report = check_bound_on_inputs(bound, inputs, (own, n) => listed_cost(own, n), plan, spacing)
  alone = check_bound(bound, n => listed_cost(costs, n), plan, spacing)
  expect report.worst().report?.samples == alone.samples and report.holds() == alone.holds()
  expect "{report}" == "only: {alone}"
}

test "the worst of inputs that were run twice at each size has the highest mean" {
  // The first input has the highest run and the highest last run, but its mean is 10.
  var script = Script {}
  report = check_bound_on_inputs(
    Bound { constant: 20 },
    named(["a", "b"]),
    (name, n) => {
      if name == "a" { script.run(n, [1, 19]) } else { 11 }
    },
    Plan { max_size: 3, runs_per_size: 2 },
  )

  expect report.holds() and report.worst().name == "b"
  expect steps_of(report.inputs.flat_map(each => each.report?.samples else []))
    == [10, 10, 10, 11, 11, 11]
}

test "an input's one unlucky run violates a bound, and nothing more is run" {
  inputs = [
    Input { name: "steady", value: [9, 9, 9] },
    Input { name: "unlucky", value: [1, 11, 1] },
  ]
  var runs = 0
  report = check_bound_on_inputs(
    Bound { constant: 10 },
    inputs,
    (costs, _) => {
      runs += 1
      costs[(runs - 1) % 3]
    },
    Plan { runs_per_size: 3 },
  )

  expect runs == 5 and not report.holds()
  expect report.worst().report?.samples == [Sample { size: 1, steps: 6 }].list()
  expect "{report}".lines() == [
    "unlucky: the bound breaks at size 1: the count is 11, and the limit is 10",
    "steady: the bound holds at size 1",
  ]
}

test "an input's one cold run doesn't rule out a true claim" {
  plan = Plan { runs_per_size: 10, max_size: 100_000, budget: 15_500_000 }
  var script = Script {}
  report = check_inputs(:linear, named(["warm", "cold"]), (name, n) => {
    if name == "warm" { n } else { script.run(n, [91 * n, n]) }
  }, plan)

  expect report.inputs[0].report?.holds() == true and report.worst().name == "cold"
  expect report.worst().report?.samples.last() == Sample { size: 22_425, steps: 2_040_675 }
  expect report.worst().report?.verdict == Verdict.inconclusive(:linear, :linearithmic)
}
