// Inputs whose values are their own names.
fn named(names: [Str]) -> List<Input<Text>> { names.map(name => Input<Text> { name, value: name }) }

// Lists the runs that were made, as in "a1 b1 a2".
fn runs_of(names: [Str], plan: Plan, cost: fn(Str, Int) -> Int, bound: Bound? = none) -> Text {
  var runs = List<Text>()
  _ = measure_inputs(named(names), plan, :growing, (name, n) => {
    runs.push("{name}{n}")
    cost(name, n)
  }, bound)

  runs.join(" ")
}

fn cheap_or_costly(name: Str, n: Int) -> Int {
  if name == "a" { n } else { 10 * n }
}

test "for a growth claim, the input that has spent least goes next" {
  expect runs_of(["a", "b"], Plan { budget: 60 }, cheap_or_costly)
    == "a1 b1 a2 a3 a4 a5 b2 a6 a7 a8"
}

test "a finished input leaves the budget to the others" {
  expect runs_of(["a", "b"], Plan { max_size: 4, budget: 100 }, cheap_or_costly)
    == "a1 b1 a2 a3 a4 b2 b3 b4"
}

test "for a bound, the smallest size goes next, and a violation ends the check" {
  expect runs_of(["b", "a"], Plan {}, cheap_or_costly, Bound { constant: 29 }) == "b1 a1 b2 a2 b3"
}

test "an input's turn is its runs at one size, and it has spent them all" {
  plan = Plan { max_size: 3, runs_per_size: 2 }
  expect runs_of(["a", "b"], plan, cheap_or_costly) == "a1 a1 b1 b1 a2 a2 a3 a3 b2 b2 b3 b3"
  expect runs_of(["a", "b"], plan, cheap_or_costly, Bound { linear: 10 })
    == "a1 a1 b1 b1 a2 a2 b2 b2 a3 a3 b3 b3"
}

test "a budget that's spent partway through a turn allows no further run" {
  expect runs_of(["a", "b"], Plan { budget: 40, runs_per_size: 3 }, (_, _) => 10) == "a1 a1 a1 b1"
}

test "a budget that's spent to the last step allows no input a further run" {
  expect runs_of(["a", "b", "c"], Plan { budget: 20 }, (_, _) => 10) == "a1 b1"
  expect runs_of(["a", "b", "c"], Plan { budget: 21 }, (_, _) => 10) == "a1 b1 c1"
  expect runs_of(["a", "b", "c"], Plan { budget: Int.max_value() }, (_, _) => 1 << 62) == "a1 b1"
}

test "no inputs, or a repeated name, is refused before anything is run" {
  expect runs_of([], Plan {}, (_, _) => panic("it ran")) fails NoInputs {}
  expect runs_of(["a", "b", "a"], Plan {}, (_, _) => panic("it ran")) fails RepeatedName {
    name: "a",
  }

  expect runs_of(["a", "b", "b", "a"], Plan {}, (_, _) => panic("it ran")) fails RepeatedName {
    name: "b",
  }
}

test "a negative count names its input, and nothing more is run" {
  var runs = List<Text>()
  expect measure_inputs(named(["a", "b"]), Plan {}, :growing, (name, n) => {
    runs.push("{name}{n}")
    if name == "a" { n } else { 2 - n }
  }) fails NegativeInputCount { name: "b", size: 3, steps: -1 }

  expect runs.join(" ") == "a1 b1 a2 b2 b3"
}

test "each failure has a message" {
  expect "{NoInputs {}}" == "there are no inputs to check"
  expect "{RepeatedName { name: "sorted" }}" == "more than one input is named sorted"
  expect "{NegativeInputCount { name: "sorted", size: 3, steps: -1 }}"
    == "the run of sorted at size 3 counted -1 steps, which is below zero"
}

// The ticket's rules, read plainly. `alone` has the samples that each input would get by itself,
// and the result has the position and size of each run.
fn model_runs(alone: [List<Sample>], budget: Int, bound: Bound?) -> List<(Int, Int)> {
  var runs = List<(Int, Int)>(), done = List.filled(alone.size, 0), total = 0
  while total < budget {
    unfinished = List.filled_by(alone.size, i => i).filter(i => done[i] < alone[i].size)
    next = unfinished.min_by(i => {
      if bound is none { alone[i][..done[i]].sum(run => run.steps) } else { alone[i][done[i]].size }
    }) else break

    sample = alone[next][done[next]]
    runs.push((next, sample.size))
    done[next] += 1
    total += sample.steps
    if bound is some(given) and sample.steps > given.constant { break }
  }

  runs
}

// The counts come from a short list, so they tie, soar and are often 0.
fn listed_cost(costs: [u8], n: Int) -> Int {
  if costs.is_empty() { 0 } else { costs[n % costs.size] }
}

test "the runs agree with a plain model" (
  costs: List<List<u8>>,
  first: u8,
  span: u8,
  budget: u16,
  limit: u8?,
  spacing: Spacing,
) {
  if costs.is_empty() { return }
  plan = Plan { first_size: first, max_size: Int(first) + span, budget: Int(budget) + 1 }
  bound = limit.map(constant => Bound { constant })
  unlimited = Plan { ..plan, budget: Int.max_value() }
  alone = costs.map(own => measure(unlimited, spacing, n => listed_cost(own, n)).samples)

  var runs = List<(Int, Int)>()
  inputs = List.filled_by(costs.size, i => Input { name: "{i}", value: i })
  measured = measure_inputs(inputs, plan, spacing, (i, n) => {
    runs.push((i, n))
    listed_cost(costs[i], n)
  }, bound)

  expect runs == model_runs(alone, plan.budget, bound)
  for i, own in measured {
    expect own.samples == alone[i][..runs.count(run => run.0 == i)]
  }
}
