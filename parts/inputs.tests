// Lists the runs that were made, as in "a1 b1 a2".
fn runs_of(names: [Str], plan: Plan, cost: fn(Str, Int) -> Int, bound: Bound? = none) -> Text {
  var runs = List<Text>()
  if bound is some(given) {
    _ = check_bound_on_inputs(given, named(names), (name, n) => {
      runs.push("{name}{n}")
      cost(name, n)
    }, plan)
  } else {
    _ = check_inputs(:linear, named(names), (name, n) => {
      runs.push("{name}{n}")
      cost(name, n)
    }, plan)
  }

  runs.join(" ")
}

fn cheap_or_costly(name: Str, n: Int) -> Int {
  if name == "a" { n } else { 10 * n }
}

test "for a growth claim, the input that has spent least goes next" {
  expect runs_of(["a", "b"], Plan { budget: 60 }, cheap_or_costly)
    == "a1 b1 a2 a3 a4 a5 b2 a6 a7 a8"
}

test "a finished input leaves the budget to the others" {
  expect runs_of(["a", "b"], Plan { max_size: 4, budget: 100 }, cheap_or_costly)
    == "a1 b1 a2 a3 a4 b2 b3 b4"
}

test "for a bound, the smallest size goes next, and a violation ends the check" {
  expect runs_of(["b", "a"], Plan {}, cheap_or_costly, Bound { constant: 29 }) == "b1 a1 b2 a2 b3"
}

test "an input's turn is its runs at one size, and it has spent them all" {
  plan = Plan { max_size: 3, runs_per_size: 2 }
  expect runs_of(["a", "b"], plan, cheap_or_costly) == "a1 a1 b1 b1 a2 a2 a3 a3 b2 b2 b3 b3"
  expect runs_of(["a", "b"], plan, cheap_or_costly, Bound { linear: 10 })
    == "a1 a1 b1 b1 a2 a2 b2 b2 a3 a3 b3 b3"
}

test "a budget that's spent partway through a turn allows no further run" {
  expect runs_of(["a", "b"], Plan { budget: 40, runs_per_size: 3 }, (_, _) => 10) == "a1 a1 a1 b1"
}

test "a budget that's spent to the last step allows no input a further run" {
  expect runs_of(["a", "b", "c"], Plan { budget: 20 }, (_, _) => 10) == "a1 b1"
  expect runs_of(["a", "b", "c"], Plan { budget: 21 }, (_, _) => 10) == "a1 b1 c1"
  expect runs_of(["a", "b", "c"], Plan { budget: Int.max_value() }, (_, _) => 1 << 62) == "a1 b1"
}

test "no inputs, or a repeated name, is refused before anything is run" {
  expect runs_of([], Plan {}, (_, _) => panic("it ran")) fails NoInputs {}
  expect runs_of(["a", "b", "a"], Plan {}, (_, _) => panic("it ran")) fails RepeatedName {
    name: "a",
  }

  expect runs_of(["a", "b", "b", "a"], Plan {}, (_, _) => panic("it ran")) fails RepeatedName {
    name: "b",
  }
}

test "a negative count names its input, and nothing more is run" {
  var runs = List<Text>()
  expect measure_inputs(named(["a", "b"]), Plan {}, :growing, :least_spent, (name, n) => {
    runs.push("{name}{n}")
    if name == "a" { n } else { 2 - n }
  }) fails NegativeInputCount { name: "b", size: 3, steps: -1 }

  expect runs.join(" ") == "a1 b1 a2 b2 b3"
}

test "each failure has a message" {
  expect "{NoInputs {}}" == "there are no inputs to check"
  expect "{RepeatedName { name: "sorted" }}" == "more than one input is named sorted"
  expect "{NegativeInputCount { name: "sorted", size: 3, steps: -1 }}"
    == "the run of sorted at size 3 counted -1 steps, which is below zero"
}

// The rules, read plainly. `alone` has the samples that each input would get by itself with no
// limit, and `cost` gives the count of an input's first, second or later run at a size. The result
// has the input's position, the size and the count of each run.
fn model_runs(
  alone: [List<Sample>],
  plan: Plan,
  order: TurnOrder,
  bound: Bound?,
  cost: fn(Int, Int, Int) -> Int,
) -> List<(Int, Int, Int)> {
  var runs = List<(Int, Int, Int)>(), done = List.filled(alone.size, 0)
  var spent = List.filled(alone.size, 0)
  loop {
    unfinished = List.filled_by(alone.size, i => i).filter(i => done[i] < alone[i].size)
    next = unfinished.min_by(i => if order is :least_spent {
      spent[i]
    } else {
      alone[i][done[i]].size
    }) else return runs

    size = alone[next][done[next]].size
    for repeat in 0..plan.runs_per_size {
      steps = cost(next, size, repeat)
      runs.push((next, size, steps))
      spent[next] += steps
      if spent.sum() >= plan.budget { return runs }
      if bound is some(given) and steps > given.constant { return runs }
    }

    done[next] += 1
  }
}

fn model_mean(counts: [Int]) -> Int { counts.sum().ceil_div(counts.size) }

type SmallCount = Count where it <= 255

test "the runs and the samples agree with a plain model" (
  costs: List<List<SmallCount>>,
  first: u8,
  span: u8,
  budget: u16,
  runs_per_size: FewRuns,
  limit: u8?,
  spacing: Spacing,
) {
  if costs.is_empty() { return }
  plan = Plan {
    first_size: first,
    max_size: Int(first) + span,
    budget: Int(budget) + 1,
    runs_per_size,
  }

  bound = limit.map(constant => Bound { constant })
  order = each(TurnOrder.all)

  // An input gets the sizes that one run at each would, if that counted the mean.
  unlimited = Plan { ..plan, budget: Int.max_value(), runs_per_size: 1 }
  alone = costs.map(own => {
    sample_all(
      unlimited,
      n => model_mean(List.filled_by(runs_per_size, repeat => listed_cost(own, n + repeat))),
      spacing,
    )
  })

  var runs = List<(Int, Int, Int)>(), made = List.filled(costs.size, 0)
  inputs = List.filled_by(costs.size, i => Input { name: "{i}", value: i })
  measured = measure_inputs(inputs, plan, spacing, order, (i, n) => {
    steps = listed_cost(costs[i], n + made[i] % runs_per_size)
    runs.push((i, n, steps))
    made[i] += 1
    steps
  }, bound)

  expect runs
    == model_runs(alone, plan, order, bound, (i, n, repeat) => listed_cost(costs[i], n + repeat))
  for i, own in measured {
    own_runs = runs.filter(run => run.0 == i)
    expect own.samples == own_runs.chunks_by(run => run.1).map(at_size => {
      Sample { size: at_size[0].1, steps: model_mean(at_size.map(run => run.2)) }
    })
  }
}

test "one input gets the same runs as its function alone, though its counts vary at a size" (
  costs: List<SmallCount>,
  first: u8,
  span: u8,
  budget: u16,
  runs_per_size: FewRuns,
  limit: u8?,
  spacing: Spacing,
) {
  plan = Plan {
    first_size: first,
    max_size: Int(first) + span,
    budget: Int(budget) + 1,
    runs_per_size,
  }

  bound = limit.map(constant => Bound { constant })
  var sizes = List<Int>(), sizes_alone = List<Int>()
  measured = measure_inputs(named(["only"]), plan, spacing, each(TurnOrder.all), (_, n) => {
    sizes.push(n)
    listed_cost(costs, n + sizes.size)
  }, bound)

  alone = measure(plan, spacing, n => {
    sizes_alone.push(n)
    listed_cost(costs, n + sizes_alone.size)
  }, bound)

  expect sizes == sizes_alone and measured == [alone]
}
