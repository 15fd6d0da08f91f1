// Runs the user's code on several inputs, which share one budget.

part of growth

// One of the inputs that a claim is checked on. Its value can be anything, such as its own counting
// function or a seed, and the check hands it back to `run`. That's because Stet can't store a
// closure, or a function whose failures only the user knows.
pub data Input<T> { name: Text, value: T }

// The list of inputs was empty.
pub data NoInputs {}

NoInputs is Shown {
  fn text(self) -> LogLine { "there are no inputs to check" }
}

// Two inputs had this name.
pub data RepeatedName { name: Text }

RepeatedName is Shown {
  fn text(self) -> LogLine { "more than one input is named {@name}" }
}

// The user's function returned a count below zero for the input with this name.
pub data NegativeInputCount { name: Text, size: Count, steps: Int }

NegativeInputCount is Shown {
  fn text(self) -> LogLine {
    "the run of {@name} at size {@size} counted {@steps} steps, which is below zero"
  }
}

// An unfinished input that's waiting for its next run, with its position in the user's list.
type Turn { index: Count, spent: Count, cursor: Cursor }

// Which input goes next.
type TurnOrder =
  // This shares the budget out evenly, so that a costly input can't starve a cheap one.
  | least_spent
  // This finds a small violation of a bound before a large one.
  | smallest_size

// Runs the inputs in turn, until the budget is spent, all have had their runs at the plan's largest
// size, or a run is over the bound, if there is one. Returns what each input's runs showed.
fn measure_inputs<T, E>(
  inputs: [Input<T>],
  plan: Plan,
  spacing: Spacing,
  order: TurnOrder,
  run: fn(T, Int) -> Int fails E,
  bound: Bound? = none,
) -> List<Measured> fails E | NoInputs | RepeatedName | NegativeInputCount {
  claim if succeeds { result.size == inputs.size and inputs.size >= 1 }
  claim if succeeds {
    every own in runs_by_input(inputs.size) { is_start_alone(own, plan, spacing, bound) }
  }

  claim if succeeds { is_end_together(runs_by_input(inputs.size), plan, bound) }
  claim if succeeds {
    are_measured(result, runs_by_input(inputs.size), plan, spacing)
  }

  if inputs.is_empty() { fail NoInputs {} }
  if repeated_name(inputs) is some(name) { fail RepeatedName { name } }

  first_turns =
    List.filled_by(inputs.size, index => Turn { index, spent: 0, cursor: first_cursor(plan) })

  spec listed = first_turns
  var waiting = Heap.of(first_turns, (a, b) => a.is_before(b, order))
  var measured = List.filled(inputs.size, Measured {}), budget_left: Int = plan.budget
  spec var runs = range_list(0, inputs.size).map(_ => List<Sample>())
  proof all_wait_at_first(listed, waiting.items(), runs, plan, spacing)
  loop {
    decreases runs.sum(own => most_runs(plan) - own.size)

    invariant measured.size == inputs.size
      and runs.size == inputs.size
      and 0 < budget_left <= plan.budget
    invariant budget_left == plan.budget - runs.sum(own => total_steps(own))
    invariant every i, own in runs { own == runs_of_input(i) }
    invariant are_measured(measured, runs, plan, spacing)
    invariant are_waiting(waiting.items(), runs, plan, spacing, none)
    invariant every queued in waiting.items() {
      plan.first_size <= queued.cursor.size <= plan.max_size
    }

    invariant every own in runs {
      is_start_alone(own, plan, spacing, bound)
        and not ends_over(own, bound)
        and own.size <= most_runs(plan)
        and 0 <= total_steps(own) <= plan.budget - budget_left
    }

    // The lemmas in proofs/turns.stet follow the queue through each pop, run and push.
    spec turns = waiting.items()
    spec before = runs
    prove runs == runs_by_input(inputs.size)
    turn = waiting.pop((a, b) => a.is_before(b, order)) else return measured
    spec others = waiting.items()
    proof one_starts_running(turn, others, turns, runs, plan, spacing)
    proof a_run_is_left(runs[turn.index], plan, spacing, bound)

    if turn.index >= inputs.size { panic("every turn is an input's") }
    (_, sample) = run_input(inputs, turn.index, turn.cursor.size, run)
    next =
      measured[turn.index].record(turn.cursor, sample.steps, edit budget_left, plan, spacing, bound)
    proof last_run_finishes(runs[turn.index], sample, plan, spacing, bound)
    spec runs[turn.index].push(sample)
    proof others_still_wait(turn.index, others, before, runs, plan, spacing)
    prove is_start_alone(runs[turn.index], plan, spacing, bound)
    prove every i, own in runs { own == runs_of_input(i) }
    prove runs == runs_by_input(inputs.size)
    prove are_measured(measured, runs, plan, spacing)
    match next {
      :run_at(cursor) => {
        spent = turn.spent.checked_add(sample.steps) else panic("it's less than the budget")
        again = Turn { index: turn.index, spent, cursor }
        waiting.push(again, (a, b) => a.is_before(b, order))
        proof it_waits_again(again, others, waiting.items(), runs, plan, spacing)
      }
      :finished => {}
      :end_of_check => return measured
    }
  }
}

// The first name that repeats an earlier one.
fn repeated_name<T>(inputs: [Input<T>]) -> Text? {
  claim (result is none) == has_distinct_names(inputs)
  claim if result is some(name) { is_repeated(name, inputs) }

  var seen = Set<Text>()
  for at, input in inputs {
    invariant every name: Text {
      seen.has(name) == any i in 0..at { inputs[i].name == name }
    }

    if seen.has(input.name) { return input.name }
    seen.add(input.name)
  }

  none
}

// In either order, an input that's partway through a size keeps its turn.
fn Turn.is_before(self, other: Turn, order: TurnOrder) -> Bool {
  if @cursor.runs != other.cursor.runs { return @cursor.runs > other.cursor.runs }
  match order {
    :least_spent => (@spent, @index) < (other.spent, other.index)
    :smallest_size => (@cursor.size, @index) < (other.cursor.size, other.index)
  }
}

// Claims tell whose run a call of this was by the index in its result.
fn run_input<T, E>(
  inputs: [Input<T>],
  index: Count,
  size: Count,
  run: fn(T, Int) -> Int fails E,
) -> (Count, Sample) fails E | NegativeInputCount {
  require index < inputs.size

  claim if succeeds { result.0 == index and result.1.size == size }

  input = inputs[index]
  sample = make_run(
    size,
    n => run(input.value, n),
    steps => { fail NegativeInputCount { name: input.name, size, steps } },
  )

  (index, sample)
}

pub spec fn has_distinct_names<T>(inputs: [Input<T>]) -> Bool {
  every j in 0..inputs.size {
    every i in 0..j { inputs[i].name != inputs[j].name }
  }
}

pub spec fn is_repeated<T>(name: Str, inputs: [Input<T>]) -> Bool {
  any j in 0..inputs.size {
    inputs[j].name == name and any i in 0..j { inputs[i].name == name }
  }
}

// The size and the count of each run of the input at this index so far, in order.
spec fn runs_of_input(index: Int) -> List<Sample> {
  run_input.calls
    .filter(call => call.result is some((whose, _)) and whose == index)
    .map(call => if call.result is some((_, made)) { made } else { Sample { size: 0, steps: 0 } })
}

spec fn runs_by_input(count: Int) -> List<List<Sample>> {
  range_list(0, count).map(index => runs_of_input(index))
}

// The budget is spent, an input has violated the bound, or every input is finished.
spec fn is_end_together(runs: [List<Sample>], plan: Plan, bound: Bound?) -> Bool {
  runs.sum(own => total_steps(own)) >= plan.budget
    or (any own in runs { ends_over(own, bound) })
    or every own in runs { is_finished(own, plan) }
}

// Each input has the samples, the last run and the last total of its own runs.
spec fn are_measured(
  measured: [Measured],
  runs: [List<Sample>],
  plan: Plan,
  spacing: Spacing,
) -> Bool {
  measured.size == runs.size and every i, own in runs {
    measured[i].samples == samples_after(own, plan, spacing)
      and measured[i].last_run == own.last()
      and measured[i].last_total == last_total(own)
  }
}
