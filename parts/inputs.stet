// Runs the user's code on several inputs, which share one budget.

part of growth

// One of the inputs that a claim is checked on. Its value can be anything, such as its own counting
// function or a seed, and the check hands it back to `run`. That's because Stet can't store a
// closure, or a function whose failures only the user knows.
pub data Input<T> { name: Text, value: T }

// The list of inputs was empty.
pub data NoInputs {}

NoInputs is Shown {
  fn text(self) -> LogLine { "there are no inputs to check" }
}

// Two inputs had this name.
pub data RepeatedName { name: Text }

RepeatedName is Shown {
  fn text(self) -> LogLine { "more than one input is named {@name}" }
}

// The user's function returned a count below zero for the input with this name.
pub data NegativeInputCount { name: Text, size: Count, steps: Int }

NegativeInputCount is Shown {
  fn text(self) -> LogLine {
    "the run of {@name} at size {@size} counted {@steps} steps, which is below zero"
  }
}

// An unfinished input that's waiting for its next run, with its position in the user's list.
type Turn { index: Count, spent: Count, cursor: Cursor }

// Runs the inputs in turn, until the budget is spent, all have been tried at the plan's largest
// size, or a sample is over the bound, if there is one. Returns each input's samples.
fn measure_inputs<T, E>(
  inputs: [Input<T>],
  plan: Plan,
  spacing: Spacing,
  run: fn(T, Int) -> Int fails E,
  bound: Bound? = none,
) -> List<List<Sample>> fails E | NoInputs | RepeatedName | NegativeInputCount {
  claim if succeeds { result.size == inputs.size and inputs.size >= 1 }

  if inputs.is_empty() { fail NoInputs {} }
  if repeated_name(inputs) is some(name) { fail RepeatedName { name } }

  first_turns =
    List.filled_by(inputs.size, index => { Turn { index, spent: 0, cursor: first_cursor(plan) } })

  var waiting = Heap.of(first_turns, (a, b) => a.is_before(b, bound))
  var measured = List.filled(inputs.size, List<Sample>()), budget_left: Int = plan.budget
  while waiting.pop((a, b) => a.is_before(b, bound)) is some(turn) {
    invariant measured.size == inputs.size and 0 < budget_left <= plan.budget
    invariant every queued in waiting.items() {
      queued.index < inputs.size
        and queued.spent <= plan.budget - budget_left
        and plan.first_size <= queued.cursor.size <= plan.max_size
    }

    sample = run_input(inputs[turn.index], turn.cursor.size, run)
    measured[turn.index].push(sample)
    if sample.steps >= budget_left { break }
    if bound is some(given) and given.violation(sample) is not none { break }

    budget_left -= sample.steps
    if sample.size < plan.max_size {
      cursor = turn.cursor.after(sample.steps, plan, spacing)
      next = Turn { index: turn.index, spent: turn.spent + sample.steps, cursor }
      waiting.push(next, (a, b) => a.is_before(b, bound))
    }
  }

  measured
}

// The first name that repeats an earlier one.
fn repeated_name<T>(inputs: [Input<T>]) -> Text? {
  claim (result is none) == has_distinct_names(inputs)
  claim if result is some(name) { is_repeated(name, inputs) }

  var seen = Set<Text>()
  for at, input in inputs {
    invariant every name: Text {
      seen.has(name) == any i in 0..at { inputs[i].name == name }
    }

    invariant has_distinct_names(inputs[..at])

    if seen.has(input.name) { return input.name }
    seen.add(input.name)
  }

  none
}

// A growth claim shares the budget out evenly, so that a costly input can't starve a cheap one. A
// bound goes by size, so that it finds a small violation before a large one.
fn Turn.is_before(self, other: Turn, bound: Bound?) -> Bool {
  if bound is none {
    (@spent, @index) < (other.spent, other.index)
  } else {
    (@cursor.size, @index) < (other.cursor.size, other.index)
  }
}

fn run_input<T, E>(input: Input<T>, size: Count, run: fn(T, Int) -> Int fails E) -> Sample
    fails E | NegativeInputCount {
  steps = run(input.value, size)
  if steps < 0 { fail NegativeInputCount { name: input.name, size, steps } }
  Sample { size, steps }
}

pub spec fn has_distinct_names<T>(inputs: [Input<T>]) -> Bool {
  every j in 0..inputs.size {
    every i in 0..j { inputs[i].name != inputs[j].name }
  }
}

pub spec fn is_repeated<T>(name: Str, inputs: [Input<T>]) -> Bool {
  any j in 0..inputs.size {
    inputs[j].name == name and any i in 0..j { inputs[i].name == name }
  }
}
