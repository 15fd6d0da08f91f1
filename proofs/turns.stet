// Shows that the queue in `measure_inputs` never loses or repeats an input's turn.

part of growth

// Each unfinished input, apart from any that's running, has just one turn, and that has the cursor
// which its own samples lead to.
spec fn are_waiting(
  turns: [Turn],
  measured: [List<Sample>],
  plan: Plan,
  spacing: Spacing,
  running: Int?,
) -> Bool {
  opaque

  (every turn in turns {
    turn.index < measured.size and turn.cursor == cursor_after(measured[turn.index], plan, spacing)
  })
    and every i, samples in measured {
      turns_of(i, turns) == if running == i or is_finished(samples, plan) { 0 } else { 1 }
    }
}

spec fn turns_of(index: Int, turns: [Turn]) -> Int { turns.count(turn => turn.index == index) }

proof fn all_wait_at_first(
  listed: [Turn],
  turns: [Turn],
  measured: [List<Sample>],
  plan: Plan,
  spacing: Spacing,
) {
  require is_permutation(turns, listed) and listed.size == measured.size
  require every i, turn in listed { turn.index == i and turn.cursor == first_cursor(plan) }
  require every samples in measured { samples.is_empty() }

  claim are_waiting(turns, measured, plan, spacing, none)
}

proof fn one_starts_running(
  turn: Turn,
  rest: [Turn],
  turns: [Turn],
  measured: [List<Sample>],
  plan: Plan,
  spacing: Spacing,
) {
  require are_waiting(turns, measured, plan, spacing, none) and is_permutation(rest + [turn], turns)

  claim turn.index < measured.size and not is_finished(measured[turn.index], plan)
  claim turn.cursor == cursor_after(measured[turn.index], plan, spacing)
  claim are_waiting(rest, measured, plan, spacing, turn.index)
}

proof fn others_still_wait(
  index: Int,
  turns: [Turn],
  before: [List<Sample>],
  measured: [List<Sample>],
  plan: Plan,
  spacing: Spacing,
) {
  require 0 <= index < measured.size and before.size == measured.size
  require every i, samples in measured { i == index or samples == before[i] }
  require are_waiting(turns, before, plan, spacing, index)

  claim are_waiting(turns, measured, plan, spacing, index)
  claim if is_finished(measured[index], plan) { are_waiting(turns, measured, plan, spacing, none) }
}

proof fn it_waits_again(
  turn: Turn,
  rest: [Turn],
  turns: [Turn],
  measured: [List<Sample>],
  plan: Plan,
  spacing: Spacing,
) {
  require are_waiting(rest, measured, plan, spacing, turn.index)
    and is_permutation(turns, rest + [turn])
  require turn.index < measured.size and not is_finished(measured[turn.index], plan)
  require turn.cursor == cursor_after(measured[turn.index], plan, spacing)

  claim are_waiting(turns, measured, plan, spacing, none)
}

// How many of the plan's sizes are above the last one that was run.
spec fn sizes_left(samples: [Sample], plan: Plan) -> Int {
  plan.max_size - (samples.last()?.size else -1)
}

proof fn next_size_is_larger(samples: [Sample], plan: Plan, spacing: Spacing, bound: Bound?) {
  require is_start_alone(samples, plan, spacing, bound)

  claim if samples.last() is some(last) and last.size < plan.max_size {
    last.size < cursor_after(samples, plan, spacing).size
  }
}

proof fn only_last_is_over(samples: [Sample], plan: Plan, spacing: Spacing, bound: Bound) {
  require is_start_alone(samples, plan, spacing, bound)

  claim every i in 0..samples.size - 1 { bound.allows(samples[i]) }

  if samples.size > 0 {
    only_last_is_over(samples[..samples.size - 1], plan, spacing, bound)
  }
}
