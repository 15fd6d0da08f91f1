// Shows that the queue in `measure_inputs` never loses or repeats an input's turn.

part of growth

// Each unfinished input, apart from any that's running, has just one turn, and that has the cursor
// which its own runs lead to.
spec fn are_waiting(
  turns: [Turn],
  runs: [List<Sample>],
  plan: Plan,
  spacing: Spacing,
  running: Int?,
) -> Bool {
  opaque

  (every turn in turns {
    turn.index < runs.size and turn.cursor == cursor_after(runs[turn.index], plan, spacing)
  })
    and every i, own in runs {
      turns_of(i, turns) == if running == i or is_finished(own, plan) { 0 } else { 1 }
    }
}

spec fn turns_of(index: Int, turns: [Turn]) -> Int { turns.count(turn => turn.index == index) }

proof fn all_wait_at_first(
  listed: [Turn],
  turns: [Turn],
  runs: [List<Sample>],
  plan: Plan,
  spacing: Spacing,
) {
  require is_permutation(turns, listed) and listed.size == runs.size
  require every i, turn in listed { turn.index == i and turn.cursor == first_cursor(plan) }
  require every own in runs { own.is_empty() }

  claim are_waiting(turns, runs, plan, spacing, none)
}

proof fn one_starts_running(
  turn: Turn,
  rest: [Turn],
  turns: [Turn],
  runs: [List<Sample>],
  plan: Plan,
  spacing: Spacing,
) {
  require are_waiting(turns, runs, plan, spacing, none) and is_permutation(rest + [turn], turns)

  claim turn.index < runs.size and not is_finished(runs[turn.index], plan)
  claim turn.cursor == cursor_after(runs[turn.index], plan, spacing)
  claim are_waiting(rest, runs, plan, spacing, turn.index)
}

proof fn others_still_wait(
  index: Int,
  turns: [Turn],
  before: [List<Sample>],
  runs: [List<Sample>],
  plan: Plan,
  spacing: Spacing,
) {
  require 0 <= index < runs.size and before.size == runs.size
  require every i, own in runs { i == index or own == before[i] }
  require are_waiting(turns, before, plan, spacing, index)

  claim are_waiting(turns, runs, plan, spacing, index)
  claim if is_finished(runs[index], plan) { are_waiting(turns, runs, plan, spacing, none) }
}

proof fn it_waits_again(
  turn: Turn,
  rest: [Turn],
  turns: [Turn],
  runs: [List<Sample>],
  plan: Plan,
  spacing: Spacing,
) {
  require are_waiting(rest, runs, plan, spacing, turn.index)
    and is_permutation(turns, rest + [turn])
  require turn.index < runs.size and not is_finished(runs[turn.index], plan)
  require turn.cursor == cursor_after(runs[turn.index], plan, spacing)

  claim are_waiting(turns, runs, plan, spacing, none)
}

// No input can have more runs than this.
spec fn most_runs(plan: Plan) -> Int { (plan.max_size + 1) * plan.runs_per_size }

proof fn a_run_is_left(runs: [Sample], plan: Plan, spacing: Spacing, bound: Bound?) {
  require is_start_alone(runs, plan, spacing, bound) and not is_finished(runs, plan)

  claim runs.size < most_runs(plan)

  cursor_counts_runs(runs, plan, spacing, bound)
}

proof fn only_last_is_over(runs: [Sample], plan: Plan, spacing: Spacing, bound: Bound) {
  require is_start_alone(runs, plan, spacing, bound)

  claim every i in 0..runs.size - 1 { bound.allows(runs[i]) }

  if runs.size > 0 {
    only_last_is_over(runs[..runs.size - 1], plan, spacing, bound)
  }
}
