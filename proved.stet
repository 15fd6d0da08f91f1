// What a check does with the user's code.
//
// A function can't make claims about the calls of a closure that it's given, and is only proved for
// the closures that this package gives it. So these pass one that calls a port. A proof sees every
// call of a port, whichever function makes it, and has to hold for any answers.
import ./growth { Bound, BoundReport, Growth, GrowthReport, NegativeCount, Plan, Sample, Spacing }
import ./growth { Input, InputsReport, NegativeInputCount, NoInputs, RepeatedName }

pub data Broken { reason: Int }

// Stands for any code of the user's. It may return any count, keep state between runs, or fail.
pub port UserCode {
  run(size: Int) -> Int fails Broken
}

pub fn check_any_code(claimed: Growth, plan: Plan) -> GrowthReport {
  claim before UserCode.run(size) { may_run(size, plan) }
  claim if succeeds { records_every_run(growth.runs_made()) }
  claim terminates

  // It only fails if the user's code does, or counts below zero, and the failure says which.
  claim fails == has_gone_wrong()
  claim if fails Broken(problem) {
    any UserCode.run(_) failed own { own == problem }
  }

  claim if fails NegativeCount(found) {
    last UserCode.run(found.size) returned steps and steps == found.steps
  }

  growth.check(claimed, size => UserCode.run(size), plan)
}

pub fn check_bound_of_any_code(bound: Bound, plan: Plan, spacing: Spacing) -> BoundReport {
  claim before UserCode.run(size) { may_run(size, plan) }
  claim if succeeds { records_every_run(growth.runs_made()) }
  claim terminates

  // It only fails if the user's code does, or counts below zero, and the failure says which.
  claim fails == has_gone_wrong()
  claim if fails Broken(problem) {
    any UserCode.run(_) failed own { own == problem }
  }

  claim if fails NegativeCount(found) {
    last UserCode.run(found.size) returned steps and steps == found.steps
  }

  // Nothing is run after a violation.
  claim before UserCode.run(_) {
    every UserCode.run(size) returned steps {
      size >= 0 and steps * bound.divisor <= bound.exact_sum(size)
    }
  }

  growth.check_bound(bound, size => UserCode.run(size), plan, spacing)
}

// The size is within the plan and no smaller than any so far, there's budget left, and all is well.
// The line about `run_once` lets the proof use what `measure` knows of that function's calls.
spec fn may_run(size: Int, plan: Plan) -> Bool {
  plan.first_size <= size <= plan.max_size
    and (every UserCode.run(earlier) returned _ { growth.run_once(earlier) returned _ })
    and (every UserCode.run(earlier) returned _ { earlier <= size })
    and (every UserCode.run(earlier) returned _ { earlier < size or plan.runs_per_size > 1 })
    and UserCode.run.calls.sum(call => call.result else 0) < plan.budget
    and not has_gone_wrong()
}

// The runs that the checks' claims are about are those of the user's code, in order, each with the
// size that it was given and the count that it returned.
spec fn records_every_run(runs: [Sample]) -> Bool {
  UserCode.run.calls.size == runs.size and every i, call in UserCode.run.calls {
    call.args.size == runs[i].size and call.result == runs[i].steps
  }
}

spec fn has_gone_wrong() -> Bool {
  UserCode.run failed _ or any UserCode.run(_) returned steps { steps < 0 }
}

// Stands for any code of the user's that has several inputs. Each input's value is a number.
pub port InputCode {
  run(input: Int, size: Int) -> Int fails Broken
}

pub fn check_any_inputs(
  claimed: Growth,
  inputs: [Input<Int>],
  plan: Plan,
) -> InputsReport<GrowthReport> {
  claim before InputCode.run(_, size) { may_run_input(size, inputs, plan) }
  claim if succeeds { are_runs_calls(inputs) }
  claim terminates

  // It only fails if the list is refused, or the user's code fails or counts below zero, and the
  // failure says which.
  claim fails == (not is_accepted(inputs) or has_an_input_gone_wrong())
  claim if fails NoInputs(_) { inputs.is_empty() }
  claim if fails RepeatedName(found) { growth.is_repeated(found.name, inputs) }
  claim if fails Broken(problem) {
    any InputCode.run(_, _) failed own { own == problem }
  }

  claim if fails NegativeInputCount(found) { is_last_run(found, inputs) }

  growth.check_inputs(claimed, inputs, (input, size) => InputCode.run(input, size), plan)
}

pub fn check_bound_on_any_inputs(
  bound: Bound,
  inputs: [Input<Int>],
  plan: Plan,
  spacing: Spacing,
) -> InputsReport<BoundReport> {
  claim before InputCode.run(_, size) { may_run_input(size, inputs, plan) }
  claim if succeeds { are_runs_calls(inputs) }
  claim terminates

  // It fails just as `check_any_inputs` does.
  claim fails == (not is_accepted(inputs) or has_an_input_gone_wrong())
  claim if fails NoInputs(_) { inputs.is_empty() }
  claim if fails RepeatedName(found) { growth.is_repeated(found.name, inputs) }
  claim if fails Broken(problem) {
    any InputCode.run(_, _) failed own { own == problem }
  }

  claim if fails NegativeInputCount(found) { is_last_run(found, inputs) }

  // No input is run after a violation by any of them.
  claim before InputCode.run(_, _) {
    every InputCode.run(_, size) returned steps {
      size >= 0 and steps * bound.divisor <= bound.exact_sum(size)
    }
  }

  growth.check_bound_on_inputs(
    bound,
    inputs,
    (input, size) => InputCode.run(input, size),
    plan,
    spacing,
  )
}

// The size is within the plan, the inputs together have budget left, and all is well.
spec fn may_run_input(size: Int, inputs: [Input<Int>], plan: Plan) -> Bool {
  is_accepted(inputs)
    and plan.first_size <= size <= plan.max_size
    and InputCode.run.calls.sum(call => call.result else 0) < plan.budget
    and not has_an_input_gone_wrong()
}

spec fn is_accepted(inputs: [Input<Int>]) -> Bool {
  inputs.size >= 1 and growth.has_distinct_names(inputs)
}

spec fn is_last_run(found: NegativeInputCount, inputs: [Input<Int>]) -> Bool {
  last InputCode.run(value, found.size) returned steps
    and steps == found.steps
    and inputs.has(Input { name: found.name, value })
}

spec fn has_an_input_gone_wrong() -> Bool {
  InputCode.run failed _ or any InputCode.run(_, _) returned steps { steps < 0 }
}

// The claims on the checks say that each input's runs are what `run_input` returned for it. This
// says that those are the sizes and counts of the user's code on that input's value, in order, with
// none lost.
spec fn are_runs_calls(inputs: [Input<Int>]) -> Bool {
  InputCode.run.calls.size == growth.run_input.calls.size and every i, call in InputCode.run.calls {
    growth.run_input.calls[i].result is some((index, made))
      and index < inputs.size
      and call.args.input == inputs[index].value
      and call.args.size == made.size
      and call.result == made.steps
  }
}
