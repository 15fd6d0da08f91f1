// What a check does with the user's code.
//
// A function can't make claims about the calls of a closure that it's given, and is only proved for
// the closures that this package gives it. So these pass one that calls a port. A proof sees every
// call of a port, whichever function makes it, and has to hold for any answers.
import ./growth { Bound, BoundReport, Growth, GrowthReport, NegativeCount, Plan, Sample, Spacing }

pub data Broken { reason: Int }

// Stands for any code of the user's. It may return any count, keep state between runs, or fail.
pub port UserCode {
  run(size: Int) -> Int fails Broken
}

pub fn check_any_code(claimed: Growth, plan: Plan) -> GrowthReport {
  claim before UserCode.run(size) { may_run(size, plan) }
  claim if succeeds { records_every_run(result.samples) }
  claim terminates

  // It only fails if the user's code does, or counts below zero, and the failure says which.
  claim fails == has_gone_wrong()
  claim if fails Broken(problem) {
    any UserCode.run(_) failed own { own == problem }
  }

  claim if fails NegativeCount(found) {
    last UserCode.run(found.size) returned steps and steps == found.steps
  }

  growth.check(claimed, size => UserCode.run(size), plan)
}

pub fn check_bound_of_any_code(bound: Bound, plan: Plan, spacing: Spacing) -> BoundReport {
  claim before UserCode.run(size) { may_run(size, plan) }
  claim if succeeds { records_every_run(result.samples) }
  claim terminates

  // It only fails if the user's code does, or counts below zero, and the failure says which.
  claim fails == has_gone_wrong()
  claim if fails Broken(problem) {
    any UserCode.run(_) failed own { own == problem }
  }

  claim if fails NegativeCount(found) {
    last UserCode.run(found.size) returned steps and steps == found.steps
  }

  // Nothing is run after a violation.
  claim before UserCode.run(_) {
    every UserCode.run(size) returned steps {
      size >= 0 and steps * bound.divisor <= bound.exact_sum(size)
    }
  }

  growth.check_bound(bound, size => UserCode.run(size), plan, spacing)
}

// The size is within the plan and larger than any so far, there's budget left, and all is well.
spec fn may_run(size: Int, plan: Plan) -> Bool {
  plan.first_size <= size <= plan.max_size
    and (every UserCode.run(earlier) returned _ { earlier < size })
    and UserCode.run.calls.sum(call => call.result else 0) < plan.budget
    and not has_gone_wrong()
}

// The samples are the runs, in order, each with the size that it was given and the count that it
// returned.
spec fn records_every_run(samples: [Sample]) -> Bool {
  UserCode.run.calls.size == samples.size and every i, call in UserCode.run.calls {
    call.args.size == samples[i].size and call.result == samples[i].steps
  }
}

spec fn has_gone_wrong() -> Bool {
  UserCode.run failed _ or any UserCode.run(_) returned steps { steps < 0 }
}
