// Checks one claim on several inputs, and finds the worst of them.

part of growth

// An input's name, and the usual report on its samples alone. That's none if it was never run.
pub data InputReport<R: Report> { name: Text, report: R? }

pub InputReport<R: Report> is Shown {
  fn text(self) -> Text {
    if @report is some(report) { "{@name}: {report}" } else { "{@name}: not run" }
  }
}

// The inputs are in the user's order, and `worst_index` is a position among them.
pub data InputsReport<R: Report> { inputs: List<InputReport<R>>, worst_index: Count }
  where worst_index < inputs.size

pub fn InputsReport.worst(self) -> read InputReport<R> { @inputs[@worst_index] }

// An input that wasn't run isn't a pass.
pub fn InputsReport.holds(self) -> Bool { @inputs.all(input => input.standing() is :holds(_)) }

pub InputsReport<R: Report> is Shown {
  fn text(self) -> Text {
    var text = "{@worst()}"
    for index, input in @inputs {
      if index != @worst_index { text.add("\n{input}") }
    }

    text
  }
}

// Calls `run` with each input's value at growing sizes, and judges each as `check` does, by its own
// counts alone. The inputs share the plan's budget, and the one that has spent least goes next.
pub fn check_inputs<T, E>(
  claimed: Growth,
  inputs: [Input<T>],
  run: fn(T, Int) -> Int fails E,
  plan: Plan = Plan {},
) -> InputsReport<GrowthReport> fails E | NoInputs | RepeatedName | NegativeInputCount {
  // Each input gets the runs that it would get alone, and the check never gives up early.
  claim if succeeds {
    every own in runs_by_input(inputs.size) { is_start_alone(own, plan, :growing, none) }
  }

  claim if succeeds { is_end_together(runs_by_input(inputs.size), plan, none) }
  claim if succeeds and inputs.size == 1 {
    result.inputs.size == 1 and is_end_alone(runs_of_input(0), plan, none)
  }

  // Each input's report is the usual one on its own runs, and all of them have to pass.
  claim if succeeds {
    result.has_names_of(inputs) and every i, input in result.inputs {
      are_samples_of(input.samples(), runs_of_input(i), plan, :growing)
    }
  }

  claim if succeeds {
    every i, input in result.inputs {
      if input.report is some(report) {
        report.samples.size >= 1 and is_report_on(report, claimed, runs_of_input(i), plan)
      }
    }
  }

  claim if succeeds {
    result.holds() == every input in result.inputs {
      input.report is some(report) and judge(claimed, report.samples) is :holds(_)
    }
  }

  // Runs that the budget left out are never what rules a claim out.
  claim if succeeds {
    every i, input in result.inputs {
      if input.report is some(report) and report.breaks_at is not none {
        is_ruled_out_anyway(claimed, report.samples, runs_of_input(i), plan)
      }
    }
  }

  // The worst input never hides another's failure, or a smaller breaking size.
  claim if succeeds and result.worst().report is some(worst) and worst.holds() { result.holds() }
  claim if succeeds {
    every input in result.inputs {
      if input.report?.breaks_at is some(size) {
        result.worst().report?.breaks_at is some(smallest) and smallest <= size
      }
    }
  }

  measured = measure_inputs(inputs, plan, :growing, :least_spent, run)
  prove every own in runs_by_input(inputs.size) {
    are_samples_of(samples_after(own, plan, :growing), own, plan, :growing)
  } by {
    samples_are_means(own, plan, :growing, none)
  }

  report_each(inputs, measured, own => growth_report(claimed, own.samples, own.least_mean(plan)))
}

// Calls `run` with each input's value at growing sizes, and stops at the first count that's over
// the bound. The inputs share the plan's budget, and the one whose next size is smallest goes next.
pub fn check_bound_on_inputs<T, E>(
  bound: Bound,
  inputs: [Input<T>],
  run: fn(T, Int) -> Int fails E,
  plan: Plan = Plan {},
  spacing: Spacing = :growing,
) -> InputsReport<BoundReport> fails E | NoInputs | RepeatedName | NegativeInputCount {
  // Each input gets the runs that it would get alone, and the check never gives up early.
  claim if succeeds {
    every own in runs_by_input(inputs.size) { is_start_alone(own, plan, spacing, bound) }
  }

  claim if succeeds { is_end_together(runs_by_input(inputs.size), plan, bound) }
  claim if succeeds and inputs.size == 1 {
    result.inputs.size == 1 and is_end_alone(runs_of_input(0), plan, bound)
  }

  // Each input's report is the usual one on its own runs, and all of them have to pass.
  claim if succeeds {
    result.has_names_of(inputs) and every i, input in result.inputs {
      are_samples_of(input.samples(), runs_of_input(i), plan, spacing)
    }
  }

  claim if succeeds {
    every i, input in result.inputs {
      if input.report is some(report) {
        report.samples.size >= 1
          and identical(report, bound_report(bound, report.samples, runs_of_input(i).last()))
      }
    }
  }

  claim if succeeds {
    result.holds() == every own in runs_by_input(inputs.size) {
      own.size >= 1 and every made in own { bound.allows(made) }
    }
  }

  // The worst input never hides another's failure or violation.
  claim if succeeds and result.worst().report is some(worst) and worst.holds() { result.holds() }
  claim if succeeds {
    every input in result.inputs {
      if input.report?.violation is not none { result.worst().report?.violation is not none }
    }
  }

  measured = measure_inputs(inputs, plan, spacing, :smallest_size, run, bound)
  prove every own in runs_by_input(inputs.size) {
    are_samples_of(samples_after(own, plan, spacing), own, plan, spacing)
      and every i in 0..own.size - 1 { bound.allows(own[i]) }
  } by {
    samples_are_means(own, plan, spacing, bound)
    only_last_is_over(own, plan, spacing, bound)
  }

  report_each(inputs, measured, own => bound_report(bound, own.samples, own.last_run))
}

fn report_each<T, R: Report>(
  inputs: [Input<T>],
  measured: [Measured],
  report_on: fn(Measured) -> R,
) -> InputsReport<R> {
  require measured.size == inputs.size and inputs.size >= 1

  reports = List.filled_by(inputs.size, i => {
    report = if measured[i].samples.is_empty() { none } else { some(report_on(measured[i])) }
    InputReport { name: inputs[i].name, report }
  })

  worst_index = find_worst(reports.map(input => input.standing()), measured)
  InputsReport { inputs: reports, worst_index }
}

// How an input came out. A bound that holds has no closest curve.
type Standing = breaks_at(Count) | not_run | too_few_sizes | inconclusive | holds(Growth?)

// A lower rank is worse.
table rank(standing: Standing) -> (Int, Int) {
  :breaks_at(size)      => (1, size)
  :not_run              => (2, 0)
  :too_few_sizes        => (3, 0)
  :inconclusive         => (4, 0)
  :holds(some(closest)) => (5, -Int(closest))
  :holds(none)          => (5, 0)
}

// The report on one function, for a growth claim or a bound.
trait Report: Owned + Shown {
  standing(self) -> Standing uses nothing
  spec measured(self) -> [Sample]
}

pub GrowthReport is Report {
  spec fn measured(self) -> [Sample] { @samples }

  fn standing(self) -> Standing {
    match @verdict {
      :holds(closest) => :holds(closest)
      :too_few_sizes => :too_few_sizes
      :exceeded(_) | :inconclusive(_, _) => if @breaks_at is some(size) {
        :breaks_at(size)
      } else {
        :inconclusive
      }
    }
  }
}

pub BoundReport is Report {
  spec fn measured(self) -> [Sample] { @samples }

  fn standing(self) -> Standing {
    if @violation is some(found) { :breaks_at(found.size) } else { :holds(none) }
  }
}

fn InputReport.standing(self) -> Standing {
  if @report is some(report) { report.standing() } else { :not_run }
}

// The position of the input with the lowest rank. Those that are level go by their counts at the
// largest size that they share, and then by their order.
fn find_worst(standings: [Standing], measured: [Measured]) -> Count {
  require standings.size == measured.size and standings.size >= 1

  claim result < standings.size
  claim every other in standings { rank(standings[result]) <= rank(other) }

  lowest = standings.map(rank).min() else panic("there's at least one input")
  level = List.filled_by(standings.size, i => i).filter(i => rank(standings[i]) == lowest)
  shared = measured[level[0]].samples.last_where(sample => {
    level.all(i => steps_at(sample.size, measured[i].samples) is not none)
  }) else return level[0]

  level.max_by(i => {
    steps_at(shared.size, measured[i].samples) else panic("they were all run at this size")
  }) else panic("some input has the lowest rank")
}

fn steps_at(size: Count, samples: [Sample]) -> Count? {
  samples.last_where(sample => sample.size == size)?.steps
}

spec fn InputReport.samples(self) -> [Sample] {
  if @report is some(report) { report.measured() } else { [] }
}

spec fn InputsReport.has_names_of<R: Report, T>(self, inputs: [Input<T>]) -> Bool {
  @inputs.size == inputs.size and every i, input in inputs { @inputs[i].name == input.name }
}
