// The pace against a constant of counts that follow a power of log n, which is given in percent.
// The sizes are huge, since such a curve bends at small ones, and its bend would count as noise.
fn pace_of_log_power(percent: Int) -> Pace {
  pace(:constant, List.filled_by(12, i => {
    size = 1 << (40 + i)
    steps = (1e6 * F64(size).ln().pow(F64(percent) / 100.0)).to_int() else panic("it's small")
    to_point(Sample { size, steps })
  }))
}

test "counts may gain half a factor of log n on a claim" {
  expect pace_of_log_power(45) == :keeps_within
  expect pace_of_log_power(50) == :unclear
  expect pace_of_log_power(55) == :pulls_away
}

test "the gain that's allowed is the same wherever the plan starts" {
  (claimed, power) = each((Growth.quadratic, 2), (:cubic, 3))
  plan = Plan { first_size: each(0..=8), max_size: each(300, 1_000, 5_000), budget: 1 << 60 }
  (log_power, verdict) = each((0.4, Verdict.holds(claimed)), (0.6, :exceeded(none)))
  samples = sample_all(plan, n => {
    steps = 100.0 * F64(n).powi(power) * F64(max(n, 1)).ln().pow(log_power)
    1 + (steps.to_int() else panic("it's small"))
  })

  expect judge(claimed, samples) == verdict
}

test "an extra logarithm doesn't pass on a plan that starts at size 2" {
  plan = Plan { first_size: 2, max_size: 1_000 }
  expect check(:linearithmic, n => n * n.bit_width().pow(2), plan).verdict == :exceeded(none)
}

// README.md gives this as a limit.
test "a lower term can rule out a true claim on the default plan" {
  expect "{check(:linearithmic, n => n * ((n - 1) / 64).bit_width())}"
    == "O(n log n) stops holding at size 5885: the counts pull away from it"
}
