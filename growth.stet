// Judges counted operations against a claimed growth rate, and finds the size at which the claim
// stops holding.

pub module

import big { Integer }

part parts/sizes, parts/sampling, parts/run_specs, parts/bounds, parts/amortized
part parts/checking, parts/verdicts, parts/curves, parts/polynomials, parts/leaps
part parts/exponentials, parts/setup, parts/scores, parts/pace, parts/late_work
part parts/inputs, parts/worst
part proofs/interpolation, proofs/means, proofs/turns

must only panic explicitly

// A size or a number of steps.
pub type Count = Int where it >= 0

// What a run, or one operation of a sequence, cost at some size. In a report, it's the mean of the
// runs at that size, rounded up.
pub data Sample { size: Count, steps: Count }

// The words for the sizes that a report covers.
fn describe_sizes(samples: [Sample]) -> Text {
  match samples {
    [] => "no sizes"
    [only] => "size {only.size}"
    [first, .., last] => "{samples.size} sizes from {first.size} to {last.size}"
  }
}
