const powers: [Growth] = [:constant, :linear, :quadratic, :cubic]

// Every polynomial that gives whole counts is a sum of whole multiples of "n choose k", and these
// are the multiples.
fn sum_of_choices(multiples: [Int], n: Int) -> Int {
  var sum = 0, choices = 1
  for k, multiple in multiples {
    sum += multiple * choices
    choices = choices * (n - k) / (k + 1)
  }

  sum
}

// Counts at the sizes that a plan tries, with as much setup as keeps them above zero.
fn polynomial_counts(multiples: [Int], plan: Plan) -> List<Sample> {
  sizes = measure(plan, :growing, _ => 1).map(sample => sample.size)
  lowest = sizes.map(size => sum_of_choices(multiples, size)).min() else panic("a plan has sizes")
  sizes.map(size => Sample { size, steps: max(1 - lowest, 0) + sum_of_choices(multiples, size) })
}

type Multiple = u32 where it >= 1
type PlanStart = Int where 0 <= it <= 6
type PlanEnd = Int where 12 <= it <= 1_000

test "an exact polynomial keeps every claim that covers its highest term" (
  lower: [i32; 3],
  highest: Multiple,
  first_size: PlanStart,
  max_size: PlanEnd,
) {
  for degree, growth in powers {
    multiples = lower[..degree].map(multiple => Int(multiple)) + [Int(highest)]
    samples = polynomial_counts(multiples, Plan { first_size, max_size })
    for claimed in Growth.all[Int(growth)..] { expect judge(claimed, samples) == :holds(growth) }
  }
}
