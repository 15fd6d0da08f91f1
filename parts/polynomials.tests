const powers: [Growth] = [:constant, :linear, :quadratic, :cubic]

// Every polynomial that gives whole counts is a sum of whole multiples of "n choose k", and these
// are the multiples.
fn sum_of_choices(multiples: [Int], n: Int) -> Int {
  var sum = 0, choices = 1
  for k, multiple in multiples {
    sum += multiple * choices
    choices = choices * (n - k) / (k + 1)
  }

  sum
}

// Counts at the sizes that a plan tries, with as much setup as keeps them above zero.
fn polynomial_counts(multiples: [Int], plan: Plan) -> List<Sample> {
  sizes = sample_all(plan, _ => 1).map(sample => sample.size)
  lowest = sizes.map(size => sum_of_choices(multiples, size)).min() else panic("a plan has sizes")
  sizes.map(size => Sample { size, steps: max(1 - lowest, 0) + sum_of_choices(multiples, size) })
}

type Multiple = u32 where it >= 1
type PlanStart = Int where 0 <= it <= 6
type PlanEnd = Int where 12 <= it <= 1_000

test "an exact polynomial keeps every claim that covers its highest term" (
  lower: [i32; 3],
  highest: Multiple,
  first_size: PlanStart,
  max_size: PlanEnd,
) {
  for degree, growth in powers {
    multiples = lower[..degree].map(multiple => Int(multiple)) + [Int(highest)]
    samples = polynomial_counts(multiples, Plan { first_size, max_size })
    verdict: Verdict = if samples.size < 6 { :too_few_sizes } else { :holds(growth) }
    for claimed in Growth.all[Int(growth)..] { expect judge(claimed, samples) == verdict }
  }
}

test "one step off at any size isn't exact" (
  lower: [i32; 3],
  highest: Multiple,
  max_size: PlanEnd,
) {
  multiples = lower[..each(0..=3)].map(multiple => Int(multiple)) + [Int(highest)]
  exact = polynomial_counts(multiples, Plan { max_size })
  slip = each(-1, 1)
  for at in 0..exact.size {
    var samples = copy exact
    samples[at].steps += slip
    expect exact_growth(samples) is none
  }
}

// The exact growth of counts at sizes 0, 1 and so on.
fn growth_of(counts: [Count]) -> Growth? {
  exact_growth(List.filled_by(counts.size, size => Sample { size, steps: counts[size] }))
}

test growth_of {
  [7, 7, 7, 7, 7, 7]      => :constant
  [9, 4, 1, 0, 1, 4]      => :quadratic  // A count of 0 isn't taken as 1 here.
  [0, 0, 0, 1, 4, 10]     => :cubic
  [0, 0, 0, 0, 1, 5]      => none  // This has degree 4.
  [0, 0, 0, 0, 0, 0]      => none  // The highest term has to be positive.
  [5, 4, 3, 2, 1, 0]      => none
  [0, 9, 16, 21, 24, 25]  => none
  [0, 9, 32, 63, 96, 125] => none
}

test "a polynomial is exact to the step at the largest sizes and counts" {
  largest = Int.max_value()
  (degree, slip) = (each(0..=3), each(0, 1))
  samples = List.filled_by(6, i => Sample {
    size: largest - (5 - i) * (largest / 5),
    steps: largest / 5.pow(degree) * i.pow(degree) - if i == 5 { slip } else { 0 },
  })

  expect exact_growth(samples) == if slip == 0 { some(powers[degree]) } else { none }
}

fn triples(n: Int) -> Int { n * (n - 1) * (n - 2) / 6 }

test "a loop over all triples is cubic, even on a small plan" {
  (scale, budget) = each((1, Plan {}.budget), (100_000_000_000_000, 9_000_000_000_000_000_000))
  report = check(:cubic, n => scale * triples(n), Plan { max_size: 30, budget })
  expect "{report}" == "O(n^3) holds at 16 sizes from 1 to 30: the closest curve is O(n^3)"
}

test "a loop over all triples is cubic, even if it soon spends the budget" {
  expect check(:cubic, n => 1_000 * triples(n)).verdict == :holds(:cubic)
}

test "the inner cells of a grid are quadratic, and those of a cube are cubic" {
  claimed = each(Growth.quadratic, :cubic)
  expect check(claimed, n => max(n - 2, 0).pow(2), Plan { max_size: 20 }).verdict
    == :holds(:quadratic)
  expect check(:cubic, n => max(n - 2, 0).pow(3), Plan { max_size: 100 }).verdict == :holds(:cubic)
}

test "an exact polynomial earns nothing if it's steeper than the claim, or there's too little of it" {
  expect "{check(:quadratic, triples, Plan { max_size: 30 })}"
    == "O(n^2) stops holding at size 7: the closest curve is O(n^3)"
  expect check(:cubic, triples, Plan { max_size: 6 }).verdict == :too_few_sizes
  expect not check(:cubic, n => triples(n) * (n - 3) / 4, Plan { max_size: 30 }).holds()
}

test "counts that are only a polynomial between powers of two earn nothing" {
  report = check(:quadratic, n => n * n * n.bit_width(), Plan { max_size: 100 })
  expect "{report}" == "O(n^2) stops holding at size 42: the counts pull away from it"
}

test "one step off a polynomial, the usual rules decide from that size on" {
  scale = each(1, 100_000_000_000_000)
  (size, slip) = (each(22, 25, 30), each(-1, 1))
  plan = Plan { max_size: 30, budget: Int.max_value() }
  report = check(:cubic, n => scale * triples(n) + if n == size { slip } else { 0 }, plan)
  expect report.verdict == :exceeded(none) and report.breaks_at == size
}
