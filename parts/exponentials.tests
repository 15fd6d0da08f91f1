import random

fn seems_exponential(plan: Plan, run: fn(Int) -> Int) -> Bool {
  is_exponential(plot(sample_all(plan, run)))
}

fn grown(scale: F64, base: F64, n: Int) -> Int {
  (scale * base.pow(F64(n))).to_int() else panic("the plan keeps it small")
}

test "a residual is what a least squares fit leaves" {
  // By hand, the best line is 0.6 + 0.8x, and the squares of its errors add up to 3.6.
  terms: List<List<F64>> = [[1.0, 1.0, 1.0, 1.0, 1.0], [1.0, 2.0, 3.0, 4.0, 5.0]]
  expect residual([1.0, 3.0, 2.0, 5.0, 4.0], terms).powi(2).is_near(3.6, 1e-9)
}

// An exponential that grows ninefold makes a quarter of its rise, from 1 to 3, by halfway.
expect fitted_rate(0.5, 0.25).exp().is_near(9.0, 1e-6)

test "a noisy exponential is found once it's steeper than a cubic" {
  var rng = random.new(each(0..20))
  expect seems_exponential(Plan {}, n => grown(10_000.0, 1.25, n) * rng.between(95, 105) / 100)
}

test "an exponential that has hardly begun to bend isn't found" {
  expect not seems_exponential(Plan { max_size: 20 }, n => grown(10_000.0, 1.01, n))
}

test "a steep power isn't an exponential" {
  power = each(4, 5, 8)
  expect not seems_exponential(Plan { max_size: 100, budget: Int.max_value() }, n => n.pow(power))
}

test "a single step isn't an exponential" {
  turn = each(20, 60, 99)
  expect not seems_exponential(Plan { max_size: 100 }, n => if n <= turn { 10 } else { 40 })
}

type PlanLength = Int where 16 <= it <= 10_000

test "no mix of lower curves is taken for an exponential" (
  setup: u16,
  terms: [u8; 5],
  max_size: PlanLength,
) {
  expect not seems_exponential(Plan { max_size, budget: Int.max_value() }, n => {
    curves = [n.isqrt(), n, n * n.bit_width(), n * n, n * n * n]
    setup + n % 2 + List.filled_by(5, i => terms[i] * curves[i]).sum()
  })
}

test "a cubic with a lower term isn't taken for an exponential" {
  expect check(:cubic, n => n.pow(3) + n * n.bit_width()).verdict == :holds(:cubic)
}

fn compound(n: Int) -> Int {
  var steps = 10_000
  for _ in 0..n { steps += steps / 4 }
  steps
}

expect compound(30) == 8_077_258

// The calls of a function that calls itself at two smaller sizes.
fn branching_calls(n: Int, near: Int, far: Int) -> Int {
  var calls = List.filled(far, 1)
  for size in far..=n { calls.push(1 + calls[size - near] + calls[size - far]) }
  calls[n]
}

test "an exponential isn't cubic, even with a small base or on a small plan" {
  (claimed, verdict) =
    each((Growth.cubic, Verdict.exceeded(:exponential)), (:exponential, :holds(:exponential)))

  expect check(claimed, compound).verdict == verdict
  expect check(claimed, n => 1 << n, Plan { first_size: 2, max_size: 8 }).verdict == verdict
  expect check(claimed, n => branching_calls(n, 1, 2), Plan { max_size: 10 }).verdict == verdict
  expect check(claimed, n => branching_calls(n, 2, 3), Plan { max_size: 24 }).verdict == verdict
}

fn factorial(n: Int) -> Int {
  if n <= 1 { 1 } else { n * factorial(n - 1) }
}

test "a factorial is ruled out as cubic, and passes as exponential, on the largest budget" {
  plan = Plan { max_size: 20, budget: Int.max_value() }
  expect check(:cubic, factorial, plan).breaks_at is not none
  expect check(:exponential, factorial, plan).holds()
}

test "a factorial is taken for an exponential, however far it goes" {
  expect judge(:exponential, sample_all(Plan {}, factorial)) == :holds(:exponential)
  expect judge(:cubic, sample_all(Plan {}, factorial)) == :exceeded(:exponential)

  samples = List.filled_by(20, n => Sample { size: n + 1, steps: factorial(n + 1) })
  claimed = each(Growth.all)
  expect judge(claimed, samples)
    == if claimed is :exponential { :holds(:exponential) } else { :exceeded(:exponential) }
}

type BasePercent = Int where 101 <= it <= 400
type Scale = Int where 10_000 <= it <= 1_000_000
type Doublings = Int where 3 <= it <= 20

// The plan goes on until the exponential term has grown eightfold or more.
test "no exponential passes as anything else, whatever its base" (
  percent: BasePercent,
  scale: Scale,
  setup: u16,
  doublings: Doublings,
) {
  base = F64(percent) / 100.0
  reach = (F64(doublings) / base.log2()).ceil().to_int() else panic("it's small")
  plan = Plan { max_size: max(reach, 8), budget: Int.max_value() }
  for claimed in Growth.all {
    report = check(claimed, n => setup + grown(F64(scale), base, n), plan)
    expect report.holds() == (claimed is :exponential)
  }
}

test "an exponential's base comes from the first half of the points" {
  counts = [1, 5, 16, 16, 16]
  points = List.filled_by(counts.size, i => to_point(Sample { size: 100 + i, steps: counts[i] }))

  // The base is 4, so it predicts 1, 4, 16, 64 and 256.
  percents = log_ratios(:exponential, points).map(ratio => (ratio.exp() * 100.0).round())
  expect percents == [100.0, 125.0, 100.0, 25.0, 6.0]
}

test "an exponential rises at least as much as a cubic over the first half" {
  points = [10, 20, 30].map(size => to_point(Sample { size, steps: 64 }))
  expect log_ratios(:exponential, points).map(ratio => ratio.exp().round()) == [64.0, 8.0, 1.0]
}
