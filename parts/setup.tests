test "the first count is only setup cost at size 4 or below" {
  first_size = each(0..=6)
  samples = [Sample { size: first_size, steps: 1_000 }, Sample { size: 100, steps: 3_000 }]
  steps = if first_size <= 4 { 2_000.0 } else { 3_000.0 }
  expect plot(samples).map(point => point.log_steps) == [steps.ln()]
}

fn setup_taken_from(counts: [Count]) -> Count {
  setup_cost(Sample { size: 1, steps: 100 }, counts.map(steps => Sample { size: 9, steps }))
}

test "setup cost is taken off counts that are over half as much again, or never fall" {
  expect setup_taken_from([200, 151, 300]) == 100
  expect setup_taken_from([200, 150, 300]) == 0
  expect setup_taken_from([101, 101, 102]) == 100
  expect setup_taken_from([100, 101, 102]) == 0
  expect setup_taken_from([101, 103, 102]) == 0
}

test "fixed setup costs don't hide growth" {
  setup = each(1_000, 10_000, 50_000)
  expect fit(:linear, points_of(n => setup + n)).drift.abs() < 10
}

test "a curve still fits exactly when the setup's count holds some real work" {
  (growth, power) = each((Growth.linear, 1), (:quadratic, 2), (:cubic, 3))
  plan = Plan { first_size: each(0..=4), max_size: 50 }
  setup = each(0, 1_000)
  score = fit(growth, plot(sample_all(plan, n => setup + 7 * n.pow(power))))
  expect (score.drift, score.noise) == (0, 0)
}

test "jitter around a fixed cost isn't magnified" {
  expect fit(:constant, points_of(n => if n == 1 { 1_000 } else { 1_001 + n % 7 })).noise < 10
}

test "the work in the first count isn't held against a true claim" {
  expect check(:linear, n => n, Plan { first_size: 4, max_size: 80 }).holds()
  expect check(:square_root, n => n.isqrt(), Plan { first_size: 4, max_size: 900 }).holds()
}

test "a setup cost doesn't hide a quadratic loop when the smallest sizes don't show it" {
  expect check(:linear, n => if n < 2 { 0 } else { 300_000 + n * n }).verdict
    == :exceeded(:quadratic)
  expect check(:linear, n => 300_000 + n * n, Plan { first_size: 5 }).verdict
    == :exceeded(:quadratic)

  small = Plan { first_size: 4, max_size: 10 }
  expect check(:constant, n => 1_000 + n * n, small).verdict == :exceeded(:quadratic)
}

test "an array that doubles is linear, even with a setup cost" {
  report = check(:linear, n => 1_000 + push_total(n), Plan { first_size: 10, max_size: 100_000 })
  expect "{report}" == "O(n) holds at 46 sizes from 10 to 100000: the closest curve is O(n)"
}

test "a setup cost doesn't get an array that doubles ruled out, on the usual plans" {
  setup = each(0, 1_000, 2_000, 5_000, 10_000, 100_000)
  first_size = each(1, 5, 8, 10, 16, 50, 64, 100)
  plan = Plan { first_size, max_size: each(1_000, 10_000, 100_000, 1 << 20) }
  expect check(:linear, n => setup + push_total(n), plan).breaks_at is none
}

type FirstCapacity = Int where 1 <= it <= 16
type FirstSize = Int where 1 <= it <= 100
type LargestSize = Int where 1_000 <= it <= 1 << 20

test "no array that grows by a factor is ruled out as linear, whatever its setup" (
  setup: u32,
  first_capacity: FirstCapacity,
  first_size: FirstSize,
  max_size: LargestSize,
) {
  plan = Plan { first_size, max_size, budget: Int.max_value() }
  for growth_percent in [125, 150, 200, 300, 400] {
    report = check(:linear, n => setup + push_total(n, first_capacity, growth_percent), plan)
    expect report.breaks_at is none
  }
}

test "a setup cost still doesn't hide a false claim on stepped counts" {
  setup = each(1_000, 10_000, 100_000)
  plan = Plan { first_size: 10, max_size: 100_000 }
  expect check(:linear, n => setup + n * n.bit_width(), plan).verdict
    == if setup == 1_000 { :inconclusive(:linear, :linearithmic) } else { :exceeded(:linearithmic) }

  for claimed in [Growth.constant, :logarithmic, :square_root] {
    expect check(claimed, n => setup + push_total(n), plan).verdict is :exceeded(_)
  }
}

test "a gain that's in doubt doesn't pass just because setup flattens the counts" {
  unclear = Verdict.inconclusive(:linear, :linearithmic)

  // The counts themselves are closest to O(n), but they climb faster and faster between jumps.
  short = Plan { first_size: 34, max_size: 953 }
  expect check(:linear, n => 379 + n * n.bit_width() + push_total(n), short).verdict == unclear

  // These climb steadily between jumps, but are too near their setup to show how the jumps grow.
  long = Plan { first_size: 10, max_size: 100_000 }
  expect check(:linear, n => 100_000 + push_total(n), long).verdict == unclear
}

// Exact counts on a curve, scaled up so that rounding doesn't show.
fn smooth_count(growth: Growth, size: Int) -> Int {
  n = F64(size)
  height = match growth {
    :constant => 1.0
    :logarithmic => n.ln()
    :square_root => n.sqrt()
    :linear => n
    :linearithmic => n * n.ln()
    :quadratic => n * n
    :cubic => n * n * n
    :exponential => (n / 2.0).exp()
  }

  (10_000.0 * height).to_int() else panic("the budget keeps it small")
}

type SmallSize = Int where 1 <= it <= 8

test "a setup cost doesn't change the counts' curve" (
  actual: Growth,
  setup: u32,
  first_size: SmallSize,
  starts_at: SmallSize,
) {
  // The code counts nothing below some size, and just its setup at that size. So the amount
  // that's added to the curve may be above or below zero.
  offset = setup - smooth_count(actual, starts_at)
  plan = Plan { first_size, max_size: each(64, 1_000), budget: 1 << 60 }
  samples = sample_all(plan, n => if n < starts_at { 0 } else { offset + smooth_count(actual, n) })

  for claimed in Growth.all {
    verdict = judge(claimed, samples)
    if actual is :exponential {
      // Its base is estimated from the counts, so it doesn't fit exactly, and may tie.
      expect claimed is :exponential or verdict is not :holds(_)
    } else if claimed.covers(actual) {
      expect verdict == :holds(actual)
    } else {
      expect verdict == :exceeded(actual)
    }
  }
}
