fn points_of(run: fn(Int) -> Int) -> List<Point> { plot(measure(Plan {}, :growing, run)) }

test "drift is the power of n that the curve is missing" {
  points = points_of(n => 7 * n * n)
  expect (fit(:linear, points).drift - 10_000).abs() < 10
  expect fit(:quadratic, points).drift.abs() < 10
  expect (fit(:cubic, points).drift + 10_000).abs() < 10
  expect fit(:quadratic, points).noise < 10
}

test "an exponential fits with any base" {
  base = each(2, 3, 5)

  // Starting at 5 keeps the first count from being taken off as setup, so the fit is exact.
  samples = List.filled_by(20, i => Sample { size: 5 + i, steps: base.pow(5 + i) })
  expect fit(:exponential, plot(samples)).drift == 0
}

test "an exponential doesn't pass for a polynomial" {
  power = each(0..=3)
  expect fit(:exponential, points_of(n => n.pow(power))).drift < -10_000
}

test "fixed setup costs don't hide growth" {
  setup = each(1_000, 10_000, 50_000)
  expect fit(:linear, points_of(n => setup + n)).drift.abs() < 10
}

test "jitter around a fixed cost isn't magnified" {
  expect fit(:constant, points_of(n => if n == 1 { 1_000 } else { 1_001 + n % 7 })).noise < 10
}

test "counts that jump about are erratic" {
  expect fit(:linear, points_of(n => if n % 3 == 0 { n * 100 } else { n })).is_erratic
  expect not fit(:linear, points_of(n => if n % 3 == 0 { n * 2 } else { n })).is_erratic
}

test "a few sizes, or a narrow range of them, can't be fitted" {
  expect not can_fit(plot([]))
  expect not can_fit(plot(List.filled_by(6, n => Sample { size: n, steps: n })))
  expect not can_fit(plot(List.filled_by(50, n => Sample { size: 100 + n, steps: n })))
  expect can_fit(points_of(n => n))
}

expect "{Growth.linearithmic}" == "O(n log n)"
