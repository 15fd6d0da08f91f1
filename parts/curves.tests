test "drift is the power of n that the curve is missing" {
  // The count at size 0 is 0, so nothing is taken off as setup.
  points = plot(sample_all(Plan { first_size: 0 }, n => 7 * n * n))
  expect (fit(:linear, points).drift - 10_000).abs() < 10
  expect fit(:quadratic, points).drift.abs() < 10
  expect (fit(:cubic, points).drift + 10_000).abs() < 10
  expect fit(:quadratic, points).noise < 10
}

test "an exponential fits with any base" {
  base = each(2, 3, 5)

  // Starting at 5 keeps the first count from being taken off as setup, so the fit is exact.
  samples = List.filled_by(20, i => Sample { size: 5 + i, steps: base.pow(5 + i) })
  expect fit(:exponential, plot(samples)).drift == 0
}

test "an exponential doesn't pass for a polynomial" {
  power = each(0..=3)
  expect fit(:exponential, points_of(n => n.pow(power))).drift < -10_000
}

test "counts that jump about are erratic" {
  expect fit(:linear, points_of(n => if n % 3 == 0 { n * 100 } else { n })).is_erratic
  expect not fit(:linear, points_of(n => if n % 3 == 0 { n * 2 } else { n })).is_erratic
}

test "a few sizes, or a narrow range of them, can't be fitted" {
  expect not can_fit(plot([]))
  expect not can_fit(plot(List.filled_by(6, n => Sample { size: n, steps: n })))
  expect not can_fit(plot(List.filled_by(50, n => Sample { size: 100 + n, steps: n })))
  expect can_fit(points_of(n => n))
}

fn linear_at(sizes: [Count]) -> List<Sample> { sizes.map(size => Sample { size, steps: size }) }

test "it takes six sizes, the largest of them twice the smallest" {
  expect can_fit(plot(linear_at([100, 101, 102, 103, 104, 200])))
  expect not can_fit(plot(linear_at([100, 101, 102, 103, 104, 199])))
  expect not can_fit(plot(linear_at([100, 101, 102, 103, 200])))
}

test "the sizes that count start at the square root of the largest, and never below 2" {
  expect plot(linear_at([1, 9, 10, 11, 120])).map(point => point.size) == [10, 11, 120]
  expect plot(linear_at([1, 9, 10, 11, 121])).map(point => point.size) == [11, 121]
  expect plot(linear_at([0, 1, 2, 3])).map(point => point.size) == [2, 3]
}

test "a count of 0 is plotted as 1" {
  expect to_point(Sample { size: 9, steps: each(0, 1) }).log_steps == 0.0
}

// Counts that swing above and below a constant, by a factor that's given in percent.
fn swinging(percent: Int) -> List<Point> {
  List.filled_by(200, i => {
    steps = if i % 2 == 0 { 10_000 * percent } else { 100_000_000 / percent }
    to_point(Sample { size: 100 + i, steps })
  })
}

test "erratic means typically off by more than a factor of 2" {
  expect not fit(:constant, swinging(195)).is_erratic
  expect fit(:constant, swinging(205)).is_erratic
}

test "drift and noise are a regression's slope and standard error" {
  // In powers of 2, these are (1, 1), (2, 3), (3, 2), (4, 5) and (5, 4). By hand, the slope is 0.8
  // and its standard error is sqrt(3.6 / 3 / 10).
  counts = [(2, 2), (4, 8), (8, 4), (16, 32), (32, 16)]
  score = fit(:constant, counts.map(((size, steps)) => to_point(Sample { size, steps })))
  expect (score.drift, score.noise) == (8_000, 3_464)
}

expect Growth.all.map(growth => "{growth}").join(" ")
  == "O(1) O(log n) O(sqrt n) O(n) O(n log n) O(n^2) O(n^3) O(c^n)"

test "a claim covers its own curve and the flatter ones" {
  expect Growth.all.filter(curve => Growth.linear.covers(curve))
    == [:constant, :logarithmic, :square_root, :linear]
  expect Growth.all.filter(curve => curve.is_steeper_than(:quadratic)) == [:cubic, :exponential]
}
