import random

fn seems_exponential(plan: Plan, run: fn(Int) -> Int) -> Bool {
  is_exponential(plot(sample_all(plan, run)))
}

fn grown(scale: F64, base: F64, n: Int) -> Int {
  (scale * base.pow(F64(n))).to_int() else panic("the plan keeps it small")
}

test "a misfit is what a least squares fit leaves" {
  // By hand, the best line is 0.6 + 0.8x, and the squares of its errors add up to 3.6.
  terms: List<List<F64>> = [[1.0, 1.0, 1.0, 1.0, 1.0], [1.0, 2.0, 3.0, 4.0, 5.0]]
  expect misfit([1.0, 3.0, 2.0, 5.0, 4.0], terms).powi(2).is_near(3.6, 1e-9)
}

// An exponential that grows ninefold makes a quarter of its rise, from 1 to 3, by halfway.
expect rate_through(0.5, 0.25).exp().is_near(9.0, 1e-6)

test "a noisy exponential is found once it's steeper than a cubic" {
  var rng = random.new(each(0..20))
  expect seems_exponential(Plan {}, n => grown(10_000.0, 1.25, n) * rng.between(95, 105) / 100)
}

test "an exponential that has hardly begun to bend isn't found" {
  expect not seems_exponential(Plan { max_size: 20 }, n => grown(10_000.0, 1.01, n))
}

test "a steep power isn't an exponential" {
  power = each(4, 5, 8)
  expect not seems_exponential(Plan { max_size: 100, budget: Int.max_value() }, n => n.pow(power))
}

test "a single step isn't an exponential" {
  turn = each(20, 60, 99)
  expect not seems_exponential(Plan { max_size: 100 }, n => if n <= turn { 10 } else { 40 })
}

type PlanLength = Int where 16 <= it <= 10_000

test "no mix of lower curves is taken for an exponential" (
  setup: u16,
  terms: [u8; 5],
  max_size: PlanLength,
) {
  expect not seems_exponential(Plan { max_size, budget: Int.max_value() }, n => {
    curves = [n.isqrt(), n, n * n.bit_width(), n * n, n * n * n]
    setup + n % 2 + List.filled_by(5, i => terms[i] * curves[i]).sum()
  })
}
