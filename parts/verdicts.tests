import random

fn verdict_on(claimed: Growth, run: fn(Int) -> Int) -> Verdict {
  judge(claimed, sample_all(Plan {}, run))
}

fn lg(n: Int) -> Int { n.bit_width() }

// Counts as real algorithms give them, with rounding and lower-order terms.
fn typical_count(growth: Growth, n: Int) -> Int {
  match growth {
    :constant => 5
    :logarithmic => lg(n)
    :square_root => n.isqrt()
    :linear => 3 * n + 2
    :linearithmic => if n == 0 { 0 } else { n * lg(n - 1) - (1 << lg(n - 1)) + 1 }
    :quadratic => n * (n - 1) / 2
    :cubic => n * (n + 1) * (n + 2) / 6
    :exponential => (1 << n) - 1
  }
}

test "every curve is told from every other" {
  actual = each(Growth.all)
  claimed = each(Growth.all)
  scale = each(1, 20)
  setup = each(0, 500)
  verdict = verdict_on(claimed, n => setup + scale * typical_count(actual, n))
  expect verdict == if claimed.covers(actual) { :holds(actual) } else { :exceeded(actual) }
}

test "a small plan never rules out a true claim, and from size 10 on never passes a false one" {
  actual = each(Growth.all)
  for first_size in 0..=5 {
    for max_size in [7, 10, 16, 25, 40, 64, 100, 300, 900] {
      samples = sample_all(Plan { first_size, max_size }, n => typical_count(actual, n))
      for claimed in Growth.all {
        verdict = judge(claimed, samples)
        if claimed.covers(actual) {
          expect not rules_out(verdict, claimed)
        } else if max_size >= 10 {
          expect verdict is not :holds(_)
        }
      }
    }
  }
}

test "the steps of an array that doubles don't hide its curve" {
  expect verdict_on(:linear, n => n + (1 << lg(n - 1)) - 1) == :holds(:linear)
  expect verdict_on(:constant, n => 1 << (lg(n) - 1)) == :exceeded(:linear)
}

test "counts that are a fifth out either way still show their curve" {
  seed = each(0..20)
  var rng = random.new(seed)

  // With seed 9 the last counts happen to climb steadily, just as a new quadratic term's would.
  expect verdict_on(:linear, n => n * rng.between(80, 120) / 100)
    == if seed == 9 { :inconclusive(:linear, :linearithmic) } else { :holds(:linear) }

  // With seed 10 they happen to fall steadily, as if the growth had leveled off.
  expect verdict_on(:linear, n => n * lg(n) * rng.between(80, 120) / 100)
    == if seed == 10 { :inconclusive(:linear, :linearithmic) } else { :exceeded(:linearithmic) }
}

test "heavy noise doesn't let an extra logarithm pass" {
  var rng = random.new(each(0..50))
  expect verdict_on(:linear, n => n * lg(n) * rng.between(30, 170) / 100) is not :holds(_)
}

test "counts halfway between two curves name both, whatever the claim" {
  claimed = each(Growth.all)
  expect verdict_on(claimed, n => n * n.isqrt()) == :inconclusive(:linearithmic, :quadratic)
  expect verdict_on(claimed, n => n * (100 * lg(n)).isqrt())
    == :inconclusive(:linear, :linearithmic)
}

test "code that's only slow at odd sizes doesn't pass" {
  expect verdict_on(:linear, n => if n % 2 == 0 { n } else { n * n }) is :inconclusive(_, _)
}

test "an extra factor breaks a claim, even with no curve of its own" {
  expect verdict_on(:logarithmic, n => lg(n) * lg(n)) == :exceeded(none)
  expect verdict_on(:linearithmic, n => n * lg(n) * lg(n)) == :exceeded(none)
  expect verdict_on(:quadratic, n => n * n * lg(n)) == :exceeded(none)
  expect verdict_on(:cubic, n => n.pow(4)) == :exceeded(none)
}

test "a quadratic term that's only starting to show doesn't pass" {
  expect verdict_on(:linear, n => 10 * n + n * n / 100_000) == :inconclusive(:linear, :linearithmic)
  expect verdict_on(:linearithmic, n => 1_000 * n + n * n)
    == :inconclusive(:linearithmic, :quadratic)
}

test "growth that has leveled off doesn't break a claim" {
  expect verdict_on(:constant, n => min(n, 5_000)) == :inconclusive(:constant, :logarithmic)
}

test "no cost, or a falling one, is constant" {
  expect verdict_on(:constant, _ => 0) == :holds(:constant)
  expect verdict_on(:constant, n => 1_000_000 / n) == :holds(:constant)
}

test "a budget that's spent at once passes nothing" {
  expect verdict_on(each(Growth.all), _ => 5_000_000) == :too_few_sizes
}

fn passed_claims(run: fn(Int) -> Int, plan: Plan = Plan {}) -> List<Growth> {
  Growth.all.filter(claimed => check(claimed, run, plan).holds())
}

test "linear code with a fast path keeps every looser claim too" {
  small = Plan { max_size: 100 }
  wobble = each(0, 1)
  expect passed_claims(n => wobble * (n % 2) + if n <= 32 { n } else { 6 * n }, small)
    == [:linear, :linearithmic, :quadratic, :cubic, :exponential]
  expect check(:square_root, n => if n <= 32 { n } else { 6 * n }, small).breaks_at is not none

  expect passed_claims(n => if n <= 1_000 { n } else { 20 * n })
    == [:linear, :linearithmic, :quadratic, :cubic, :exponential]
}

test "constant code with a fast path keeps all eight claims" {
  expect passed_claims(n => if n <= 10_000 { 1 } else { 100 }).size == 8
}

test "counts that leap sixfold and stay level are closest to O(1) under every claim" {
  report = check(each(Growth.all), n => if n <= 100 { 1 } else { 6 }, Plan { max_size: 1_000 })
  expect report.verdict == :holds(:constant)
}

type Power = Int where 0 <= it <= 3

test "counts that pass a claim pass every looser one" (
  power: Power,
  setup: u8,
  turn: u8,
  factor: u8,
  extra: u16,
  runs_per_size: ManyRuns,
) {
  plan = Plan { max_size: Int(extra) + 1, runs_per_size }
  passed = passed_claims(n => {
    setup + n % 2 + n.pow(power) * if n <= turn { 1 } else { Int(factor) }
  }, plan)

  expect passed == Growth.all.last_items(passed.size)
}
