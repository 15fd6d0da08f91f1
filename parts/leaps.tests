fn counts_from_100(counts: [Count]) -> List<Sample> {
  List.filled_by(counts.size, i => Sample { size: 100 + i, steps: counts[i] })
}

// The last lasting leap in counts that are measured at sizes 100, 101 and so on, against a
// constant.
fn lasting_leap_in(counts: [Count]) -> Count? {
  last_lasting_leap(:constant, counts_from_100(counts))
}

test lasting_leap_in {
  [10, 50]             => none
  [10, 51]             => 101
  [10, 51, 51, 99]     => 101
  [10, 99, 99, 50]     => none  // They have to stay there.
  [10, 2, 50]          => none  // The leap is from the highest so far.
  [10, 20, 200]        => none  // Counts that had doubled have to leap twice as far.
  [10, 20, 201]        => 102
  [10, 60, 60, 99_999] => 103  // It's the last one that counts.
}

fn leaps_twice(counts: [Count]) -> Bool { leaps_again(:constant, counts_from_100(counts)) }

test leaps_twice {
  [10, 51, 51, 51]   => false
  [10, 51, 51, 256]  => true  // The second needn't be any higher than the first.
  [10, 51, 51, 255]  => false
  [10, 50, 50, 999]  => false
  [10, 99, 10, 9999] => false  // A spike isn't a leap.
  [0, 6, 6, 31]      => true   // A count of 0 is taken as 1.
  [0, 6, 999, 999]   => false  // A leap from nothing may take two strides.
  [1, 6, 999, 999]   => true
  [0, 6, 99, 999]    => true
}

test "a setup cost at the small sizes doesn't hide two leaps among the compared ones" {
  costs = [(2, 1_000), (100, 100), (200, 1_200), (400, 14_400)]
  samples = costs.map(((size, steps)) => Sample { size, steps })
  expect leaps(:any, :linear, samples).is_empty() and leaps_again(:linear, samples)
}

test "a leap that the claimed curve catches up with doesn't last" {
  costs = [(100, 100), (200, 1_200), (400, 1_200)]
  samples = costs.map(((size, steps)) => Sample { size, steps })
  expect leaps(:any, :linear, samples) == [200] and leaps(:lasting, :linear, samples).is_empty()
}

test "a leap to a larger constant factor passes once it has settled" {
  expect check(:linear, n => if n <= 5_000 { n } else { 20 * n }).verdict == :holds(:linear)
}

test "a jump that's been seen before isn't a leap" {
  // The costliest push, for an array that grows eightfold, which it has only just done.
  report = check(:linear, n => 1 << ((n.bit_width() - 1) / 3 * 3), Plan { max_size: 1 << 18 })
  expect report.verdict is :inconclusive(_, _)
}

test "a steep curve isn't taken for a leap" {
  base = each(2, 3, 4)
  expect check(:linear, n => base.pow(n)).verdict == :exceeded(:exponential)
}

test "a leap has to be to over five times the claimed curve" {
  (claimed, power) = each((Growth.constant, 0), (:linear, 1), (:quadratic, 2), (:cubic, 3))
  scale = each(1, 2, 3, 6, 100)
  plan = Plan { max_size: each(1_000..1_004), budget: Int.max_value() }
  extra = each(0, 1)
  report = check(claimed, n => {
    steps = scale * n.pow(power)
    if n < plan.max_size { steps } else { 5 * steps + extra * steps.ceil_div(1_000) }
  }, plan)

  if extra == 0 {
    expect last_lasting_leap(claimed, report.samples) is none and report.breaks_at is none
  } else {
    expect report.verdict == :exceeded(none) and report.breaks_at == plan.max_size
  }
}

test "after a leap, it takes six sizes and a doubling to show that the counts have settled" {
  (later_sizes, verdict) = each(
    ([100, 101, 102, 103, 104, 200], Verdict.holds(:constant)),
    ([100, 101, 102, 103, 104, 199], :exceeded(none)),
  )

  before = List.filled_by(10, i => Sample { size: 50 + i, steps: 1 })
  expect judge(:constant, before + later_sizes.map(size => Sample { size, steps: 9 })) == verdict
}

// The side of a table that's rounded up to a power of ten.
fn side(n: Int) -> Int {
  var length = 1
  while length < n { length *= 10 }
  length
}

test "work that rises in leaps doesn't pass for the level stretch after the last" {
  for claimed in [Growth.constant, :logarithmic, :square_root] {
    expect not check(claimed, n => side(n).pow(2)).holds()
  }

  expect check(:quadratic, n => side(n).pow(2)).breaks_at is none
  expect not check(:constant, side, Plan { max_size: 10_000 }).holds()

  // The first leap has been caught up with by the time of the second, but it was still a leap.
  expect not check(:linear, n => side(n).pow(2), Plan { max_size: 411 }).holds()
}

test "leaps that all come before the compared sizes aren't held against a claim" {
  extra = each(0, 1)
  expect check(:linear, n => n % 2 * extra + n * if n <= 4 { 1 } else if n <= 32 { 6 } else { 40 })
    .holds()
}

test "skipping the work at size 1 isn't a leap" {
  expect check(:linear, n => if n < 2 { 0 } else if n <= 1_000 { 50 * n } else { 999 * n }).holds()
}

test "work that starts just before a sample leaps once, though it takes two strides" {
  plan = Plan { first_size: 6, max_size: 64 }
  report = check(:square_root, n => max((100_000_000 * n).isqrt() - 28_278, 0), plan)
  expect report.samples[..4].map(sample => sample.steps) == [0, 0, 6, 3_344]
  expect report.verdict == :holds(:square_root)
}

type LeapFactor = Int where 6 <= it <= 1_000
type EarlyTurn = Int where 2 <= it <= 5_000

// The last turn is always among the compared sizes, and the first may or may not be.
test "no counts that leap twice pass the claim that they leap past" (
  first_turn: EarlyTurn,
  gap: u16,
  factors: [LeapFactor; 2],
) {
  last_turn = max(2 * first_turn, 400) + gap
  plan = Plan { max_size: 100_000, budget: Int.max_value() }
  for (claimed, power) in [(Growth.constant, 0), (:linear, 1), (:quadratic, 2)] {
    report = check(claimed, n => {
      first = if n > first_turn { factors[0] } else { 1 }
      second = if n > last_turn { factors[1] } else { 1 }
      n.pow(power) * first * second
    }, plan)

    expect not report.holds()
  }
}

// Whether counts at sizes 100, 150, 200, 201, 300 and 400 have taken off from a constant.
fn takes_off(counts: [Count; 6]) -> Bool {
  sizes = [100, 150, 200, 201, 300, 400]
  points = List.filled_by(6, i => to_point(Sample { size: sizes[i], steps: counts[i] }))
  has_taken_off(:constant, points)
}

test takes_off {
  [10, 10, 10, 20, 30, 50] => false
  [10, 10, 10, 20, 30, 51] => true
  [10, 10, 11, 20, 30, 51] => false  // It's measured from every size up to half the last.
  [11, 10, 10, 20, 30, 51] => false
  [10, 10, 10, 20, 99, 50] => false  // Only the last count matters.
}

test "a sort that turns quadratic as the budget runs out doesn't pass" {
  report = check(:linearithmic, n => n * n.bit_width() + max(n - 40_700, 0).pow(2) / 10)
  expect report.samples.last() is some(last) and last.steps > 23 * last.size * last.size.bit_width()
  expect report.verdict == :inconclusive(:linearithmic, :quadratic)
}

type Factor = Int where 1 <= it <= 12

test "counts that end at over five times the claimed curve never pass" (climb: [Factor; 3]) {
  (claimed, power) = each((Growth.constant, 0), (:linear, 1), (:quadratic, 2), (:cubic, 3))
  var samples = sample_all(Plan { max_size: 50_000, budget: 1 << 60 }, n => n.pow(power))

  // Each of the last three counts gains a factor of its own on the one before.
  var gain = 1
  for i, factor in climb {
    gain *= factor
    samples[samples.size - climb.size + i].steps *= gain
  }

  expect gain <= 5 or judge(claimed, samples) is not :holds(_)
}
