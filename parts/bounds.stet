// Explicit bounds, which are checked in exact integers.

part of growth

// The most steps that are allowed at a size n. Each field multiplies one term, and their sum is
// divided by `divisor`, so n(n - 1)/2 is `Bound { quadratic: 1, linear: -1, divisor: 2 }`.
// Logarithms are in base 2, and that of 0 counts as 0. They and square roots are rounded up.
pub data Bound {
  constant: Int = 0,
  logarithmic: Int = 0,
  square_root: Int = 0,
  linear: Int = 0,
  linearithmic: Int = 0,  // This multiplies n log n.
  quadratic: Int = 0,
  cubic: Int = 0,
  divisor: Int = 1,
} where divisor >= 1

// The most whole steps that the bound allows at this size. That may be below zero.
pub fn Bound.limit(self, size: Count) -> Integer {
  claim is_quotient(result.value(), @exact_sum(size), @divisor)

  divide_down(@sum(size), @divisor)
}

// The sum of the terms, before it's divided.
fn Bound.sum(self, size: Count) -> Integer {
  claim result.value() == @exact_sum(size)

  log = log2_up(size)
  Integer.from_int(@cubic)
    .mul_int(size)
    .add_int(@quadratic)
    .mul_int(size)
    .add_int(@linear)
    .add(Integer.from_int(@linearithmic).mul_int(log))
    .mul_int(size)
    .add(Integer.from_int(@square_root).mul_int(square_root_up(size)))
    .add(Integer.from_int(@logarithmic).mul_int(log))
    .add_int(@constant)
}

fn log2_up(n: Count) -> Int {
  claim 0 <= result <= 63 and (1 << result) >= n
  claim result == 0 or (1 << (result - 1)) < n

  if n == 0 { 0 } else { (n - 1).bit_width() }
}

fn square_root_up(n: Count) -> Int {
  claim result >= 0 and result * result >= n
  claim result == 0 or (result - 1) * (result - 1) < n

  if n == 0 { 0 } else { (n - 1).isqrt() + 1 }
}

fn divide_down(dividend: Integer, divisor: Int) -> Integer {
  require divisor >= 1

  claim is_quotient(result.value(), dividend.value(), divisor)

  division = dividend.div_rem_floor(Integer.from_int(divisor)) else panic("the divisor is positive")
  division.quotient
}

// A run that took more steps than its bound allows.
pub data Violation { size: Count, steps: Count, limit: Integer }

// The samples are in the order that they were measured. A violation is always the last run, and
// the last sample is the mean of that run and any others at its size.
pub data BoundReport { violation: Violation?, samples: List<Sample> }

pub fn BoundReport.holds(self) -> Bool { @violation is none }

pub BoundReport is Shown {
  fn text(self) -> Text {
    if @violation is some(found) {
      return "the bound breaks at size {found.size}: the count is {found.steps}, and the limit is {found.limit}"
    }

    "the bound holds at {describe_sizes(@samples)}"
  }
}

// Calls `run` at growing sizes, and stops at the first run whose count is over the bound.
// Sizes that weren't tried aren't judged, so use `:every_size` to find the very smallest violation.
pub fn check_bound<E>(
  bound: Bound,
  run: fn(Int) -> Int fails E,
  plan: Plan = Plan {},
  spacing: Spacing = :growing,
) -> BoundReport fails E | NegativeCount {
  claim if succeeds { follows_plan(runs_made(), plan) }
  claim if succeeds {
    is_start_alone(runs_made(), plan, spacing, bound) and is_end_alone(runs_made(), plan, bound)
  }

  claim if succeeds { are_samples_of(result.samples, runs_made(), plan, spacing) }
  claim if succeeds {
    identical(result, bound_report(bound, result.samples, runs_made().last()))
  }

  claim fails == (run_once failed _)
  claim if succeeds and result.violation is none { uses_up_plan(runs_made(), plan) }

  // Each run is judged, so a mean never hides one that's over the bound.
  claim if succeeds {
    result.holds() == every made in runs_made() { bound.allows(made) }
  }

  claim if succeeds and result.violation is some(found) {
    runs_made().last() is some(last)
      and found.size == last.size
      and found.steps == last.steps
      and is_quotient(found.limit.value(), bound.exact_sum(last.size), bound.divisor)
      and every i in 0..runs_made().size - 1 { bound.allows(runs_made()[i]) }
  }

  claim if succeeds and spacing is :every_size {
    every i, sample in result.samples { sample.size == plan.first_size + i }
  }

  measured = measure(plan, spacing, run, bound)
  proof samples_are_means(runs_made(), plan, spacing, bound)
  proof only_last_is_over(runs_made(), plan, spacing, bound)
  bound_report(bound, measured.samples, measured.last_run)
}

// A violation ends a check, so only the last run can be one.
fn bound_report(bound: Bound, take samples: List<Sample>, last_run: Sample?) -> BoundReport {
  final = last_run else panic("only code that was run gets a report")
  BoundReport { violation: bound.violation(final), samples }
}

fn Bound.violation(self, sample: Sample) -> Violation? {
  claim (result is none) == @allows(sample)

  limit = @limit(sample.size)
  if Integer.from_int(sample.steps).compare(limit) <= 0 { return none }
  Violation { size: sample.size, steps: sample.steps, limit }
}

// What a bound means, in arithmetic that has no limit and does no division.
pub spec fn Bound.allows(self, sample: Sample) -> Bool {
  sample.steps * @divisor <= @exact_sum(sample.size)
}

pub spec fn Bound.exact_sum(self, n: Count) -> Int {
  @constant
    + @logarithmic * log2_up(n)
    + @square_root * square_root_up(n)
    + @linear * n
    + @linearithmic * n * log2_up(n)
    + @quadratic * n * n
    + @cubic * n * n * n
}

// Whether `quotient` is the result of the division, rounded down.
pub spec fn is_quotient(quotient: Int, dividend: Int, divisor: Int) -> Bool {
  quotient * divisor <= dividend < (quotient + 1) * divisor
}
