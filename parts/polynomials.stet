// Recognizes counts that lie exactly on a polynomial in the size. Its lower terms can mislead the
// scores on a small plan, but four counts are enough to work out its highest.

part of growth

// The curve of the polynomial that the samples lie on, if the claim covers it.
fn covered_polynomial(claimed: Growth, samples: [Sample]) -> Growth? {
  require samples.size >= 4

  exact = try exact_growth(samples)
  if claimed.covers(exact) { exact } else { none }
}

// The curve of the highest term, if the samples all lie on a polynomial of degree 0 to 3 in which
// that term is positive.
fn exact_growth(samples: [Sample]) -> Growth? {
  require samples.size >= 4

  // No such polynomial is missed, and nothing else is taken for one.
  claim every polynomial: Polynomial {
    if sizes_rise(samples) and polynomial.matches(samples) { result == polynomial.growth() }
  }

  claim if sizes_rise(samples) and result is not none {
    any polynomial: Polynomial { polynomial.matches(samples) }
  }

  curve = interpolate(samples[0], samples[1], samples[2], samples[3])
  prove every polynomial: Polynomial {
    if sizes_rise(samples) and polynomial.matches(samples) {
      curve.expanded().matches(samples) and curve.expanded().growth() == polynomial.growth()
    }
  } by {
    four_samples_decide(polynomial, curve.expanded(), samples)
  }

  is_exact = samples[4..].all(sample => curve.passes_through(sample))
  if is_exact { curve.growth() } else { none }
}

// A polynomial in Newton's form, in which the terms multiply 1, (n - a), (n - a)(n - b) and
// (n - a)(n - b)(n - c). Their sum is divided by `divisor`.
type Interpolation {
  a: Count,
  b: Count,
  c: Count,
  constant: Integer,
  linear: Integer,
  quadratic: Integer,
  cubic: Integer,
  divisor: Integer,
}

// The polynomial through four samples. Its terms are their divided differences, which are kept
// whole by putting them over the product of all six gaps between the sizes.
fn interpolate(a: Sample, b: Sample, c: Sample, d: Sample) -> Interpolation {
  claim result.expanded().passes_through(a) and result.expanded().passes_through(b)
  claim result.expanded().passes_through(c) and result.expanded().passes_through(d)
  claim if a.size < b.size < c.size < d.size { result.divisor.value() >= 1 }

  ab = b.size - a.size
  gaps_to_c = Integer.from_int(c.size - a.size).mul_int(c.size - b.size)
  gaps_to_d = Integer.from_int(d.size - a.size).mul_int(d.size - b.size).mul_int(d.size - c.size)
  later_gaps = gaps_to_c.mul(gaps_to_d)
  divisor = later_gaps.mul_int(ab)
  prove if a.size < b.size < c.size < d.size { divisor.value() >= 1 }
  bend_at_c = bend(a, b, c)
  curve = Interpolation {
    a: a.size,
    b: b.size,
    c: c.size,
    constant: divisor.mul_int(a.steps),
    linear: later_gaps.mul_int(b.steps - a.steps),
    quadratic: bend_at_c.mul(gaps_to_d),
    cubic: bend(a, b, d)
      .mul(gaps_to_c)
      .sub(bend_at_c.mul_int(d.size - a.size).mul_int(d.size - b.size)),
    divisor,
  }

  prove curve.expanded().passes_through(b) by { expands(curve, b.size) }
  prove curve.expanded().passes_through(c) by { expands(curve, c.size) }
  prove curve.expanded().passes_through(d) by {
    reaches_fourth(
      curve,
      a.steps,
      b.steps,
      d.steps,
      ab,
      d.size - a.size,
      d.size - b.size,
      d.size - c.size,
      gaps_to_c.value(),
      bend_at_c.value(),
    )
  }

  curve
}

// How far a sample is above the line through a and b, times the gap between those two.
fn bend(a: Sample, b: Sample, sample: Sample) -> Integer {
  Integer.from_int(sample.steps - a.steps)
    .mul_int(b.size - a.size)
    .sub(Integer.from_int(b.steps - a.steps).mul_int(sample.size - a.size))
}

fn Interpolation.passes_through(self, sample: Sample) -> Bool {
  claim result == @expanded().passes_through(sample)

  sum = @cubic.mul_int(sample.size - @c)
    .add(@quadratic)
    .mul_int(sample.size - @b)
    .add(@linear)
    .mul_int(sample.size - @a)
    .add(@constant)

  sum.compare(@divisor.mul_int(sample.steps)) == 0
}

// Multiplying the form out only changes the terms below the highest, so that one can be read off.
fn Interpolation.growth(self) -> Growth? {
  claim result == @expanded().growth()

  if not @cubic.is_zero() { return if_positive(@cubic, :cubic) }
  if not @quadratic.is_zero() { return if_positive(@quadratic, :quadratic) }
  if not @linear.is_zero() { return if_positive(@linear, :linear) }
  if_positive(@constant, :constant)
}

fn if_positive(term: Integer, growth: Growth) -> Growth? {
  if term.sign() > 0 { growth } else { none }
}

spec fn Interpolation.expanded(self) -> Polynomial {
  (linear, quadratic, cubic) = (@linear.value(), @quadratic.value(), @cubic.value())
  Polynomial {
    constant: @constant.value() - linear * @a + quadratic * @a * @b - cubic * @a * @b * @c,
    linear: linear - quadratic * (@a + @b) + cubic * (@a * @b + @a * @c + @b * @c),
    quadratic: quadratic - cubic * (@a + @b + @c),
    cubic,
    divisor: @divisor.value(),
  }
}

// Any polynomial of degree 0 to 3, with its coefficients over one divisor. They have no limit.
spec data Polynomial { constant: Int, linear: Int, quadratic: Int, cubic: Int, divisor: Int }

spec fn Polynomial.sum(self, n: Int) -> Int {
  @constant + @linear * n + @quadratic * n * n + @cubic * n * n * n
}

spec fn Polynomial.passes_through(self, sample: Sample) -> Bool {
  sample.steps * @divisor == @sum(sample.size)
}

spec fn Polynomial.matches(self, samples: [Sample]) -> Bool {
  @divisor >= 1 and every sample in samples { @passes_through(sample) }
}

// The curve of the highest term, if that term is positive.
spec fn Polynomial.growth(self) -> Growth? {
  match (@cubic.sign(), @quadratic.sign(), @linear.sign(), @constant.sign()) {
    (1, _, _, _) => :cubic
    (0, 1, _, _) => :quadratic
    (0, 0, 1, _) => :linear
    (0, 0, 0, 1) => :constant
    else => none
  }
}

spec fn sizes_rise(samples: [Sample]) -> Bool {
  every i in 1..samples.size { samples[i - 1].size < samples[i].size }
}
