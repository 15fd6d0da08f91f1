// The algebra behind the claims on exact polynomials.

part of growth

// Two polynomials that share four samples are the same but for their divisors.
proof fn four_samples_decide(known: Polynomial, found: Polynomial, samples: [Sample]) {
  require samples.size >= 4, sizes_rise(samples), known.matches(samples), found.divisor >= 1
  require every i in 0..4 { found.passes_through(samples[i]) }

  claim found.matches(samples) and found.growth() == known.growth()

  gap = difference(known, found)
  prove every sample in samples { found.passes_through(sample) == (gap.sum(sample.size) == 0) }

  four_roots(gap, samples[0].size, samples[1].size, samples[2].size, samples[3].size)
  same_sign(known.constant, known.divisor, found.constant, found.divisor)
  same_sign(known.linear, known.divisor, found.linear, found.divisor)
  same_sign(known.quadratic, known.divisor, found.quadratic, found.divisor)
  same_sign(known.cubic, known.divisor, found.cubic, found.divisor)
}

spec fn difference(p: Polynomial, q: Polynomial) -> Polynomial {
  Polynomial {
    constant: p.constant * q.divisor - q.constant * p.divisor,
    linear: p.linear * q.divisor - q.linear * p.divisor,
    quadratic: p.quadratic * q.divisor - q.quadratic * p.divisor,
    cubic: p.cubic * q.divisor - q.cubic * p.divisor,
    divisor: p.divisor * q.divisor,
  }
}

// Only the zero polynomial has four roots, since each of its divided differences is then zero.
proof fn four_roots(p: Polynomial, a: Int, b: Int, c: Int, d: Int) {
  require a < b < c < d, p.sum(a) == 0, p.sum(b) == 0, p.sum(c) == 0, p.sum(d) == 0

  claim p.cubic == 0 and p.quadratic == 0 and p.linear == 0 and p.constant == 0

  three_roots(p, a, b, c)
  three_roots(p, a, b, d)
  cancel(d - c, p.cubic)
  two_roots(p, a, b)
}

proof fn three_roots(p: Polynomial, a: Int, b: Int, c: Int) {
  require a < b < c, p.sum(a) == 0, p.sum(b) == 0, p.sum(c) == 0

  claim p.quadratic + p.cubic * (a + b + c) == 0

  two_roots(p, a, b)
  two_roots(p, a, c)
}

proof fn two_roots(p: Polynomial, a: Int, b: Int) {
  require a < b, p.sum(a) == 0, p.sum(b) == 0

  claim p.linear + p.quadratic * (a + b) + p.cubic * (a * a + a * b + b * b) == 0

  // That's what is left of p.sum(b) - p.sum(a) once b - a is divided out.
  cancel(b - a, p.linear + p.quadratic * (a + b) + p.cubic * (a * a + a * b + b * b))
}

proof fn cancel(factor: Int, rest: Int) {
  require factor >= 1

  claim (factor * rest == 0) == (rest == 0)
}

proof fn same_sign(a: Int, a_divisor: Int, b: Int, b_divisor: Int) {
  require a_divisor >= 1, b_divisor >= 1, a * b_divisor == b * a_divisor

  claim a.sign() == b.sign()
}

// Multiplying Newton's form out doesn't change its value.
proof fn expands(curve: Interpolation, n: Int) {
  claim curve.expanded().sum(n)
    == curve.constant.value()
      + curve.linear.value() * (n - curve.a)
      + curve.quadratic.value() * (n - curve.a) * (n - curve.b)
      + curve.cubic.value() * (n - curve.a) * (n - curve.b) * (n - curve.c)
}

// The cubic term makes up just what the lower terms miss at the fourth sample. Here a, b and d are
// counts, and each pair of letters is the gap between two sizes. The gaps stay as single numbers,
// since the products are too long to multiply out in sizes.
proof fn reaches_fourth(
  curve: Interpolation,
  a: Int,
  b: Int,
  d: Int,
  ab: Int,
  ad: Int,
  bd: Int,
  cd: Int,
  gaps_to_c: Int,
  bend_at_c: Int,
) {
  require curve.divisor.value() == gaps_to_c * (ad * bd * cd) * ab
  require curve.constant.value() == curve.divisor.value() * a
  require curve.linear.value() == gaps_to_c * (ad * bd * cd) * (b - a)
  require curve.quadratic.value() == bend_at_c * (ad * bd * cd)
  require curve.cubic.value() == ((d - a) * ab - (b - a) * ad) * gaps_to_c - bend_at_c * ad * bd

  claim d * curve.divisor.value()
    == curve.constant.value()
      + curve.linear.value() * ad
      + curve.quadratic.value() * ad * bd
      + curve.cubic.value() * ad * bd * cd
}

proof fn rise_throughout(samples: [Sample]) {
  require sizes_rise(samples)

  claim every sample in samples { sample.size <= samples[samples.size - 1].size }

  if samples.size > 1 { rise_throughout(samples[..samples.size - 1]) }
}

// Leaving out the small samples keeps the rest in order.
proof fn still_rise_from(smallest: Int, samples: [Sample]) {
  require sizes_rise(samples)

  claim sizes_rise(samples.filter(sample => sample.size >= smallest))

  if samples.last() is some(last) {
    earlier = samples[..samples.size - 1]
    still_rise_from(smallest, earlier)
    rise_throughout(earlier)
  }
}
