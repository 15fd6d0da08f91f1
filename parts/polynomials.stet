// What it means for counts to lie exactly on a polynomial in the size.

part of growth

// Any polynomial of degree 0 to 3, with its coefficients over one divisor. They have no limit.
spec data Polynomial { constant: Int, linear: Int, quadratic: Int, cubic: Int, divisor: Int }

spec fn Polynomial.sum(self, n: Int) -> Int {
  @constant + @linear * n + @quadratic * n * n + @cubic * n * n * n
}

spec fn Polynomial.matches(self, samples: [Sample]) -> Bool {
  @divisor >= 1 and every sample in samples { sample.steps * @divisor == @sum(sample.size) }
}

// The curve of the highest term, if that term is positive.
spec fn Polynomial.growth(self) -> Growth? {
  match (@cubic.sign(), @quadratic.sign(), @linear.sign(), @constant.sign()) {
    (1, _, _, _) => :cubic
    (0, 1, _, _) => :quadratic
    (0, 0, 1, _) => :linear
    (0, 0, 0, 1) => :constant
    else => none
  }
}
