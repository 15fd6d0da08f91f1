// Measures how well each growth curve fits some samples.
//
// If the counts follow a curve, their ratio to it stays level as the size grows. So a curve is
// scored by the slope of that ratio on a log-log plot, which constant factors don't affect.

part of growth

// The candidate curves, from the flattest to the steepest. An exponential may have any base, and
// also stands for whatever is steeper still.
pub table Growth | formula: Str {
  constant       | "1"
  logarithmic    | "log n"
  square_root    | "sqrt n"
  linear         | "n"
  linearithmic   | "n log n"
  quadratic      | "n^2"
  cubic          | "n^3"
  exponential    | "c^n"
}

pub Growth is Shown {
  fn text(self) -> Text { "O({@formula})" }
}

// A claim is an upper limit, so it covers its own curve and every flatter one.
fn Growth.covers(self, curve: Growth) -> Bool {
  // Other claims call this, so they rely on it being just the order of the table.
  claim result == (Int(curve) <= Int(self))

  not curve.is_steeper_than(self)
}

fn Growth.is_steeper_than(self, other: Growth) -> Bool {
  claim result == (Int(self) > Int(other))

  Int(self) > Int(other)
}

// A slope on a log-log plot, in ten-thousandths. So 10_000 is one more factor of n.
type Slope = Int where -steepest_slope <= it <= steepest_slope

const slope_scale = 10_000.0

// Only an exponential that's hopelessly wrong gets this far, and it needs no finer score.
const steepest_slope = 1_000_000_000

// How the counts move against a curve. The `drift` is above 0 if they grow faster, and `noise` is
// its standard error. If they're erratic, they're typically off by more than a factor of 2 even
// after allowing for the drift.
type Fit { growth: Growth, drift: Slope, noise: Slope, is_erratic: Bool } where noise >= 0

// How far noise may have moved the drift. It's wide, since it may come from a handful of points.
fn Fit.margin(self) -> Int { 3 * @noise }

// A sample on a log-log plot. If `log_steps` is of the difference from another count, which was
// taken as setup, `setup_size` is the size at which that was measured. Otherwise it's 0.
type Point { size: Count, steps: Count, log_size: F64, log_steps: F64, setup_size: Count }

// Fewer points than this say too little about their own noise.
const fewest_points = 6

// Plots the large samples, less any setup cost that the first count shows.
fn plot(samples: [Sample]) -> List<Point> {
  claim result.map(point => point.size) == large_samples(samples).map(sample => sample.size)

  first = samples.first() else return []
  large = large_samples(samples)
  setup = if setup_cost(first, large) > 0 { first } else { no_setup }
  large.map(sample => to_point(sample, setup))
}

// The samples that say most about growth are those from the square root of the largest size on.
// Below that, lower-order terms would drown out the leading one.
fn large_samples(samples: [Sample]) -> List<Sample> {
  // The square root is rounded down.
  claim if samples.last() is some(last) {
    result == samples.filter(
      sample => sample.size >= 2 and (sample.size + 1) * (sample.size + 1) > last.size
    )
  }

  largest = samples.last() else return []
  samples.filter(sample => sample.size >= max(largest.size.isqrt(), 2))
}

// A count of 0 has no logarithm, so it's plotted as 1.
fn to_point(sample: Sample, setup: Sample = no_setup) -> Point {
  log_steps = F64(max(sample.steps - setup.steps, 1)).ln()
  Point {
    size: sample.size,
    steps: sample.steps,
    log_size: F64(sample.size).ln(),
    log_steps,
    setup_size: setup.size,
  }
}

// Whether there are enough points, over a wide enough range of sizes, to compare curves.
fn can_fit(points: [Point]) -> Bool {
  claim result == (points.size >= 6 and points[points.size - 1].size >= 2 * points[0].size)

  points.size >= fewest_points and points[points.size - 1].size / 2 >= points[0].size
}

// Scores every curve, from the flattest to the steepest.
fn fit_all(points: [Point]) -> List<Fit> {
  require points.size >= 3

  claim result.size == 8
  claim every growth: Growth { result[Int(growth)] == fit(growth, points) }

  Growth.all.map(growth => fit(growth, points))
}

// Fits a straight line, by least squares, to the counts' ratio to the curve.
fn fit(growth: Growth, points: [Point]) -> Fit {
  require points.size >= 3

  claim result.growth == growth

  ratios = log_ratios(growth, points)
  count = F64(points.size)
  mean_log_size = points.sum(point => point.log_size) / count
  mean_ratio = ratios.sum() / count
  centered = List.filled_by(points.size, i => {
    (points[i].log_size - mean_log_size, ratios[i] - mean_ratio)
  })

  spread = centered.sum(((x, _)) => x * x)
  slope = centered.sum(((x, y)) => x * y) / spread
  variance = centered.sum(((x, y)) => (y - slope * x).powi(2)) / (count - 2.0)
  Fit {
    growth,
    drift: to_slope(slope),
    noise: to_slope((variance / spread).sqrt()),
    is_erratic: variance.sqrt().exp() > 2.0,
  }
}

// The logarithm of each count's ratio to the curve.
fn log_ratios(growth: Growth, points: [Point]) -> List<F64> {
  require points.size >= 2

  claim result.size == points.size

  rate = scoring_rate(points[0], points[points.size / 2])
  points.map(point => {
    point.log_steps - match growth {
      :constant => 0.0
      :logarithmic => log_rise(point, n => n.ln())
      :square_root => log_rise(point, n => n.sqrt())
      :linear => log_rise(point, n => n)
      :linearithmic => log_rise(point, n => n * n.ln())
      :quadratic => log_rise(point, n => n * n)
      :cubic => log_rise(point, n => n * n * n)
      :exponential => rate * F64(point.size - points[0].size)
    }
  })
}

// This is more than those logarithms can be off by, so it keeps rounding from parting equal ratios.
const rounding_error = 1e-12

fn to_slope(slope: F64) -> Slope {
  if slope.is_nan() {
    panic("the points have different sizes, so they have a slope")
  }

  (slope * slope_scale).round().to_int_clamped(-steepest_slope, steepest_slope)
}
