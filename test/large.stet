// Runs each check on a large input, most with a fault at its very end.
import growth { Bound, Input, Plan, Sample }

const size = 1_000_000

fn main() {
  every_size = Plan { max_size: size, budget: Int.max_value() }
  bound = growth.check_bound(Bound { linear: 1 }, n => n + n / size, every_size, :every_size)
  if bound.violation?.size != size or bound.samples.size != size { panic("{bound}") }

  // Only the very last run is over the bound, and it lifts its size's mean by a rounded-up step.
  var runs = 0
  repeated = Plan { max_size: 2, budget: Int.max_value(), runs_per_size: size }
  unlucky = growth.check_bound(Bound { constant: 1 << 40 }, _ => {
    runs += 1
    (1 << 40) + runs / (2 * size)
  }, repeated)

  if runs != 2 * size or unlucky.holds() { panic("{unlucky}") }
  if unlucky.samples.map(sample => sample.steps) != [1 << 40, (1 << 40) + 1] { panic("{unlucky}") }

  // Each operation saves a step, and the last spends one more than they all saved.
  operations = List.filled_by(size, i => {
    Sample { size: i, steps: if i < size - 1 { 1 } else { size + 2 } }
  })

  amortized = growth.check_amortized(Bound { constant: 2 }, operations)
  if amortized.overdraft?.index != size - 1 { panic("{amortized}") }

  largest = Int.max_value()
  widest = Plan { max_size: largest, budget: largest }
  report = growth.check(:constant, n => if n < largest { 1 } else { 6 }, widest)
  if report.breaks_at != largest { panic("{report}") }

  // Every shorter check is an exact cubic, so each is matched to its end, and then scored.
  cubic = growth.check(:quadratic, n => Int(i128(n) * (n - 1) * (n - 2) / 6), widest)
  if cubic.breaks_at != 7 { panic("{cubic}") }

  // Each input gets every size up to 10, and only the last run of all is over the bound.
  seeds = List.filled_by(100_000, seed => Input { name: "seed {seed}", value: seed })
  ten_sizes = Plan { max_size: 10, budget: largest }
  bounded = growth.check_bound_on_inputs(Bound { linear: 1 }, seeds, (seed, n) => {
    if seed == seeds.size - 1 and n == 10 { 11 } else { n }
  }, ten_sizes, :every_size)

  if bounded.holds() or bounded.worst_index != seeds.size - 1 { panic("{bounded.worst()}") }

  // All of these are linear, so they're level until their counts are compared.
  level = growth.check_inputs(:linear, seeds, (seed, n) => n + seed, ten_sizes)
  if not level.holds() or level.worst_index != seeds.size - 1 { panic("{level.worst()}") }
  if "{level}".lines().size != seeds.size { panic("each input gets a line") }
}
