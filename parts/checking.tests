test "a claim that holds says how far it was checked" {
  report = check(:linear, n => 2 * n, Plan { max_size: 50 })
  expect report.holds() and report.breaks_at is none
  expect "{report}" == "O(n) holds at 19 sizes from 1 to 50: the closest curve is O(n)"
}

test "plainly quadratic code breaks as soon as there's enough to judge" {
  report = check(:linear, n => n * n)
  expect not report.holds()
  expect "{report}" == "O(n) stops holding at size 7: the closest curve is O(n^2)"
}

test "a hidden quadratic term breaks the claim once it starts to matter" {
  size = check(:linear, n => 1_000 * n + n * n).breaks_at else panic("it's quadratic")
  expect 200 <= size <= 1_000

  // A check that ends at that size agrees, and one that ends well before it passes.
  expect check(:linear, n => 1_000 * n + n * n, Plan { max_size: size }).breaks_at == size
  expect check(:linear, n => 1_000 * n + n * n, Plan { max_size: 50 }).holds()
}

test "a tie isn't a pass, and its text names both curves" {
  plan = Plan { max_size: 1_000 }
  tie = "is inconclusive at 34 sizes from 1 to 1000: O(n log n) and O(n^2) fit about equally well"
  expect not check(each(Growth.all), n => n * n.isqrt(), plan).holds()
  expect "{check(:linearithmic, n => n * n.isqrt(), plan)}" == "O(n log n) {tie}"
  expect "{check(:linear, n => n * n.isqrt(), plan)}"
    == "O(n) {tie}, and either would break it at size 7"
  expect "{check(:cubic, n => n * n.isqrt(), plan)}" == "O(n^3) {tie}, and either would keep it"
}

test "a tie between the claim and a flatter curve would keep it either way" {
  report = GrowthReport {
    claimed: :linear,
    verdict: :inconclusive(:square_root, :linear),
    breaks_at: none,
    samples: [],
  }

  expect "{report}"
    == "O(n) is inconclusive at no sizes: O(sqrt n) and O(n) fit about equally well, and either would keep it"
}

test "counts that pull away from the claim are reported without a curve" {
  report = check(:constant, n => if n < 50 { 1 } else { 9 }, Plan { max_size: 50 })
  expect "{report}" == "O(1) stops holding at size 50: the counts pull away from it"
}

test "too small a plan isn't a pass" {
  report = check(:linear, n => n, Plan { budget: 6 })
  expect not report.holds()
  expect "{report}"
    == "O(n) can't be judged at just 3 sizes from 1 to 3: raise the budget or max_size"
}

test "a plan may start at a large size" {
  plan = Plan { first_size: 1_000, max_size: 100_000, budget: Int.max_value() }
  expect check(:linear, n => n + 5, plan).verdict == :holds(:linear)
  expect check(:linear, n => n * n, plan).verdict == :exceeded(:quadratic)
}

test "any counts get a verdict" (claimed: Growth, first_size: Count, costs: List<Count>) {
  plan = Plan { first_size, max_size: Int.max_value(), budget: Int.max_value() }
  var runs = 0
  report = check(claimed, _ => {
    runs += 1
    listed_cost(costs, runs)
  }, plan)

  expect report.samples.size == runs and runs < 500
}

fn first_size_over(threshold: Int, report: GrowthReport) -> Count? {
  report.samples.first_where(sample => sample.size > threshold)?.size
}

test "code that suddenly turns quadratic breaks at the first size past the turn" {
  turn = each(30, 100, 1_000, 5_000, 100_000)
  report = check(:linear, n => if n <= turn { 3 * n } else { n * n })
  expect report.verdict is :exceeded(_)
  expect report.breaks_at == first_size_over(turn, report)
}

// It takes a few sizes past the turn to tell a bend from a change of constant factor.
test "code that gradually turns quadratic breaks soon after the turn" {
  (turn, size) = each((100, 214), (1_000, 3_016), (5_000, 14_355), (50_000, 167_034))
  expect check(:linear, n => max(n, n * n / turn)).breaks_at == size
}

test "a lookup that falls back on a scan breaks there" {
  turn = each(1_000, 50_000, 1_000_000)
  report = check(:constant, n => if n <= turn { 2 } else { n })
  expect report.breaks_at == first_size_over(turn, report)
}

const ten_runs = Plan { runs_per_size: 10 }

// The first run at each size costs more than the others, as with a cold cache.
test "one cold run at the last size doesn't rule out a true claim" {
  var script = Script {}
  report = check(:linear, n => script.run(n, [91 * n, n]), ten_runs)
  expect script.sizes.size == 461 and report.samples.size == 47
  expect report.samples.last() == Sample { size: 22_425, steps: 2_040_675 }
  expect report.verdict == :inconclusive(:linear, :linearithmic) and report.breaks_at is none

  script = Script {}
  ample = Plan { ..ten_runs, max_size: 22_425, budget: 100_000_000 }
  expect check(:linear, n => script.run(n, [91 * n, n]), ample).holds()
}

test "one run rules a claim out if its missing runs couldn't have saved it" {
  var script = Script {}
  report = check(:linear, n => script.run(n, [if n <= 10_000 { n } else { n * n }, n]), ten_runs)
  expect script.runs_at(11_486) == 1 and report.breaks_at == 11_486
}

test "a size that lacks some runs changes nothing if it agrees with the rest" {
  var script = Script {}
  report = check(:linear, n => script.run(n, [n * n]), ten_runs)
  expect script.runs_at(639) == 7 and report.breaks_at == 7
  expect check(:quadratic, n => n * n, ten_runs).holds()
}

test "a size that lacks some runs may count toward a pass" {
  (budget, run_count, text) = each(
    (43, 13, "O(n) holds at 7 sizes from 1 to 7: the closest curve is O(n)"),
    (42, 12, "O(n) can't be judged at just 6 sizes from 1 to 6: raise the budget or max_size"),
  )

  var script = Script {}
  report = check(:linear, n => script.run(n, [n]), Plan { budget, runs_per_size: 2 })
  expect script.sizes.size == run_count and "{report}" == text
}

test "one run out of two has to leap over tenfold to rule a claim out" {
  (factor, text) = each(
    (
      10,
      "O(n) is inconclusive at 23 sizes from 1 to 113: O(n) and O(n log n) fit about equally well",
    ),
    (11, "O(n) stops holding at size 113: the counts pull away from it"),
  )

  plan = Plan { budget: 1_100, runs_per_size: 2 }
  var script = Script {}
  report = check(:linear, n => script.run(n, [if n <= 100 { n } else { factor * n }]), plan)
  expect script.sizes.size == 45 and script.runs_at(113) == 1
  expect "{report}" == text
}

test "a size that lacks runs only rules a claim out if no counts for them could save it" (
  warm_runs: ManyRuns,
  coldness: u8,
  turn: u16,
  thousands: u16,
) {
  plan = Plan { runs_per_size: 1 + warm_runs, budget: 1_000 * (Int(thousands) + 1) }
  var script = Script {}, runs = List<Sample>()
  report = check(:linear, n => {
    steps = script.run(n, [n * (1 + if n <= turn { Int(coldness) } else { n }), n])
    runs.push(Sample { size: n, steps })
    steps
  }, plan)

  [.., last] = report.samples else panic("there's always a run")
  others = report.samples[..report.samples.size - 1]
  total = runs.filter(run => run.size == last.size).sum(run => run.steps)
  cheapest = others + [Sample { size: last.size, steps: total.ceil_div(plan.runs_per_size) }]

  is_out = rules_out(judge(:linear, report.samples), :linear)
  is_out_anyway =
    rules_out(judge(:linear, others), :linear) or rules_out(judge(:linear, cheapest), :linear)
  expect (report.breaks_at is not none) == (is_out and is_out_anyway)
}
