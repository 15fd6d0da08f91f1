test "a claim that holds says how far it was checked" {
  report = check(:linear, n => 2 * n, Plan { max_size: 50 })
  expect report.holds() and report.breaks_at is none
  expect "{report}" == "O(n) holds at 19 sizes from 1 to 50: the closest curve is O(n)"
}

test "plainly quadratic code breaks as soon as there's enough to judge" {
  report = check(:linear, n => n * n)
  expect not report.holds()
  expect "{report}" == "O(n) stops holding at size 7: the closest curve is O(n^2)"
}

test "a hidden quadratic term breaks the claim once it starts to matter" {
  size = check(:linear, n => 1_000 * n + n * n).breaks_at else panic("it's quadratic")
  expect 200 <= size <= 1_000

  // A check that ends at that size agrees, and one that ends well before it passes.
  expect check(:linear, n => 1_000 * n + n * n, Plan { max_size: size }).breaks_at == size
  expect check(:linear, n => 1_000 * n + n * n, Plan { max_size: 50 }).holds()
}

test "a tie isn't a pass, and its text names both curves" {
  plan = Plan { max_size: 1_000 }
  tie = "is inconclusive at 34 sizes from 1 to 1000: O(n log n) and O(n^2) fit about equally well"
  expect not check(each(Growth.all), n => n * n.isqrt(), plan).holds()
  expect "{check(:linearithmic, n => n * n.isqrt(), plan)}" == "O(n log n) {tie}"
  expect "{check(:linear, n => n * n.isqrt(), plan)}" == "O(n) {tie}, and either would break it"
  expect "{check(:cubic, n => n * n.isqrt(), plan)}" == "O(n^3) {tie}, and either would keep it"
}

test "too small a plan isn't a pass" {
  report = check(:linear, n => n, Plan { budget: 6 })
  expect not report.holds()
  expect "{report}"
    == "O(n) can't be judged at just 3 sizes from 1 to 3: raise the budget or max_size"
}

test "a plan may start at a large size" {
  plan = Plan { first_size: 1_000, max_size: 100_000, budget: Int.max_value() }
  expect check(:linear, n => n + 5, plan).verdict == :holds(:linear)
  expect check(:linear, n => n * n, plan).verdict == :exceeded(:quadratic)
}

test "any counts get a verdict" (claimed: Growth, first_size: Count, costs: List<Count>) {
  plan = Plan { first_size, max_size: Int.max_value(), budget: Int.max_value() }
  var runs = 0
  report = check(claimed, _ => {
    runs += 1
    if costs.is_empty() { 0 } else { costs[runs % costs.size] }
  }, plan)

  expect report.samples.size == runs and runs < 500
}
