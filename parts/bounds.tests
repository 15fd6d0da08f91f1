fn limit_of(bound: Bound, size: Count) -> Text { "{bound.limit(size)}" }

test "each term has its own value" {
  sizes = [0, 1, 2, 3, 4, 5, 16, 17]
  expect sizes.map(n => limit_of(Bound { constant: 7 }, n)).join(" ") == "7 7 7 7 7 7 7 7"
  expect sizes.map(n => limit_of(Bound { logarithmic: 1 }, n)).join(" ") == "0 0 1 2 2 3 4 5"
  expect sizes.map(n => limit_of(Bound { square_root: 1 }, n)).join(" ") == "0 1 2 2 2 3 4 5"
  expect limit_of(Bound { linear: 3 }, 10) == "30"
  expect limit_of(Bound { linearithmic: 3 }, 10) == "120"
  expect limit_of(Bound { quadratic: 3 }, 10) == "300"
  expect limit_of(Bound { cubic: 3 }, 10) == "3000"
}

test "a fraction of a step isn't allowed" {
  expect limit_of(Bound { linear: 3, divisor: 2 }, 5) == "7"
  expect limit_of(Bound { constant: -1, divisor: 2 }, 5) == "-1"
}

test "a limit may be far larger than an Int" {
  expect limit_of(Bound { cubic: 7, constant: -1 }, 1_000_000_000_000_000_000)
    == "6" + "9".repeat(54)
}

test "a count that meets the bound exactly passes" {
  report = check_bound(Bound { quadratic: 1, linear: -1, divisor: 2 }, n => n * (n - 1) / 2)
  expect report.holds()
  expect report.samples.sum(sample => sample.steps) >= 10_000_000
}

test "one step too many is seen where a float would miss it" {
  size = 3_000_000_001
  plan = Plan { first_size: size, max_size: size }
  expect "{check_bound(Bound { quadratic: 1 }, n => n * n, plan)}"
    == "the bound holds at size {size}"
  expect check_bound(Bound { quadratic: 1 }, n => n * n + 1, plan).violation?.steps
    == size * size + 1
}

test "the first violation is reported, and not the worst" {
  var largest_run = 0
  report = check_bound(Bound { linear: 10 }, n => {
    largest_run = n
    n * n
  })

  expect "{report}" == "the bound breaks at size 12: the count is 144, and the limit is 120"
  expect largest_run == 12
}

test "trying every size finds the smallest violation" {
  expect check_bound(Bound { linear: 10 }, n => n * n, spacing: :every_size).violation?.size == 11
}

test "the run that spends the budget is still judged" {
  report = check_bound(Bound { constant: 5 }, n => if n < 3 { 5 } else { 99 }, Plan { budget: 11 })
  expect report.violation?.size == 3
}

test "a bound that holds says how far it was checked" {
  report = check_bound(Bound { linear: 1 }, n => n, Plan { max_size: 50 })
  expect "{report}" == "the bound holds at 19 sizes from 1 to 50"
}

test "it agrees with a plain scan" (linear: i8, constant: i8, divisor: u8, costs: List<u8>) {
  bound = Bound { linear, constant, divisor: Int(divisor) + 1 }
  plan = Plan { first_size: 0, max_size: costs.size }
  counts = [0] + costs.map(cost => Int(cost))
  first_over = List
    .filled_by(counts.size, n => n)
    .first_where(n => counts[n] * bound.divisor > n * linear + constant)

  expect check_bound(bound, n => counts[n], plan, :every_size).violation?.size == first_over
}
