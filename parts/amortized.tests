// A push writes one item, and first copies all the others if the array is full.
fn pushes(count: Count, enlarge: fn(Int) -> Int) -> List<Sample> {
  var operations = List<Sample>(), capacity = 1
  for size in 0..count {
    is_full = size == capacity
    if is_full { capacity = enlarge(capacity) }
    operations.push(Sample { size, steps: if is_full { size + 1 } else { 1 } })
  }

  operations
}

fn costing(costs: [Int]) -> List<Sample> { costs.map(steps => Sample { size: 0, steps }) }

test "an array that doubles needs three steps a push" {
  operations = pushes(5_000, capacity => capacity * 2)
  expect "{check_amortized(Bound { constant: 3 }, operations)}" == "the credit never runs out"
  expect "{check_amortized(Bound { constant: 2 }, operations)}"
    == "the credit runs out at index 4 (size 4): it costs 5, with 3 to spend"
}

test "an array that grows by a fixed amount runs out of any constant credit" {
  operations = pushes(5_000, capacity => capacity + 100)
  expect not check_amortized(Bound { constant: each(3, 10, 20) }, operations).holds()
  expect check_amortized(Bound { constant: 3, linear: 1 }, operations).holds()
}

test "later savings don't excuse an overdraft" {
  expect check_amortized(Bound { constant: 2 }, costing([3, 0, 0, 0, 99])).overdraft?.index == 0
}

test "credit may be spent to the last step" {
  expect check_amortized(Bound { constant: 2 }, costing([0, 0, 6])).holds()
  expect check_amortized(Bound { constant: 2 }, costing([0, 0, 7])).overdraft?.index == 2
}

test "opening credit pays for a costly start" {
  expect check_amortized(Bound { constant: 1 }, costing([10, 1]), opening_credit: 9).holds()
  expect not check_amortized(Bound { constant: 1 }, costing([10, 1]), opening_credit: 8).holds()
}

test "fractions of a step add up" {
  third = Bound { constant: 1, divisor: 3 }
  expect check_amortized(third, costing([0, 0, 1, 0, 0, 1])).holds()
  expect check_amortized(third, costing([0, 0, 1, 0, 1])).overdraft?.index == 4
}

test "the allowance follows each operation's size" {
  operations = [Sample { size: 1024, steps: 8 }, Sample { size: 2, steps: 4 }]
  expect "{check_amortized(Bound { logarithmic: 1 }, operations)}"
    == "the credit runs out at index 1 (size 2): it costs 4, with 3 to spend"
}

test "an allowance below zero can overdraw an operation that costs nothing" {
  operations = [Sample { size: 5, steps: 0 }, Sample { size: 0, steps: 0 }]
  expect "{check_amortized(Bound { linear: 1, constant: -3, divisor: 2 }, operations)}"
    == "the credit runs out at index 1 (size 0): it costs 0, with -1 to spend"
}

test "credit may be far larger than an Int" {
  most = Int.max_value()
  expect check_amortized(Bound { constant: most }, costing([0, 0, 0, most, most]), most).holds()
}

expect check_amortized(Bound {}, []).holds()

test "it agrees with a plain ledger" (allowance: u8, opening: u8, costs: List<u8>) {
  var credit = Int(opening), expected: (Int, Int?)? = none
  for index, cost in costs {
    credit += allowance
    if cost > credit {
      expected = (index, credit)
      break
    }

    credit -= cost
  }

  operations = costing(costs.map(cost => Int(cost)))
  overdraft = check_amortized(Bound { constant: allowance }, operations, opening).overdraft
  expect overdraft.map(found => (Int(found.index), found.available.to_int())) == expected
}
