// Amortized claims, in which cheap operations save up credit for costly ones.

part of growth

// An operation that cost more than the credit could pay. Its `index` starts at 0, and `available`
// is the whole steps of credit that there were, including its own allowance.
pub data Overdraft { index: Count, size: Count, steps: Count, available: Integer }

pub data AmortizedReport { overdraft: Overdraft? }

pub fn AmortizedReport.holds(self) -> Bool { @overdraft is none }

pub AmortizedReport is Shown {
  fn text(self) -> Text {
    found = @overdraft else return "the credit never runs out"
    place = "at index {found.index} (size {found.size})"
    "the credit runs out {place}: it costs {found.steps}, with {found.available} to spend"
  }
}

// Finds the first operation that the credit can't pay for. Each one earns the allowance at its
// size, and then pays for its steps. Fractions of a step are saved too.
pub fn check_amortized(
  allowance: Bound,
  operations: [Sample],
  opening_credit: Count = 0,
) -> AmortizedReport {
  claim result.holds() == every count in 0..=operations.size {
    credit_after(operations[..count], allowance, opening_credit) >= 0
  }

  claim if result.overdraft is some(found) {
    found.index < operations.size
      and found.size == operations[found.index].size
      and found.steps == operations[found.index].steps
      and credit_after(operations[..found.index + 1], allowance, opening_credit) < 0
      and every count in 0..=found.index {
        credit_after(operations[..count], allowance, opening_credit) >= 0
      }
  }

  // The operation that's blamed really did cost more than there was.
  claim if result.overdraft is some(found) { found.available.value() < found.steps }

  // What there was is the credit before it paid, in whole steps.
  claim if result.overdraft is some(found) {
    found.index < operations.size
      and is_quotient(
        found.available.value(),
        credit_after(operations[..found.index], allowance, opening_credit)
          + allowance.exact_sum(found.size),
        allowance.divisor,
      )
  }

  // The credit is kept in parts of a step, `divisor` to each, so that nothing is rounded.
  var credit = Integer.from_int(opening_credit).mul_int(allowance.divisor)
  for index, operation in operations {
    invariant credit.value() == credit_after(operations[..index], allowance, opening_credit)

    // Every operation so far was paid for, which makes the next overdraft the first.
    invariant every count in 0..=index {
      credit_after(operations[..count], allowance, opening_credit) >= 0
    }

    funds = credit.add(allowance.sum(operation.size))
    cost = Integer.from_int(operation.steps).mul_int(allowance.divisor)
    if cost.compare(funds) > 0 {
      available = divide_down(funds, allowance.divisor)
      overdraft = Overdraft { index, size: operation.size, steps: operation.steps, available }
      return AmortizedReport { overdraft }
    }

    credit = funds.sub(cost)
  }

  AmortizedReport { overdraft: none }
}

// All that has been earned less all that has been spent, multiplied by the allowance's divisor.
pub spec fn credit_after(operations: [Sample], allowance: Bound, opening_credit: Int) -> Int {
  opening_credit * allowance.divisor
    + operations.sum(each => allowance.exact_sum(each.size) - each.steps * allowance.divisor)
}
