// The examples in README.md, word for word. They only see what an importer would.
import growth { Bound, Sample }
import random  // This is only for the example on random counts.

fn comparisons(n: Int) -> Int {
  var count = 0
  for i in 0..n {
    for _ in 0..i { count += 1 }
  }

  count
}

test "a growth rate" {
  expect growth.check(:quadratic, comparisons).holds()

  report = growth.check(:linear, comparisons)
  expect "{report}" == "O(n) stops holding at size 7: the closest curve is O(n^2)"
}

test "an explicit bound" {
  each_pair = Bound { quadratic: 1, linear: -1, divisor: 2 }  // n(n - 1)/2
  expect growth.check_bound(each_pair, comparisons).holds()
  expect growth.check_bound(Bound { linear: 10 }, comparisons).violation?.size == 22
}

test "an amortized claim" {
  operations = [1, 1, 1, 9, 1, 9].map(steps => Sample { size: 0, steps })
  expect growth.check_amortized(Bound { constant: 4 }, operations).holds()
  expect growth.check_amortized(Bound { constant: 3 }, operations).overdraft?.index == 5
}

// Finds the median of the numbers below n, around random pivots.
fn quickselect(n: Int, edit rng: random.Rng) -> Int {
  var items = List.filled_by(n, i => i), count = 0
  while rng.choice(items) is some(pivot) {
    count += items.size
    if pivot == n / 2 { break }
    items = items.filter(item => if pivot < n / 2 { item > pivot } else { item < pivot })
  }

  count
}

test "code with random counts" {
  var rng = random.new(1)
  report = growth.check(:linear, n => quickselect(n, edit rng), growth.Plan { runs_per_size: 10 })
  expect report.verdict == :holds(:linear)
}

fn shuffled(n: Int, seed: Int) -> Int { n * n.bit_width() + seed }

test "the worst of several inputs" {
  var inputs = List<growth.Input<fn(Int) -> Int>>()
  for seed in 1..=3 {
    inputs.push(growth.Input { name: "seed {seed}", value: shuffled(_, seed) })
  }

  inputs.push(growth.Input { name: "sorted", value: comparisons })

  report = growth.check_inputs(:linearithmic, inputs, (count, n) => count(n))
  expect not report.holds() and report.worst().name == "sorted"
  expect "{report}".lines()[0]
    == "sorted: O(n log n) stops holding at size 7: the closest curve is O(n^2)"
  expect report.inputs[0].report?.holds() == true

  bounded = growth.check_bound_on_inputs(Bound { linear: 10 }, inputs, (count, n) => count(n))
  expect bounded.worst().report?.violation?.size == 22
}

const readme: [u8] = embed "../README.md"
const this_file: [u8] = embed "readme.tests"

test "every example in the README is run here" {
  // The README imports the package by the name that a user adds it under.
  examples = readme.utf8_lossy().replace("import local/", "import ").split_text("```stet\n")
  expect examples.size > 1
  for example in examples[1..] { expect this_file.contains(example.cut_text("```").0) }
}
