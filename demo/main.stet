// Checks the cost of a few small algorithms. Each one counts its own steps, on its worst input
// if that's known.
import growth { Bound, Input, Sample }
import random

// Removes duplicates from n different items. It looks like one loop, but the search is another.
fn deduplicate(n: Int) -> Int {
  var kept = List<Int>(), comparisons = 0
  for item in 0..n {
    is_duplicate = kept.any(other => {
      comparisons += 1
      other == item
    })

    if not is_duplicate { kept.push(item) }
  }

  comparisons
}

// Searches the numbers below n for the smallest.
fn binary_search(n: Int) -> Int {
  var probes = 0
  _ = n.partition_point(number => {
    probes += 1
    number < 0
  })

  probes
}

// Sorts n items that start in reverse order.
fn insertion_sort(n: Int) -> Int {
  var items = List.filled_by(n, i => n - i), swaps = 0
  for next in 0..n {
    var at = next
    while at > 0 and items[at - 1] > items[at] {
      items.swap(at - 1, at)
      swaps += 1
      at -= 1
    }
  }

  swaps
}

// Sorts the numbers below n around the first of each part. They start in order if there's no seed.
fn quicksort(seed: Int?, n: Int) -> Int {
  var items = List.filled_by(n, i => i)
  if seed is some(given) {
    var rng = random.new(given)
    rng.shuffle(edit items)
  }

  var parts: List<List<Int>> = [items], comparisons = 0
  while parts.pop() is some(part) {
    pivot = part.first() else continue
    comparisons += part.size - 1
    parts.push(part.filter(item => item < pivot))
    parts.push(part.filter(item => item > pivot))
  }

  comparisons
}

// A push writes one item, and first copies all the others if the array is full.
fn pushes(count: Int, enlarge: fn(Int) -> Int) -> List<Sample> {
  var operations = List<Sample>(), capacity = 1
  for size in 0..count {
    is_full = size == capacity
    if is_full { capacity = enlarge(capacity) }
    operations.push(Sample { size, steps: if is_full { size + 1 } else { 1 } })
  }

  operations
}

fn main() {
  Console.print("deduplicate: {growth.check(:linear, deduplicate)}")
  Console.print("binary search: {growth.check(:logarithmic, binary_search)}")

  each_pair = Bound { quadratic: 1, linear: -1, divisor: 2 }
  Console.print("insertion sort, n(n - 1)/2: {growth.check_bound(each_pair, insertion_sort)}")
  hoped_for = Bound { linearithmic: 4 }
  Console.print("insertion sort, 4 n log n: {growth.check_bound(hoped_for, insertion_sort)}")

  three_each = Bound { constant: 3 }
  doubling = pushes(100_000, capacity => capacity * 2)
  Console.print("array that doubles: {growth.check_amortized(three_each, doubling)}")
  creeping = pushes(100_000, capacity => capacity + 100)
  Console.print("array that adds 100: {growth.check_amortized(three_each, creeping)}")

  var orders = List.filled_by(2, seed => Input<Int?> { name: "seed {seed}", value: seed })
  orders.push(Input { name: "sorted", value: none })
  Console.print("quicksort:\n{growth.check_inputs(:linearithmic, orders, quicksort)}")
}
