// Helpers that the tests in parts/ share.

fn sample_all(plan: Plan, run: fn(Int) -> Int, spacing: Spacing = :growing) -> List<Sample> {
  measure(plan, spacing, run).samples
}

fn points_of(run: fn(Int) -> Int) -> List<Point> { plot(sample_all(Plan {}, run)) }

fn steps_of(samples: [Sample]) -> List<Int> { samples.map(sample => sample.steps) }

// Inputs whose values are their own names.
fn named(names: [Str]) -> List<Input<Text>> { names.map(name => Input<Text> { name, value: name }) }

// Stands for code whose counts vary at a size. It keeps the size of each run that it's asked for.
type Script { sizes: List<Int> = [] }

// The runs at a size get the costs in order, and any further runs get the last.
fn Script.run(edit self, size: Int, costs: [Int]) -> Int {
  earlier = @runs_at(size)
  @sizes.push(size)
  costs[min(earlier, costs.size - 1)]
}

fn Script.runs_at(self, size: Int) -> Int { @sizes.count(other => other == size) }

// Goes round a list of costs. If that's short, they tie, soar and are often 0.
fn listed_cost(costs: [Count], at: Int) -> Int {
  if costs.is_empty() { at } else { costs[at % costs.size] }
}

// The user's own failure.
data Broken { size: Int }

// Runs that count nothing never spend the budget, so a plan could ask for 2^63 of them.
type FewRuns = Int where 1 <= it <= 4
type ManyRuns = Int where 1 <= it <= 20

// The cost of n pushes onto an array that's copied whenever it's full.
fn push_total(n: Int, first_capacity: Int = 1, growth_percent: Int = 200) -> Int {
  var steps = n, capacity = first_capacity
  while capacity < n {
    steps += capacity
    capacity = max(capacity * growth_percent / 100, capacity + 1)
  }

  steps
}

expect [1, 2, 3, 4, 5].map(n => push_total(n)) == [1, 3, 6, 7, 12]
