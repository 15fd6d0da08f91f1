fn counts_from_100(counts: [Count]) -> List<Sample> {
  List.filled_by(counts.size, i => Sample { size: 100 + i, steps: counts[i] })
}

// The last lasting leap in counts that are measured at sizes 100, 101 and so on, against a
// constant.
fn lasting_leap_in(counts: [Count]) -> Count? {
  last_lasting_leap(:constant, counts_from_100(counts))
}

test lasting_leap_in {
  [10, 50]             => none
  [10, 51]             => 101
  [10, 51, 51, 99]     => 101
  [10, 99, 99, 50]     => none  // They have to stay there.
  [10, 2, 50]          => none  // The leap is from the highest so far.
  [10, 20, 200]        => none  // Counts that had doubled have to leap twice as far.
  [10, 20, 201]        => 102
  [10, 60, 60, 99_999] => 103  // It's the last one that counts.
}

fn leaps_twice(counts: [Count]) -> Bool { leaps_again(:constant, counts_from_100(counts)) }

test leaps_twice {
  [10, 51, 51, 51]   => false
  [10, 51, 51, 256]  => true  // The second needn't be any higher than the first.
  [10, 51, 51, 255]  => false
  [10, 50, 50, 999]  => false
  [10, 99, 10, 9999] => false  // A spike isn't a leap.
  [0, 6, 6, 31]      => true   // A count of 0 is taken as 1.
  [0, 6, 999, 999]   => false  // A leap from nothing may take two strides.
  [1, 6, 999, 999]   => true
  [0, 6, 99, 999]    => true
}

test "a setup cost at the small sizes doesn't hide two leaps among the compared ones" {
  costs = [(2, 1_000), (100, 100), (200, 1_200), (400, 14_400)]
  samples = costs.map(((size, steps)) => Sample { size, steps })
  expect leaps(:any, :linear, samples).is_empty() and leaps_again(:linear, samples)
}

test "a leap that the claimed curve catches up with doesn't last" {
  costs = [(100, 100), (200, 1_200), (400, 1_200)]
  samples = costs.map(((size, steps)) => Sample { size, steps })
  expect leaps(:any, :linear, samples) == [200] and leaps(:lasting, :linear, samples).is_empty()
}

// Whether counts at sizes 100, 150, 200, 201, 300 and 400 have taken off from a constant.
fn takes_off(counts: [Count; 6]) -> Bool {
  sizes = [100, 150, 200, 201, 300, 400]
  points = List.filled_by(6, i => to_point(Sample { size: sizes[i], steps: counts[i] }))
  has_taken_off(:constant, points)
}

test takes_off {
  [10, 10, 10, 20, 30, 50] => false
  [10, 10, 10, 20, 30, 51] => true
  [10, 10, 11, 20, 30, 51] => false  // It's measured from every size up to half the last.
  [11, 10, 10, 20, 30, 51] => false
  [10, 10, 10, 20, 99, 50] => false  // Only the last count matters.
}
