fn counts_from_100(counts: [Count]) -> List<Sample> {
  List.filled_by(counts.size, i => Sample { size: 100 + i, steps: counts[i] })
}

// The cliff in counts that are measured at sizes 100, 101 and so on, against a constant.
fn cliff_in(counts: [Count]) -> Count? { last_cliff(:constant, counts_from_100(counts)) }

test cliff_in {
  [10, 50]             => none
  [10, 51]             => 101
  [10, 51, 51, 99]     => 101
  [10, 99, 99, 50]     => none  // They have to stay there.
  [10, 2, 50]          => none  // The leap is from the highest so far.
  [10, 20, 200]        => none  // Counts that had doubled have to leap twice as far.
  [10, 20, 201]        => 102
  [10, 60, 60, 99_999] => 103  // It's the last one that counts.
}

fn leaps_twice(counts: [Count]) -> Bool { leaps_again(:constant, counts_from_100(counts)) }

test leaps_twice {
  [10, 51, 51, 51]   => false
  [10, 51, 51, 256]  => true  // The second needn't be any higher than the first.
  [10, 51, 51, 255]  => false
  [10, 50, 50, 999]  => false
  [10, 99, 10, 9999] => false  // A spike isn't a leap.
  [0, 6, 6, 31]      => true   // A count of 0 is taken as 1.
  [0, 6, 999, 999]   => false  // A leap from nothing may take two strides.
  [1, 6, 999, 999]   => true
  [0, 6, 99, 999]    => true
}
