// The late start in counts that are measured at sizes 10, 20 and so on.
fn start_in(counts: [Count]) -> Count? {
  late_start(List.filled_by(counts.size, i => Sample { size: 10 * (i + 1), steps: counts[i] }))
}

test start_in {
  [3, 5, 7, 9, 11, 13, 16, 99] => 70
  [3, 5, 7, 9, 11, 13, 15, 17] => none
  [3, 5, 7, 9, 11, 13, 14, 99] => none  // They have to leave the line upward.
  [3, 5, 7, 9, 11, 14, 16, 99] => none  // Five sizes are too few.
  [0, 0, 1, 2]                 => 30
  [0, 1, 3, 4]                 => none
}

test "late work only earns a pass if it's exactly a polynomial" {
  plan = Plan { max_size: 1_000 }
  expect check(:linear, n => max(n - 99, 0) + n / 1_000, plan).verdict
    == :inconclusive(:linear, :linearithmic)
}

test "late work that's exactly a square keeps a quadratic claim" {
  report = check(:quadratic, n => max(n - 99, 0).pow(2), Plan { max_size: 1_000 })
  expect "{report}" == "O(n^2) holds at 34 sizes from 1 to 1000: the closest curve is O(n^2)"
}

test "work that starts near the largest size can't be told from faster growth" {
  expect check(:linear, n => max(n - 499, 0), Plan { max_size: 1_000 }).breaks_at is not none
}

test "a late start doesn't excuse a leap at the end" {
  report = check(:linear, n => if n <= 100 { n } else if n < 9_000 { 2 * n } else { n * n })
  expect report.verdict == :exceeded(none) and report.breaks_at == 9_191
}

test "a late start doesn't excuse erratic counts" {
  report = check(:linear, n => if n <= 10 { 100 } else if n <= 100 { 10_000 } else { 1_000_000 })
  expect report.breaks_at is not none
}

test "a late start doesn't excuse a second leap" {
  expect not check(:linear, n => if n <= 500 { 100 * max(n - 2, 0) } else { 1_000 * n }).holds()
}
