// The late start in counts that are measured at sizes 10, 20 and so on.
fn start_in(counts: [Count]) -> Count? {
  late_start(List.filled_by(counts.size, i => Sample { size: 10 * (i + 1), steps: counts[i] }))
}

test start_in {
  [3, 5, 7, 9, 11, 13, 16, 99] => 70
  [3, 5, 7, 9, 11, 13, 15, 17] => none
  [3, 5, 7, 9, 11, 13, 14, 99] => none  // They have to leave the line upward.
  [3, 5, 7, 9, 11, 14, 16, 99] => none  // Five sizes are too few.
  [0, 0, 1, 2]                 => 30
  [0, 1, 3, 4]                 => none
}

test "late work only earns a pass if it's exactly a polynomial" {
  plan = Plan { max_size: 1_000 }
  expect check(:linear, n => max(n - 99, 0) + n / 1_000, plan).verdict
    == :inconclusive(:linear, :linearithmic)
}

test "late work that's exactly a square keeps a quadratic claim" {
  report = check(:quadratic, n => max(n - 99, 0).pow(2), Plan { max_size: 1_000 })
  expect "{report}" == "O(n^2) holds at 34 sizes from 1 to 1000: the closest curve is O(n^2)"
}

test "work that starts near the largest size can't be told from faster growth" {
  expect check(:linear, n => max(n - 499, 0), Plan { max_size: 1_000 }).breaks_at is not none
}

test "a late start doesn't excuse a leap at the end" {
  report = check(:linear, n => if n <= 100 { n } else if n < 9_000 { 2 * n } else { n * n })
  expect report.verdict == :exceeded(none) and report.breaks_at == 9_191
}

test "a late start doesn't excuse erratic counts" {
  report = check(:linear, n => if n <= 10 { 100 } else if n <= 100 { 10_000 } else { 1_000_000 })
  expect report.breaks_at is not none
}

test "a late start doesn't excuse a second leap" {
  expect not check(:linear, n => if n <= 500 { 100 * max(n - 2, 0) } else { 1_000 * n }).holds()
}

test "an array that doubles isn't ruled out as linear for starting with room to spare" {
  (room, max_size) = each((4_096, 1 << 20), (64, 1_000), (1_024, 100_000))
  expect check(:linear, n => push_total(n, room), Plan { max_size }).breaks_at is none
}

// The cost of n pushes onto an array that gets the same amount of room each time that it's full.
fn creeping_push_total(n: Int, room: Int) -> Int {
  copies = (n - 1) / room
  n + room * copies * (copies + 1) / 2
}

test "an array that grows by a fixed amount is ruled out as linear, and so is a logarithm" {
  expect check(:linear, n => creeping_push_total(n, 4_096)).breaks_at is not none
  expect check(:linear, n => n * n.bit_width()).breaks_at == 19
}

fn windows(n: Int, width: Int) -> Int { max(n - width + 1, 0) }

test "a sliding window is linear, though it counts nothing until it fits" {
  (width, max_size) = each((8, 100), (32, 1_000), (256, 1 << 20))
  report = check(:linear, n => windows(n, width) * width, Plan { max_size })
  expect report.verdict == :holds(:linear)
}

test "a sliding window is linear, even if it only fits at some of the compared sizes" {
  (width, max_size) = each((100, 1_000), (500, 10_000))
  plan = Plan { max_size }
  for claimed in [Growth.linear, :linearithmic] {
    expect check(claimed, n => windows(n, width), plan).verdict == :holds(:linear)
    expect check(claimed, n => windows(n, width).pow(2), plan).breaks_at is not none
  }

  expect check(:square_root, n => windows(n, width), plan).breaks_at is not none
}

type Room = Int where 16 <= it <= 10_000
type Reach = Int where 16 <= it <= 100

// The plan goes on for at least sixteen times as far as the size at which the work starts.
test "no linear code is ruled out because some of its work starts late" (
  room: Room,
  reach: Reach,
  setup: u16,
  steps_each: u8,
) {
  plan = Plan { max_size: room * reach, budget: Int.max_value() }
  for growth_percent in [150, 200, 300, 400] {
    report = check(:linear, n => setup + steps_each * n + push_total(n, room, growth_percent), plan)
    expect report.breaks_at is none
  }

  expect check(:linear, n => windows(n, room), plan).holds()
  expect check(:linear, n => setup + steps_each * n + room * windows(n, room), plan).holds()
}

test "no quadratic code escapes because its work starts late" (
  room: Room,
  reach: Reach,
  setup: u8,
) {
  plan = Plan { max_size: room * reach, budget: Int.max_value() }
  expect check(:linear, n => setup + creeping_push_total(n, room), plan).breaks_at is not none
  expect check(:linear, n => setup + windows(n, room).pow(2), plan).breaks_at is not none
}

// README.md gives this as a limit.
test "work that starts near the largest size can be taken for an exponential" {
  report = check(:quadratic, n => n + max(n - 50, 0).pow(2), Plan { max_size: 100 })
  expect report.verdict == :exceeded(:exponential)
}
