import system { FakeLog, FakeStdout }

test "the demo catches the slow algorithms, and passes the others" {
  var stdout = FakeStdout.new()
  code = with Console = edit stdout, Log = FakeLog.new() { main() }
  expect code == 0
  expect stdout.out.utf8_lossy().lines() == [
    "deduplicate: O(n) stops holding at size 7: the closest curve is O(n^2)",
    "binary search: O(log n) holds at 65 sizes from 1 to 1048576: the closest curve is O(log n)",
    "insertion sort, n(n - 1)/2: the bound holds at 38 sizes from 1 to 3016",
    "insertion sort, 4 n log n: the bound breaks at size 51: the count is 1275, and the limit is 1224",
    "array that doubles: the credit never runs out",
    "array that adds 100: the credit runs out at index 401 (size 401): it costs 402, with 201 to spend",
    "quicksort:",
    "sorted: O(n log n) stops holding at size 7: the closest curve is O(n^2)",
    "seed 0: O(n log n) holds at 50 sizes from 1 to 43792: the closest curve is O(n log n)",
    "seed 1: O(n log n) holds at 50 sizes from 1 to 43792: the closest curve is O(n log n)",
  ]
}
