# Reviews

## 2027-01-07, at fd0427c

I tried these through callers that aren't committed:
- 51 counts with a known growth rate, under all eight claims and nine plans. Then counts that rise in steps or leap once, comparing the eight claims' verdicts on the same counts.
- 18 kinds of random count, with 1 to 1,000 runs at each size, on 200 seeds each.
- 20,000 random checks of several inputs, with erratic counts and sizes up to 2^63 - 1. None panicked, and every turn went where NOTES.md says.
- Odd names, 100,000 inputs, three inputs at every size up to 2^20, and the largest amortized numbers.

I found nothing wrong with bounds, amortized claims, the means or the inputs' turns. Both bugs are in growth verdicts. Each follows NOTES.md's rule on leaps, but breaks a more basic promise.

### Bug 1: quadratic work that rises in large steps passes as O(1)
The input is work on every cell of a square table, whose side is n rounded up to a power of ten. The plan is the default.

```stet
fn cells(n: Int) -> Int {
  var side = 1
  while side < n { side *= 10 }
  side * side
}
```

- **Right answer:** `growth.check(:constant, cells)` doesn't pass. Every count is at least n^2, and the samples climb from 1 through 100 and 10,000 to 1,000,000. Rule 6 says that a claim never passes when the counts fit a steeper curve best, or when too little was measured to tell.
- **What it did:** "O(1) holds at 33 sizes from 1 to 639: the closest curve is O(1)", and `holds()` is true. `:logarithmic` and `:square_root` pass too. Yet `:linear` is ruled out on the same samples: "O(n log n) and O(n^2) fit about equally well, and either would break it at size 411".
- **Also:** with `side *= 32`, the claim `:linearithmic` passes, as "O(n log n) holds at 26 sizes from 1 to 151: the closest curve is O(1)". And a count of just `side`, growing tenfold, passes as O(1) with `max_size: 10_000`.

### Bug 2: a claim is ruled out though a stricter one passes on the same counts
The input is linear code with a fast path: `n => if n <= 32 { n } else { 6 * n }`, with `Plan { max_size: 100 }`.

- **Right answer:** `:linearithmic` isn't ruled out. The counts never exceed 6n, the check itself passes `:linear`, and README.md says that a claim is an upper limit.
- **What it did:** `:linear` gives "O(n) holds at 25 sizes from 1 to 100: the closest curve is O(n)". `:linearithmic` gives "O(n log n) stops holding at size 54: the closest curve is O(n^2)".
- **Also on the default plan:** `n => if n <= 10_000 { 1 } else { 100 }` passes `:constant`, but `:square_root` is ruled out, with `breaks_at` 217084.

### For the owner to decide
README.md or NOTES.md names each of these gaps, but they could hurt a user.
1. **A size that the budget cuts short can rule out a true claim** (the second open question in NOTES.md). Let the first run at each size cost 100n, as with a cold cache, and the others n. With `runs_per_size: 10`, the mean is 10.9n at every size. The budget ends after one run at the last size, and the report is "O(n) stops holding at size 22425: the counts pull away from it". With `max_size: 22_425` and budget to spare, it holds. Nothing in the report says that its last sample is of one run. Should that size get its other runs, or be left out of the verdict?
2. **A bound's report doesn't show missing runs either.** The bound 10n on counts of 10n, with `runs_per_size: 1_000` and `budget: 10`, "holds at size 1" after one run.
3. **A mean misses rare costly runs, or is thrown by them.** Take a run that costs n^2 one time in 20, and otherwise n, so that its expected cost is quadratic. With one run at each size, `:linearithmic` passes for 35 of 200 seeds, and `:quadratic` is ruled out for 67. With ten runs, those fall to 0 and 2.
4. **More runs can turn a doubt into a false pass,** since they reach smaller sizes. `100 * n + n * n / 100` under `:linearithmic` is inconclusive by default, and holds with `runs_per_size: 10`.
5. **A large lower term hides a logarithm.** `20 * n + n * n.bit_width()` passes as O(n) with `max_size: 10_000`.
6. **A small leap can break a true claim that a large one keeps.** Counts of `n * n.bit_width()` that double above size 1,000 give "O(n log n) stops holding at size 3769". If they leap sixfold there, the claim holds.
