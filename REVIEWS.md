# Reviews

Bugs 1 to 5 below have since been fixed, and so has the first gap. README.md says where each fix stops helping.

## 2027-01-07, at fd0427c

I tried these through callers that aren't committed:
- 51 counts with a known growth rate, under all eight claims and nine plans. Then counts that rise in steps or leap once, comparing the eight claims' verdicts on the same counts.
- 18 kinds of random count, with 1 to 1,000 runs at each size, on 200 seeds each.
- 20,000 random checks of several inputs, with erratic counts and sizes up to 2^63 - 1. None panicked, and every turn went where NOTES.md says.
- Odd names, 100,000 inputs, three inputs at every size up to 2^20, and the largest amortized numbers.

I found nothing wrong with bounds, amortized claims, the means or the inputs' turns. Both bugs are in growth verdicts. Each follows NOTES.md's rule on leaps, but breaks a more basic promise.

### Bug 1: quadratic work that rises in large steps passes as O(1)
The input is work on every cell of a square table, whose side is n rounded up to a power of ten. The plan is the default.

```stet
fn cells(n: Int) -> Int {
  var side = 1
  while side < n { side *= 10 }
  side * side
}
```

- **Right answer:** `growth.check(:constant, cells)` doesn't pass. Every count is at least n^2, and the samples climb from 1 through 100 and 10,000 to 1,000,000. Rule 6 says that a claim never passes when the counts fit a steeper curve best, or when too little was measured to tell.
- **What it did:** "O(1) holds at 33 sizes from 1 to 639: the closest curve is O(1)", and `holds()` is true. `:logarithmic` and `:square_root` pass too. Yet `:linear` is ruled out on the same samples: "O(n log n) and O(n^2) fit about equally well, and either would break it at size 411".
- **Also:** with `side *= 32`, the claim `:linearithmic` passes, as "O(n log n) holds at 26 sizes from 1 to 151: the closest curve is O(1)". And a count of just `side`, growing tenfold, passes as O(1) with `max_size: 10_000`.

### Bug 2: a claim is ruled out though a stricter one passes on the same counts
The input is linear code with a fast path: `n => if n <= 32 { n } else { 6 * n }`, with `Plan { max_size: 100 }`.

- **Right answer:** `:linearithmic` isn't ruled out. The counts never exceed 6n, the check itself passes `:linear`, and README.md says that a claim is an upper limit.
- **What it did:** `:linear` gives "O(n) holds at 25 sizes from 1 to 100: the closest curve is O(n)". `:linearithmic` gives "O(n log n) stops holding at size 54: the closest curve is O(n^2)".
- **Also on the default plan:** `n => if n <= 10_000 { 1 } else { 100 }` passes `:constant`, but `:square_root` is ruled out, with `breaks_at` 217084.

### For the owner to decide
README.md or NOTES.md names each of these gaps, but they could hurt a user.
1. **A size that the budget cuts short can rule out a true claim** (the second open question in NOTES.md). Let the first run at each size cost 100n, as with a cold cache, and the others n. With `runs_per_size: 10`, the mean is 10.9n at every size. The budget ends after one run at the last size, and the report is "O(n) stops holding at size 22425: the counts pull away from it". With `max_size: 22_425` and budget to spare, it holds. Nothing in the report says that its last sample is of one run. Should that size get its other runs, or be left out of the verdict?
2. **A bound's report doesn't show missing runs either.** The bound 10n on counts of 10n, with `runs_per_size: 1_000` and `budget: 10`, "holds at size 1" after one run.
3. **A mean misses rare costly runs, or is thrown by them.** Take a run that costs n^2 one time in 20, and otherwise n, so that its expected cost is quadratic. With one run at each size, `:linearithmic` passes for 35 of 200 seeds, and `:quadratic` is ruled out for 67. With ten runs, those fall to 0 and 2.
4. **More runs can turn a doubt into a false pass,** since they reach smaller sizes. `100 * n + n * n / 100` under `:linearithmic` is inconclusive by default, and holds with `runs_per_size: 10`.
5. **A large lower term hides a logarithm.** `20 * n + n * n.bit_width()` passes as O(n) with `max_size: 10_000`.
6. **A small leap can break a true claim that a large one keeps.** Counts of `n * n.bit_width()` that double above size 1,000 give "O(n log n) stops holding at size 3769". If they leap sixfold there, the claim holds.

## 2027-01-07, at ede957c

The code is the same as in the review above, so I looked where it didn't, through callers that aren't committed:
- Over 100 counts, most modeled on real algorithms, such as merge sorts, padded tables, sliding windows and growing arrays, on plans that start at sizes from 0 to 10,000.
- Exponential counts with bases from 1.1 to 3, at every `max_size` up to 119.
- Setup costs combined with fast paths, a late first size or a little noise.
- The package as an importer sees it: each failure's message, a check inside a check, code that uses a port, an input that can't be copied, and `stet release`.
- 5,000 inputs that are level under a bound, on sizes up to 2^63 - 1. That took under a second.

I found nothing wrong in the last two. There are three more bugs, all in growth verdicts, and numbered on from those above.

### Bug 3: an exponential passes as O(n^3)
The input is a count that grows by a quarter at each size. The plan is the default.

```stet
fn compound(n: Int) -> Int {
  var steps = 10_000
  for _ in 0..n { steps += steps / 4 }
  steps
}
```

- **Right answer:** `growth.check(:cubic, compound)` doesn't pass. Every count is within 0.01% of 10,000 times 1.25^n, and from size 22 to 30 they rise sixfold, where a cubic rises 2.5-fold. Rule 6 says that a claim never passes when the counts fit a steeper curve best, and NOTES.md says that `:exponential` has any base.
- **What it did:** "O(n^3) holds at 16 sizes from 1 to 30: the closest curve is O(n^3)", and `holds()` is true.
- **Also:** each of these passes `:cubic`, with O(n^3) as the closest curve. The first is exactly 2^n, so no lower term is to blame.
  - `n => 1 << n`, with `Plan { first_size: 2, max_size: 8 }`.
  - The calls of a naive Fibonacci, `if n < 2 { 1 } else { 1 + fib(n - 1) + fib(n - 2) }`, with `max_size: 10`.
  - The calls of a search that branches, `if n < 3 { 1 } else { 1 + calls(n - 2) + calls(n - 3) }`, with `max_size: 24`.

### Bug 4: an array that doubles is ruled out as linear if it starts with room to spare
The input is the cost of n pushes onto an array that starts with room for 4,096 items. The plan is the default.

```stet
fn pushes(n: Int, first_capacity: Int) -> Int {
  var steps = n, capacity = first_capacity
  while capacity < n {
    steps += capacity
    capacity *= 2
  }

  steps
}
```

- **Right answer:** `growth.check(:linear, n => pushes(n, 4_096))` isn't ruled out. Every count is between n and 3n, and the last, at size 995,562, is 2.05n. `check_bound` passes 3n at every size up to 2^20, and `check_amortized` passes 3 steps a push. README.md offers this very check for amortized O(1), and says that it's tested on arrays that grow by a factor, without saying that the tested ones start with room for 16 at most.
- **What it did:** "O(n) stops holding at size 9191: the closest curve is O(n log n)".
- **Also:** with room for 64 and `max_size: 1_000`, it "stops holding at size 140". With room for 1,024 and `max_size: 100_000`, it "stops holding at size 2415".

### Bug 5: a sliding window is said to be quadratic or cubic
The input is one step for each place that a window of 100 items fits: `n => max(n - 99, 0)`, with `Plan { max_size: 1_000 }`.

- **Right answer:** neither `:linear` nor `:linearithmic` is ruled out. No count is over n, and every sample from size 113 to 1,000 is exactly n - 99. On the same samples, the report on `:constant` says that "the closest curve is O(n)".
- **What it did:** "O(n) is inconclusive at 34 sizes from 1 to 1000: O(n^2) and O(n^3) fit about equally well, and either would break it at size 214". `:linearithmic` is ruled out too, with `breaks_at` 330. None of the eight claims passes.
- **Also:** on that plan, `:linear` is ruled out for 38 of the widths from 1 to 100. So it is for a width of 500 with `max_size: 10_000`.

### For the owner to decide
README.md or NOTES.md names each of these gaps too, and they aren't in the list above.

7. **A little noise on a setup cost hides a quadratic loop.** Take 300,000 + n^2, plus a random number below 3,000, which is under 1% of any count. On the default plan, `:linear` passes for 181 of 200 seeds, as in "O(n) holds at 31 sizes from 1 to 639: the closest curve is O(log n)". By then the loop is over half of the count. With noise below 100, it never passes.
8. **A lower term can rule out a true claim even on the default plan,** though README.md only warns of small ones. Merging sorted runs of 64 items costs `n * ((n - 1) / 64).bit_width()`, which keeps the bound n log n. Yet "O(n log n) stops holding at size 5885: the counts pull away from it", on samples that reach size 208,791.
9. **Counts that jump about can rule out a true claim.** `n % 7 + 1` is never over 7, but with `max_size: 1_000`, "O(log n) and O(sqrt n) fit about equally well, and either would break it at size 993". Should a tie that comes from erratic counts set `breaks_at`?
10. **Code that's only slow at round sizes passes.** `if n % 100 == 0 { n * n } else { n }` holds as O(n) on the default plan, since none of its 65 sizes is a multiple of 100.
