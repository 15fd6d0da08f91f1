# Notes

## Rules that must always hold
1. An explicit bound is judged exactly. One step too many in any run is a violation, and a count that meets the bound isn't, however large the numbers are. The violation that I'm shown is the first one that was measured.
2. However many inputs I give, my code is never run at a size outside my plan, after a violation or a failure, or once the budget is spent, even partway through a size. Short of a violation or a failure, a check never gives up while it has budget and sizes left.
3. An amortized check shows me the first operation that the credit can't pay for. Later savings never excuse it, and a sequence that's always paid for passes.
4. If a claim passes, every looser claim passes on the same counts.
5. When two curves fit about equally well, I'm told that it's inconclusive, and which two they are, unless rule 4 passes my claim.
6. A growth claim never passes when too little was measured to tell. Nor does it pass when the counts fit a steeper curve best, unless rule 4 passes it. Here and in rule 5, the counts that are fitted may be just those after a leap or a late start.
7. If there's enough to compare, and my counts are exactly a polynomial that my claim covers, my claim passes. Being close to one earns nothing: one step off, and the usual rules decide.
8. On several inputs, my claim never passes unless each of them was run and keeps it by its own counts. One input's counts never excuse another's.
9. With just one input, I get the same runs and the same verdict as from a check of one function.
10. A sample's count is exactly the mean of the runs made for it, rounded up, however large their counts are.
11. A size that lacks some of its runs may count toward a pass. But it never rules a claim out if the other sizes don't, unless it still would had the missing runs cost nothing.

## Other rules
These are the ones that neither SPEC.md nor README.md gives. A claim that's *undecided* gets an inconclusive verdict that names it and the next curve.

### Growth verdicts
The rules are in the order in which they apply, once there's enough to compare.
- **Exact polynomials.** If the claim covers one, its highest term's curve is the best fit and ties with nothing, so no rule below applies. They decide any other polynomial as usual.
- **Leaps.** A leap is a count over five times what the claim predicts from the highest that the counts have been against its curve, if no later count falls back to that level. A leap from a count of 0 and one at the very next sample are a single leap. A leap is *lasting* if all the counts from there on stay over five times their own predictions, and counts that had already gained on the claim by some factor have to stay that much higher still. Only the sizes from the last lasting leap among the compared sizes on are judged. If those are too few to compare, the claim is exceeded, with no curve named. If they pass it, but a leap of either kind among the compared sizes follows an earlier one from size 2 on, it's undecided.
- **Exponentials.** Compared counts that never fall are exponential, whatever the scores, in two cases. One is that they rise over tenfold for each doubling from half the largest size on, and their logarithm is over twice as far from a straight line in log n as from one in n. The other is that every polynomial up to a cubic is over twice as far from them as a + b c^n, in shares of each count, where c comes from the first, middle and last counts. They then keep that claim, and exceed every other.
- **Setup cost in the first count.** If the plan starts at size 4 or below, the first count is taken as setup cost, and left out of the others when they're clearly above it. That's when they're all over one and a half times it, or are all above it and never fall. Each curve is then measured from that first size too.
- **Other setup cost.** If all the compared counts are above the first of them, the curves are also scored on how far the counts rise from it, which no setup cost affects. Those scores are used if their misfit is under half the usual one, and under 25% if they show a steeper curve, or 1% if they don't. The misfit is how far off the closest curve is, plus the noise, as a share of the counts' slope on a log-log plot.
- **A doubtful gain.** If those rises would rule out a claim other than O(1), each count is measured again, from the last size up to half its own. If there are three or more of these, and their gain on the claim is within the noise, the usual scores are used after all. A pass then also needs the claimed curve to be the closest, and the slowest climb against it to be the same in the first and last thirds of the strides. Without those, the claim is undecided.
- **Scores.** A count or a rise of 0 is scored as 1. The exponential that's scored takes its base from the first half of the compared samples, and rises at least as much as a cubic there.
- **Ties.** Two curves tie if the counts lie between them and the second is at most twice as far off as the first, or is only further off by the noise. They also tie if both are within the noise, which is taken as three standard errors. Counts that are typically off by more than a factor of 2 are *erratic*, and are always a tie. If several curves tie with the closest, the next closest is named. A tie is inconclusive even with both curves on one side of the claim.
- **Pace.** A claim is broken by counts that steadily gain on it by over half a factor of log n, even if no steeper curve is closer, so n^2 log n isn't quadratic. It may pass when noise leaves that gain unclear, or when setup is nearly all of every count.
- **The last few sizes** are those from a quarter of the largest on, and at least six. If they disagree with the rest about a claim, the verdict is inconclusive, and names a curve on each side of it. They also count as pulling away from a claim if the last count is over five times what it predicts from every compared size up to half the largest.
- **Late work.** Work starts late if the counts lie exactly on a straight line from size 2 on, and then leave it upward. The line needs six sizes and a doubling, or two counts of 0, and mustn't leap against O(n). That only affects claims of O(n) or looser that haven't passed, and only if the sizes from there on are enough to compare. If their counts are exactly a polynomial that the claim covers, it passes. Otherwise a claim that's ruled out stays so only if those sizes rule it out too, from the last lasting leap on, and they are erratic or their gain from half of each size is beyond the noise. If not, it's undecided.
- **Stricter claims.** The rules above judge each claim alone. One that doesn't pass by them, but is looser than one that does, gets the verdict of the nearest such claim (rule 4).
- **Missing runs.** If only a size's missing runs would rule a claim out (rule 11), the claim is undecided.

After a gradual bend in the counts, `breaks_at` is about two or three times the size at which the bend began.

### Bounds and amortized claims
- A bound may be below zero at some size, and then even a count of 0 violates it.
- The sample at a violation's size is still the mean of that size's runs so far, so it may be within the bound.
- An amortized check saves up fractions of a step, and a sequence with no operations passes.

### Several inputs
- An input is finished once it has had its runs at the plan's largest size. If several unfinished inputs are equally due for a turn, it goes to the first listed.
- In finding the worst input, a tie in which either curve would break the claim rules it out, and inputs that keep a bound are all level.
- Of inputs that are level, the worst has the highest sample at the largest size at which all of them were run. If several have that sample, or there's no such size, it's the first listed of those.
- Inputs' names are compared exactly, and a report prints them as they are. If several are repeated, the failure gives the first one that repeats an earlier name.
