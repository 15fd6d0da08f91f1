# Notes

## Open questions
- Do rules 5 and 6 give way to rule 15? A looser claim may be fitted across a leap that a stricter one is judged after, and then finds a tie or a steeper curve. I let it pass, since the ticket's cases do, and take the best fit to be the one after the leap.
- May a size that lacks some of its runs help a claim to pass, as when it's the sixth? It still may. I read "it can at most withhold a pass" as a limit on the harm that it can do.

## Rules that must always hold
1. An explicit bound is judged exactly. One step too many in any run is a violation, and a count that meets the bound isn't, however large the numbers are.
2. The violation that I'm shown is the first one that was measured.
3. My code is never run once the budget is spent, even partway through a size, or at a size outside my plan. Nor does a check give up while it has budget and sizes left, unless it has found a violation of my bound.
4. An amortized check shows me the first operation that the credit can't pay for. Later savings never excuse it, and a sequence that's always paid for passes.
5. When two curves fit about equally well, I'm told that it's inconclusive, and which two they are.
6. A growth claim never passes when the counts fit a steeper curve best, or when too little was measured to tell. Here and in rule 5, the counts that are fitted may be just those after a leap or a late start.
7. If there's enough to compare, and my counts are exactly a polynomial that my claim covers, my claim passes.
8. Being close to such a polynomial earns nothing: one step off, and the usual rules decide.
9. On several inputs, my claim never passes unless each of them was run and keeps it by its own counts. One input's counts never excuse another's.
10. However many inputs I give, none is run once the budget is spent, or after a violation or a failure.
11. With just one input, I get the same runs and the same verdict as from a check of one function.
12. A sample's count is exactly the mean of the runs made for it, rounded up, however large their counts are.
13. With one run at each size, which is the default, each sample is that run, and repeating has no effect on the runs or the reports.
14. A size that lacks some of its runs never rules a claim out if the other sizes don't, unless it still would had the missing runs cost nothing.
15. If a claim passes, every looser claim passes on the same counts.

## Other rules
- The budget is in counted steps, over every run, and the last run may overspend it.
- The runs at a size come one after another. The next size is picked from the samples, and a growth claim is judged on them.
- If only a size's missing runs would rule a claim out (rule 14), the verdict is inconclusive, and names the claim and the next curve. Otherwise that size is judged like the rest, so it can count toward a pass.
- A violation gives the count of the run that was over. That size's sample is still the mean of its runs so far, so it may be within the bound.
- The first stride is a full quarter of the first size.
- A bound's first measured violation is the one reported, with no search between sizes.
- An explicit bound may pass on very few sizes, or even one.
- The rules below judge each claim alone. One that doesn't pass by them, but is looser than one that does, gets the verdict of the nearest such claim (rule 15).
- A tie is inconclusive even with both curves on one side of the claim.
- A claim may pass when noise leaves its pace unclear.
- A claim may pass when setup is nearly all of every count.
- Curves are compared on the samples from the square root of the largest size on, rounded down, and never on sizes 0 and 1. There have to be six of those, and the largest size has to be at least twice the smallest.
- A claim covers a polynomial of degree 0 to 3 whose highest term is positive and no steeper than the claim. If those samples all lie on one, that term's curve is the best fit and ties with nothing, so the rules on scores and leaps below don't apply. They decide any other polynomial as usual.
- Two curves tie if the counts lie between them and the second is at most twice as far off as the first, or is only further off by the noise. They also tie if both are within the noise, which is taken as three standard errors. If several tie with the closest, the next closest is named. Counts that are typically off by more than a factor of 2 are always a tie.
- A claim is broken by counts that steadily gain on it by over half a factor of log n, even if no steeper curve is closer. So n^2 log n isn't quadratic.
- If the last few sizes disagree with the rest about a claim, the verdict is inconclusive, and names a curve on each side of it. Those are the sizes from a quarter of the largest on, and at least six.
- If the counts leap to over five times what the claim predicts and stay there, only the sizes from the last such leap on are compared. If those are too few to compare, the claim is exceeded, with no curve named. The prediction is from the highest that they've been against the claimed curve, and counts that had already gained on it by some factor have to leap that much further.
- If a leap among the compared sizes follows an earlier one, a pass becomes inconclusive, and names the claim and the next curve. Here a leap is any count over five times the prediction, if no later count falls back to that level. The earlier one may be between any two samples from size 2 on. A leap from a count of 0 and one at the very next sample are a single leap.
- The last few sizes also count as pulling away from a claim if the last count is over five times what it predicts from every compared size up to half the largest.
- If the plan starts at size 4 or below, the first count is taken as setup cost, and left out of the others when they're clearly above it. That's when they're all over one and a half times it, or are all above it and never fall. Each curve is then measured from that first size too.
- If all the compared counts are above the first of them, the curves are also scored on how far the counts rise from it, which no constant affects. Those scores are used if their misfit is under half the usual one, and under 25% if they show a steeper curve, or 1% if they don't. The misfit is how far off the closest curve is, plus the noise, as a share of the counts' slope on a log-log plot.
- If those rises would rule out a claim other than O(1), each count is measured again, from the last size up to half its own. If there are three or more of these, and their gain on the claim is within the noise, the usual scores are used after all. A pass then also needs the claimed curve to be the closest, and the slowest climb against it to be the same in the first and last thirds of the strides. Without those it's inconclusive, and names the claim and the next curve.
- Work starts late if the counts lie exactly on a straight line from size 2 on, and then leave it upward. The line needs six sizes and a doubling, or two counts of 0, and mustn't leap against O(n).
- A late start only affects claims of O(n) or looser that don't otherwise pass, and only if the sizes from there on are enough to compare. If their counts are exactly a polynomial that the claim covers, it passes. Otherwise a claim that's ruled out stays so only if those sizes rule it out too, from the last leap on, and they are erratic or their gain from half of each size is beyond the noise. If not, it's inconclusive, and names the claim and the next curve.
- `breaks_at` is the smallest size at which the check could have ended, there or at any later size, and still ruled the claim out. After a gradual bend, that's about two or three times the size at which the bend began.
- `:exponential` has any base, and also covers whatever is steeper, so that claim is never exceeded. An explicit bound has no exponential term.
- Compared counts that never fall are exponential, whatever the scores, in two cases. One is that they rise over tenfold for each doubling from half the largest size on, and their logarithm is over twice as far from a straight line in log n as from one in n. The other is that every polynomial up to a cubic is over twice as far from them as a + b c^n, in shares of each count, where c comes from the first, middle and last counts. They then keep that claim, and exceed every other.
- When it's only scored, the exponential takes its base from the first half of the compared samples, and rises at least as much as a cubic there.
- When curves are scored, a count or a rise of 0 is taken as 1.
- A bound may be below zero at some size, and then even a count of 0 violates it.
- An amortized check saves up fractions of a step, and a sequence with no operations passes.
- Each of several inputs is tried at the sizes that it would get alone, and is finished once it has had its runs at the plan's largest size. They share the budget.
- An input's turn is its runs at one size. For a growth claim, the next turn goes to the unfinished input that has spent least, over all of its runs. For a bound, it goes to the one whose next size is smallest. A tie goes to the first listed.
- The worst input is from the first of these groups that has any: those that rule the claim out, by the smallest breaking size, or the one that violated the bound; those that weren't run; those with too few sizes; those that are inconclusive; and those that hold, by the steepest closest curve. A tie in which either curve would break the claim rules it out. Inputs that keep a bound are all level.
- Of inputs that are still level, the worst has the highest sample at the largest size at which all of them were run. If several have that sample, or there's no such size, it's the first listed of those.
- Inputs' names are compared exactly, and a report prints them as they are. If several are repeated, the failure gives the first one that repeats an earlier name.
