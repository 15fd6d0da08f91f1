# Notes

## Open questions
- **What is the budget counted in?** SPEC.md doesn't say. It's counted in the steps that the user's function returns, and not in time, so that a check gives the same answer on every machine. A run's cost is only known once it's over, so the last run may overspend.
- **Is a tie inconclusive even when both curves are on the same side of the claim?** SPEC.md makes no exception, so it is. The report's text says when either curve would keep the claim, or either would break it.

## Rules that must always hold
1. An explicit bound is judged exactly. One step too many is a violation, and a count that meets the bound isn't, however large the numbers are.
2. The violation that I'm shown is the first one that was measured.
3. My code is never run at another size once the budget is spent, or at a size outside my plan. Nor does a check give up while it has budget and sizes left, unless it has found a violation of my bound.
4. An amortized check shows me the first operation that the credit can't pay for. Later savings never excuse it, and a sequence that's always paid for passes.
5. When two curves fit about equally well, I'm told that it's inconclusive, and which two they are.
6. A growth claim never passes when the counts fit a steeper curve best, or when too little was measured to tell.
