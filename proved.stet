// A function that takes a closure is proved for the closures that it's given. No size is run twice,
// so whatever counts a user's code returns, some table has the same ones. Passing any table makes
// the claims cover all such code, and not just the demo's.
import ./growth { Bound, BoundReport, Growth, GrowthReport, Plan, Spacing }

pub fn check_table(claimed: Growth, counts: Map<Int, Int>, plan: Plan) -> GrowthReport {
  growth.check(claimed, size => counts.get(size) else 0, plan)
}

pub fn bound_table(
  bound: Bound,
  counts: Map<Int, Int>,
  plan: Plan,
  spacing: Spacing,
) -> BoundReport {
  growth.check_bound(bound, size => counts.get(size) else 0, plan, spacing)
}
