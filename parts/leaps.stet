// Finds where the counts leap far past what a claim predicts.

part of growth

// No curve fits across a cliff. So a claim is judged by the plotted samples that follow it, and is
// broken unless they're enough to show that the counts have settled.
fn judge_from_last_leap(claimed: Growth, samples: [Sample], plotted: [Point]) -> Verdict {
  spec settled = points_from_last_cliff(claimed, samples, plotted)

  // The claims on `judge_stretch` cover the verdict, unless the counts leap again.
  claim if not can_fit(settled) {
    result == :exceeded(none)
  } else if judge_stretch(claimed, settled) is :holds(_) and leaps_again(claimed, samples) {
    is_undecided(result, claimed)
  } else {
    result == judge_stretch(claimed, settled)
  }

  claim is_well_formed(result, claimed) and result is not :too_few_sizes
  claim if claimed is :exponential and can_fit(plotted) { result is not :exceeded(_) }

  cliff = last_cliff(claimed, samples) else 0
  points = plotted.filter(point => point.size >= cliff)

  // An exponential claim has no cliff, so it keeps every point. The proof is slow without this
  // step.
  prove if claimed is :exponential { identical(points, plotted) }
  if not can_fit(points) { return :exceeded(none) }
  verdict = judge_stretch(claimed, points)
  if verdict is :holds(_) and leaps_again(claimed, samples) { undecided(claimed) } else { verdict }
}

spec fn points_from_last_cliff(claimed: Growth, samples: [Sample], plotted: [Point]) -> [Point] {
  cliff = last_cliff(claimed, samples) else 0
  plotted.filter(point => point.size >= cliff)
}

// A cliff is a size at which the counts' ratio to the claimed curve leaps to over five times its
// highest so far, and stays there. That's how a fast path looks when it stops applying.
fn last_cliff(claimed: Growth, samples: [Sample]) -> Count? {
  points = large_samples(samples).map(sample => to_point(sample))
  if claimed is :exponential or points.size < 2 { return none }

  ratios = log_ratios(claimed, points)
  var cliff: Count? = none, highest = ratios[0]
  for i in 1..points.size {
    // Counts that were climbing already have to leap further, or a steep curve would be all cliffs.
    threshold = highest + cliff_factor.ln() + (highest - ratios[0])
    if ratios[i..].all(ratio => ratio > threshold + rounding_error) { cliff = points[i].size }
    highest = max(highest, ratios[i])
  }

  cliff
}

const cliff_factor = 5.0

// This is more than the logarithms can be off by, so a leap of exactly that factor isn't a cliff.
const rounding_error = 1e-12

// Whether a leap among the compared sizes follows an earlier one. One leap may be the end of a fast
// path, but work that keeps leaping is growing. Sizes 0 and 1 are left out, since code often has
// nothing to do at those.
fn leaps_again(claimed: Growth, samples: [Sample]) -> Bool {
  claim if claimed is :exponential { not result }

  late = leaps(claimed, large_samples(samples))
  last = late.last() else return false
  late.size > 1
    or leaps(claimed, samples.filter(sample => sample.size >= 2)).any(size => size < last)
}

// The sizes at which the count leaps to over five times what the claim predicts, and never falls
// back. Every cliff is one, but so is a second leap of the same height, or one that the claimed
// curve catches up with.
fn leaps(claimed: Growth, samples: [Sample]) -> List<Count> {
  claim if claimed is :exponential { result.is_empty() }

  points = samples.map(sample => to_point(sample))
  if claimed is :exponential or points.size < 2 { return [] }

  ratios = log_ratios(claimed, points)
  var sizes = List<Count>(), highest = ratios[0]
  for i in 1..points.size {
    predicted = points[i].log_steps - ratios[i] + highest
    if points[i..].all(point => point.log_steps > predicted + cliff_factor.ln() + rounding_error) {
      // The first count after nothing may catch just the start of the work, so this is one leap.
      if i >= 2 and points[i - 2].steps == 0 and sizes.last() == points[i - 1].size {
        _ = sizes.pop()
      }

      sizes.push(points[i].size)
    }

    highest = max(highest, ratios[i])
  }

  sizes
}
