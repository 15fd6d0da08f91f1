// Finds where the counts leap far past what a claim predicts, and judges the claim by what follows.

part of growth

// No curve fits across a leap. So a claim is judged by the plotted samples that follow it, and is
// broken unless they're enough to show that the counts have settled.
fn judge_from_last_leap(claimed: Growth, samples: [Sample], plotted: [Point]) -> Verdict {
  spec settled = points_from_last_leap(claimed, samples, plotted)

  // The claims on `judge_stretch` cover the verdict, unless the counts leap again.
  claim if not can_fit(settled) {
    result == :exceeded(none)
  } else if judge_stretch(claimed, settled) is :holds(_) and leaps_again(claimed, samples) {
    is_undecided(result, claimed)
  } else {
    result == judge_stretch(claimed, settled)
  }

  claim is_well_formed(result, claimed) and result is not :too_few_sizes
  claim if claimed is :exponential and can_fit(plotted) { result is not :exceeded(_) }

  from = last_lasting_leap(claimed, samples) else 0
  points = plotted.filter(point => point.size >= from)

  // An exponential claim has no leaps, so it keeps every point. The proof is slow without this
  // step.
  prove if claimed is :exponential { identical(points, plotted) }
  if not can_fit(points) { return :exceeded(none) }
  verdict = judge_stretch(claimed, points)
  if verdict is :holds(_) and leaps_again(claimed, samples) { undecided(claimed) } else { verdict }
}

spec fn points_from_last_leap(claimed: Growth, samples: [Sample], plotted: [Point]) -> [Point] {
  from = last_lasting_leap(claimed, samples) else 0
  plotted.filter(point => point.size >= from)
}

// Only a leap that lasts starts a new stretch of sizes.
fn last_lasting_leap(claimed: Growth, samples: [Sample]) -> Count? {
  leaps(:lasting, claimed, large_samples(samples)).last()
}

// Whether a leap among the compared sizes follows an earlier one. One leap may be the end of a fast
// path, but work that keeps leaping is growing.
fn leaps_again(claimed: Growth, samples: [Sample]) -> Bool {
  claim if claimed is :exponential { not result }

  // The compared sizes are searched by themselves, since a leap is measured from the highest ratio
  // so far, and a setup cost can put that so high at the small sizes that it hides every leap.
  compared = leaps(:any, claimed, large_samples(samples))
  last = compared.last() else return false
  if compared.size > 1 { return true }

  // But the earlier leap may come before those sizes. Sizes 0 and 1 are left out, since code often
  // has nothing to do at those.
  leaps(:any, claimed, samples.filter(sample => sample.size >= 2)).any(size => size < last)
}

// In a leap, a count rises far past what the claim predicts from the highest ratio to its curve so
// far. The kinds differ in what has to follow.
type LeapKind =
  // No later count falls back, though the claimed curve may catch up.
  | any
  // The counts stay that far above the claimed curve, as when a fast path stops applying.
  | lasting

// The sizes at which the counts leap.
fn leaps(kind: LeapKind, claimed: Growth, samples: [Sample]) -> List<Count> {
  claim if claimed is :exponential { result.is_empty() }

  points = samples.map(sample => to_point(sample))
  if claimed is :exponential or points.size < 2 { return [] }

  ratios = log_ratios(claimed, points)
  var sizes = List<Count>(), highest = ratios[0]
  for i in 1..points.size {
    does_leap = match kind {
      :any => {
        predicted = points[i].log_steps - ratios[i] + highest
        points[i..].all(point => is_leap(predicted, point.log_steps))
      }

      // Counts that were climbing already have to leap further, or a steep curve would be all
      // leaps.
      :lasting => ratios[i..].all(ratio => is_leap(highest, ratio, further: highest - ratios[0]))
    }

    if does_leap {
      // The first count after nothing may catch just the start of the work, so this is one leap.
      if i >= 2 and points[i - 2].steps == 0 and sizes.last() == points[i - 1].size {
        _ = sizes.pop()
      }

      sizes.push(points[i].size)
    }

    highest = max(highest, ratios[i])
  }

  sizes
}

// Whether the last count has gained as much as a leap on all those up to half its size. It may have
// done that in several steps, none of which was a leap.
fn has_taken_off(claimed: Growth, points: [Point]) -> Bool {
  require can_fit(points)

  claim if claimed is :exponential { not result }

  if claimed is :exponential { return false }

  ratios = log_ratios(claimed, points)
  last = points.size - 1
  earlier = ratios.first_items(points.count(point => point.size <= points[last].size / 2))
  earlier.all(ratio => is_leap(ratio, ratios[last]))
}

// Whether `to` is over five times `from`, and `further` still. All three are logarithms.
fn is_leap(from: F64, to: F64, further: F64 = 0.0) -> Bool {
  to > from + leap_factor.ln() + further + rounding_error
}

const leap_factor = 5.0
