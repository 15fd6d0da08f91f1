// Judges code in which some work only starts at a late size, as when an array's spare room runs out
// or a window first fits. Across that size, the counts seem to grow faster than they do on either
// side of it.

part of growth

// The sizes from a late start on may earn a claim a pass, or save it from being ruled out.
fn allow_for_late_start(verdict: Verdict, claimed: Growth, samples: [Sample]) -> Verdict {
  // Nothing else changes a verdict.
  claim result == verdict
    or claimed.covers(:linear)
      and verdict is :exceeded(_) | :inconclusive(_, _)
      and late_start(samples) is some(start)
      and if result is :holds(closest) {
        exact_growth_from(start, samples) == closest and claimed.covers(closest)
      } else {
        rules_out(verdict, claimed) and is_undecided(result, claimed)
      }

  if verdict is :holds(_) | :too_few_sizes { return verdict }

  // The counts before a late start are a straight line, which a flatter claim may not cover.
  if not claimed.covers(:linear) { return verdict }
  start = late_start(samples) else return verdict
  if exact_growth_from(start, samples) is some(exact) and claimed.covers(exact) {
    return :holds(exact)
  }

  if not rules_out(verdict, claimed) { return verdict }
  from = max(start, last_lasting_leap(claimed, samples) else 0)
  rest = plot(samples).filter(point => point.size >= from)
  if not can_fit(rest) { return verdict }

  // What the work skipped before it started is like a setup cost below zero, which makes it seem to
  // gain for a while. Any gain is within the noise of erratic counts, so that doesn't excuse those.
  is_excused = not rules_out(judge_stretch(claimed, rest), claimed)
    or (is_gain_doubtful(claimed, rest) and not fit(claimed, rest).is_erratic)

  if is_excused { undecided(claimed) } else { verdict }
}

// The size at which the counts first leave the straight line that they've been on since size 2, if
// they go above it. To show a line, it takes enough sizes to compare, or two that count nothing.
fn late_start(samples: [Sample]) -> Count? {
  counted = samples.filter(sample => sample.size >= 2)
  [first, second, ..] = counted else return none
  start = try counted.first_where(sample => not bend(first, second, sample).is_zero())
  early = counted.filter(sample => sample.size < start.size)

  // A steep line that starts from almost nothing is a leap, and the late work may be a second.
  if not leaps(:any, :linear, early).is_empty() { return none }
  is_line =
    can_fit(early.map(sample => to_point(sample))) or (first.steps == 0 and second.steps == 0)

  if is_line and bend(first, second, start).sign() > 0 { start.size } else { none }
}

// The curve of the polynomial that the samples from this size on lie on, if there are enough of
// them to compare.
fn exact_growth_from(start: Count, samples: [Sample]) -> Growth? {
  rest = samples.filter(sample => sample.size >= start)
  if can_fit(rest.map(sample => to_point(sample))) { exact_growth(rest) } else { none }
}
