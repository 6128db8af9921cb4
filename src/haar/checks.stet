// Checks that the stored differences are those of some series.
part of haar

// A query takes it on trust that all of the total lies before the series' end. This follows the
// end down the tree, and fails if any half that's past it has a total.
pub fn check_end(layer: Layer, summary: Summary) {
  // A sound series always passes.
  claim every series: List<Reading?> {
    if summarizes(summary, series) and was_read_from(series) { succeeds }
  }

  var span = all_time, total = summary.total_in(layer)
  if summary.length == 0 and total != 0 { fail Damage.levels_disagree(0) }
  while span.start < summary.length < span.end {
    invariant every series: List<Reading?> {
      if summarizes(summary, series) and was_read_from(series) {
        total == total_of(layer, series, span.start, span.end)
      }
    }

    (left, right) = read_halves(layer, span, total)
    if span.middle() >= summary.length and right != 0 {
      fail Damage.levels_disagree(summary.length)
    }

    (span, total) = if span.middle() < summary.length {
      (span.right(), right)
    } else {
      (span.left(), left)
    }
  }
}

// Fails unless both layers can be halved all the way down, and no missing second has a reading.
pub fn check_levels(summary: Summary) {
  // A sound series always passes.
  claim every series: List<Reading?> {
    if summarizes(summary, series) and was_read_from(series) and was_told_of(series) { succeeds }
  }

  check_span(all_time, summary.total, summary.missing, summary.length)
}

// Goes down both layers together, until one of them has no more to say.
fn check_span(span: Span, total: Int, missing: Int, length: Second) {
  claim every series: List<Reading?> {
    if total == total_of(:readings, series, span.start, span.end)
        and missing == total_of(:missing, series, span.start, span.end)
        and was_read_from(series)
        and was_told_of(series) {
      succeeds
    }
  }

  if span.start >= length { return }
  seconds = span.end - span.start
  if missing == seconds and total != 0 { fail Damage.levels_disagree(span.start) }
  if seconds == 1 { return }
  if missing == 0 and not Differences.may_have_detail(:missing, span) {
    return check_readings(span, total, length)
  }

  // A long gap has no pages, and needn't be gone through a second at a time.
  if missing == seconds
      and not Differences.may_have_detail(:readings, span)
      and not Differences.may_have_detail(:missing, span) {
    return
  }

  (left, right) = read_halves(:readings, span, total)
  (left_missing, right_missing) = read_halves(:missing, span, missing)
  check_span(span.left(), left, left_missing, length)
  check_span(span.right(), right, right_missing, length)
}

// `check_span` would give the same answer for a span in which nothing is missing. But most of a
// series is like that, and this is faster, since it leaves out the second layer.
fn check_readings(span: Span, total: Int, length: Second) {
  claim every series: List<Reading?> {
    if total == total_of(:readings, series, span.start, span.end) and was_read_from(series) {
      succeeds
    }
  }

  if span.start >= length or span.end - span.start == 1 { return }
  (left, right) = read_halves(:readings, span, total)
  check_readings(span.left(), left, length)
  check_readings(span.right(), right, length)
}
