// Changes to a stretch of one layer. `write` gives each second a value of its own, and `fill` gives
// them all the same one. They make the same promises, and so do their walks, `rewrite` and
// `refill`. The one difference is that a fill passes over the spans that have no detail.
part of haar

// Puts `values` in a layer from `start` on, which may lengthen it, and returns its new total.
pub fn write(layer: Layer, summary: Summary, start: Second, values: [Reading]) -> Int {
  require start <= summary.length, start + values.size <= max_length

  // Only the differences above and within the stretch are written.
  claim before Differences.set(written, span, _) {
    written == layer and is_over(span, start, start + values.size)
  }

  claim has_written_only(layer, all_time)

  // Nothing is read back once it's written, so all that's read is the old series'.
  claim before Differences.get(read, span) { read == layer and is_still_to_come(span, all_time) }
  claim Differences.may_have_detail never called

  // What's written is the new series' transform, and every difference that changes is written.
  claim every was: List<Reading?>, now: List<Reading?> {
    if is_corrected(layer, was, now, start, values) and storage_held(summary, was) {
      succeeds and has_become(layer, now, all_time, result)
    }
  }

  claim every was: List<Reading?>, now: List<Reading?>, span: Span {
    if succeeds and is_corrected(layer, was, now, start, values) and was_told_of(was) {
      is_up_to_date(was, now, layer, span)
    }
  }

  if values.is_empty() { return summary.total_in(layer) }
  stretch = Span { start, end: start + values.size }
  rewrite(layer, all_time, summary.total_in(layer), stretch, values)
}

// Gives every second of a stretch the same value in a layer, and returns its new total. The time
// that it takes depends on the detail that's there, and not on the stretch's length.
pub fn fill(layer: Layer, summary: Summary, stretch: Span, value: Reading) -> Int {
  claim before Differences.set(written, span, _) {
    written == layer and is_over(span, stretch.start, stretch.end)
  }

  claim has_written_only(layer, all_time)
  claim before Differences.get(read, span) { read == layer and is_still_to_come(span, all_time) }
  claim before Differences.may_have_detail(read, span) {
    read == layer and is_still_to_come(span, all_time)
  }

  claim every was: List<Reading?>, now: List<Reading?> {
    if is_filled(layer, was, now, stretch, value) and storage_held(summary, was) {
      succeeds and has_become(layer, now, all_time, result)
    }
  }

  claim every was: List<Reading?>, now: List<Reading?>, span: Span {
    if succeeds and is_filled(layer, was, now, stretch, value) and was_told_of(was) {
      is_up_to_date(was, now, layer, span)
    }
  } by {
    if is_halved_within(span, all_time) { halves_are_equal(span, all_time, 32) }
  }

  refill(layer, all_time, summary.total_in(layer), stretch, value)
}

// Puts `values` in the seconds of `stretch` that fall in the span, and returns its new total.
fn rewrite(layer: Layer, span: Span, total: Int, stretch: Span, values: [Reading]) -> Int {
  proved require stretch.end == stretch.start + values.size
  claim before Differences.set(written, changed, _) {
    written == layer and is_halved_within(changed, span) and changed.overlaps(stretch)
  }

  claim has_written_only(layer, span)
  claim before Differences.get(read, opened) { read == layer and is_still_to_come(opened, span) }
  claim Differences.may_have_detail never called
  claim every was: List<Reading?>, now: List<Reading?> {
    if is_corrected(layer, was, now, stretch.start, values) and is_at(layer, was, span, total) {
      succeeds and has_become(layer, now, span, result)
    }
  }

  claim every part: Span {
    if succeeds and is_halved_within(part, span) and part.overlaps(stretch) {
      Differences.set(layer: layer, span: part) returned _
    }
  }

  if not span.overlaps(stretch) { return total }
  if span.end - span.start == 1 { return values[span.start - stretch.start] }

  (old_left, old_right) = read_halves(layer, span, total)
  left = rewrite(layer, span.left(), old_left, stretch, values)
  right = rewrite(layer, span.right(), old_right, stretch, values)
  Differences.set(layer, span, left - right)
  left + right
}

// Puts `value` in the seconds of `stretch` that fall in the span, and returns its new total.
fn refill(layer: Layer, span: Span, total: Int, stretch: Span, value: Reading) -> Int {
  claim before Differences.set(written, changed, _) {
    written == layer and is_halved_within(changed, span) and changed.overlaps(stretch)
  }

  claim has_written_only(layer, span)
  claim before Differences.get(read, opened) { read == layer and is_still_to_come(opened, span) }
  claim before Differences.may_have_detail(read, opened) {
    read == layer and is_still_to_come(opened, span)
  }

  claim every was: List<Reading?>, now: List<Reading?> {
    if is_filled(layer, was, now, stretch, value) and is_at(layer, was, span, total) {
      succeeds and has_become(layer, now, span, result)
    }
  }

  claim every part: Span, was: List<Reading?> {
    if succeeds and is_halved_within(part, span) and part.overlaps(stretch) and was_told_of(was) {
      Differences.set(layer: layer, span: part) returned _
        or (stretch.covers(part) and difference_of(layer, was, part) == 0)
    }
  }

  if not span.overlaps(stretch) { return total }
  seconds = span.end - span.start
  if seconds == 1 { return value }
  if stretch.covers(span) and not Differences.may_have_detail(layer, span) {
    return seconds * value
  }

  (old_left, old_right) = read_halves(layer, span, total)
  left = refill(layer, span.left(), old_left, stretch, value)
  right = refill(layer, span.right(), old_right, stretch, value)
  Differences.set(layer, span, left - right)
  left + right
}
