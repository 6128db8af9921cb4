// Changes to a stretch of one layer.
part of haar

// Puts `values` in a layer from `start` on, which may lengthen it, and returns its new total.
pub fn write(layer: Layer, summary: Summary, start: Second, values: [Reading]) -> Int {
  require start <= summary.length, start + values.size <= max_length

  // Only the differences above and within the stretch are written.
  claim before Differences.set(_, span, _) { span.start < start + values.size and start < span.end }

  // Only spans of the tree are used, so the storage can tell them apart by their middles.
  claim before Differences.get(read, span) { read == layer and is_halved_within(span, all_time) }
  claim before Differences.set(written, span, _) {
    written == layer and is_halved_within(span, all_time)
  }

  claim every Differences.set(written, _, _) returned _ { written == layer }

  // Nothing is read back once it's written, so all that's read is the old series'.
  claim before Differences.get(_, span) {
    every Differences.set(_, changed, _) returned _ { changed != span }
  }

  // What's written is the corrected series' transform, and every difference that changes is
  // written.
  claim every was: List<Reading?>, now: List<Reading?> {
    if is_corrected(layer, was, now, start, values)
        and summarizes(summary, was)
        and was_read_from(was)
        and Differences.set never failed {
      succeeds and result == total_of(layer, now, 0, max_length) and was_written_from(now)
    }
  }

  claim every was: List<Reading?>, now: List<Reading?>, span: Span {
    if succeeds
        and is_corrected(layer, was, now, start, values)
        and is_halved_within(span, all_time) {
      difference_of(layer, now, span) == difference_of(layer, was, span)
        or Differences.set(layer: layer, span: span) returned _
    }
  }

  if values.is_empty() { return summary.total_in(layer) }
  stretch = Span { start, end: start + values.size }
  rewrite(layer, all_time, summary.total_in(layer), stretch, values)
}

// Gives every second of a stretch the same value in a layer, and returns its new total. The time
// that it takes depends on the detail that's there, and not on the stretch's length.
pub fn fill(layer: Layer, summary: Summary, stretch: Span, value: Reading) -> Int {
  // These are the same promises as for `write`.
  claim before Differences.set(_, span, _) { span.overlaps(stretch) }
  claim before Differences.get(read, span) { read == layer and is_halved_within(span, all_time) }
  claim before Differences.set(written, span, _) {
    written == layer and is_halved_within(span, all_time)
  }

  claim before Differences.get(read, span) {
    read == layer and every Differences.set(_, changed, _) returned _ { changed != span }
  }

  claim every Differences.set(written, _, _) returned _ { written == layer }
  claim before Differences.may_have_detail(read, span) { read == layer and is_unwritten(span) }
  claim every was: List<Reading?>, now: List<Reading?> {
    if is_filled(layer, was, now, stretch, value)
        and summarizes(summary, was)
        and was_read_from(was)
        and was_told_of(was)
        and Differences.set never failed {
      succeeds and result == total_of(layer, now, 0, max_length) and was_written_from(now)
    }
  }

  claim every was: List<Reading?>, now: List<Reading?>, span: Span {
    if succeeds
        and is_filled(layer, was, now, stretch, value)
        and was_told_of(was)
        and is_halved_within(span, all_time) {
      difference_of(layer, now, span) == difference_of(layer, was, span)
        or Differences.set(layer: layer, span: span) returned _
    }
  } by {
    if is_halved_within(span, all_time) { halves_are_equal(span, all_time, 32) }
  }

  refill(layer, all_time, summary.total_in(layer), stretch, value)
}

// Puts `values` in the seconds of `stretch` that fall in the span, and returns its new total.
fn rewrite(layer: Layer, span: Span, total: Int, stretch: Span, values: [Reading]) -> Int {
  proved require stretch.end == stretch.start + values.size
  claim before Differences.get(read, opened) { read == layer and is_halved_within(opened, span) }
  claim before Differences.set(written, changed, _) {
    written == layer and is_halved_within(changed, span)
  }

  claim before Differences.set(_, changed, _) { changed.overlaps(stretch) }
  claim every Differences.set(written, changed, _) returned _ {
    written == layer and changed.end <= span.end
  }

  claim before Differences.get(_, opened) {
    span.start <= opened.start
      and every Differences.set(_, changed, _) returned _ { changed.end <= opened.start }
  }

  claim every was: List<Reading?>, now: List<Reading?> {
    if is_corrected(layer, was, now, stretch.start, values)
        and total == total_of(layer, was, span.start, span.end)
        and was_read_from(was)
        and Differences.set never failed {
      succeeds and result == total_of(layer, now, span.start, span.end) and was_written_from(now)
    }
  }

  claim every part: Span {
    if succeeds and is_halved_within(part, span) and part.overlaps(stretch) {
      Differences.set(layer: layer, span: part) returned _
    }
  }

  if not span.overlaps(stretch) { return total }
  if span.end - span.start == 1 { return values[span.start - stretch.start] }

  (old_left, old_right) = read_halves(layer, span, total)
  left = rewrite(layer, span.left(), old_left, stretch, values)
  right = rewrite(layer, span.right(), old_right, stretch, values)
  Differences.set(layer, span, left - right)
  left + right
}

// Puts `value` in the seconds of `stretch` that fall in the span, and returns its new total.
fn refill(layer: Layer, span: Span, total: Int, stretch: Span, value: Reading) -> Int {
  claim before Differences.get(read, opened) { read == layer and is_halved_within(opened, span) }
  claim before Differences.set(written, changed, _) {
    written == layer and is_halved_within(changed, span)
  }

  claim before Differences.set(_, changed, _) { changed.overlaps(stretch) }
  claim every Differences.set(written, changed, _) returned _ {
    written == layer and changed.end <= span.end
  }

  claim before Differences.get(_, opened) { span.start <= opened.start and is_unwritten(opened) }
  claim before Differences.may_have_detail(read, opened) {
    read == layer and span.start <= opened.start and is_unwritten(opened)
  }

  claim every was: List<Reading?>, now: List<Reading?> {
    if is_filled(layer, was, now, stretch, value)
        and total == total_of(layer, was, span.start, span.end)
        and was_read_from(was)
        and Differences.may_have_detail never failed
        and Differences.set never failed {
      succeeds and result == total_of(layer, now, span.start, span.end) and was_written_from(now)
    }
  }

  claim every part: Span, was: List<Reading?> {
    if succeeds and was_told_of(was) and is_halved_within(part, span) and part.overlaps(stretch) {
      Differences.set(layer: layer, span: part) returned _
        or (stretch.covers(part) and difference_of(layer, was, part) == 0)
    }
  }

  if not span.overlaps(stretch) { return total }
  seconds = span.end - span.start
  if seconds == 1 { return value }
  if stretch.covers(span) and not Differences.may_have_detail(layer, span) {
    return seconds * value
  }

  (old_left, old_right) = read_halves(layer, span, total)
  left = refill(layer, span.left(), old_left, stretch, value)
  right = refill(layer, span.right(), old_right, stretch, value)
  Differences.set(layer, span, left - right)
  left + right
}
