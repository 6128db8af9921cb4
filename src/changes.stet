// Changes to a series, in terms of writes to its two layers.
//
// In the claims, `was` and `now` are the series before and after a change.
import ./haar { Differences, Layer, Reading, Second, Span, Summary, summarizes }

// Some seconds in a row, as the two layers hold them.
pub type Recording { pub readonly readings: List<Reading> = [], marks: List<Reading> = [] }
  // The marks take no memory unless a second is missing.
  claim @marks.is_empty() or @marks.size == @readings.size
  claim every i, mark in @marks { mark == 0 or (mark == 1 and @readings[i] == 0) }

pub fn Recording.new() -> Recording { Recording {} }

pub fn Recording.size(self) -> Size { @readings.size }

pub spec fn Recording.at(self, i: Int) -> Reading? {
  if @marks.get(i) == 1 { none } else { @readings.get(i) }
}

// Adds a second, which is none if it's missing.
pub fn Recording.push(edit self, second: Reading?) {
  claim @size() == (old self).size() + 1 and @at(@size() - 1) == second
  claim every i in 0..(old self).size() { @at(i) == (old self).at(i) }

  if second is none or not @marks.is_empty() {
    @marks.grow_to(@size(), 0)
    @marks.push(if second is none { 1 } else { 0 })
  }

  @readings.push(second else 0)
}

// Puts a recording in the series from `start` on, and returns the new summary.
pub fn record(summary: Summary, start: Second, recording: Recording) -> Summary {
  require start <= summary.length, start + recording.size() <= haar.max_length

  // Only the differences above and within the stretch are written.
  claim before Differences.set(_, span, _) {
    span.start < start + recording.size() and start < span.end
  }

  claim before Differences.get(layer, span) { is_unwritten(layer, span) }

  // Each second becomes the recording's, whether that's a reading or missing, and no other changes.
  claim every was: List<Reading?>, now: List<Reading?> {
    if is_recorded(was, now, start, recording) and storage_held(summary, was) {
      succeeds and summarizes(result, now) and haar.was_written_from(now)
    }
  }

  claim every was: List<Reading?>, now: List<Reading?>, layer: Layer, span: Span {
    if succeeds and is_recorded(was, now, start, recording) and storage_held(summary, was) {
      is_up_to_date(was, now, layer, span)
    }
  }

  prove every was: List<Reading?>, now: List<Reading?> {
    if is_recorded(was, now, start, recording) and summary.length == was.size {
      haar.is_corrected(:readings, was, now, start, recording.readings)
        and if recording.marks.is_empty() and start < summary.length {
          recording.size() == 0
            or haar.is_filled(:missing, was, now, Span { start, end: start + recording.size() }, 0)
        } else {
          haar.is_corrected(:missing, was, now, start, recording.marks)
        }
    }
  }

  if recording.size() == 0 { return summary }
  stretch = Span { start, end: start + recording.size() }
  total = haar.write(:readings, summary, start, recording.readings)

  // A recording with no marks still has to clear any that it covers.
  missing = if recording.marks.is_empty() and start < summary.length {
    haar.fill(:missing, summary, stretch, 0)
  } else {
    haar.write(:missing, summary, start, recording.marks)
  }

  Summary { length: max(summary.length, stretch.end), total, missing }
}

// Makes some seconds missing, which may lengthen the series, and returns the new summary.
pub fn erase(summary: Summary, start: Second, end: Second) -> Summary {
  require start <= summary.length, start <= end

  // Only the differences above and within the stretch are written.
  claim before Differences.set(_, span, _) { span.start < end and start < span.end and start < end }
  claim before Differences.get(layer, span) { is_unwritten(layer, span) }

  // Each second of the stretch becomes missing, and no other changes.
  claim every was: List<Reading?>, now: List<Reading?> {
    if is_erased(was, now, start, end) and storage_held(summary, was) {
      succeeds and summarizes(result, now) and haar.was_written_from(now)
    }
  }

  claim every was: List<Reading?>, now: List<Reading?>, layer: Layer, span: Span {
    if succeeds and is_erased(was, now, start, end) and storage_held(summary, was) {
      is_up_to_date(was, now, layer, span)
    }
  }

  if start == end { return summary }
  stretch = Span { start, end }
  Summary {
    length: max(summary.length, end),
    total: haar.fill(:readings, summary, stretch, 0),
    missing: haar.fill(:missing, summary, stretch, 1),
  }
}

// What's added to each reading. The lowest reading isn't one, since it has no opposite.
pub type Amount = Int where -2_147_483_647 <= it <= 2_147_483_647

// The first second whose adjusted reading wouldn't be a reading.
pub data OutOfRange { second: Second }

pub fn OutOfRange.message(self) -> Text {
  "the reading at second {@second} wouldn't stay between {i32.min_value()} and {i32.max_value()}"
}

// Adds an amount to each reading of a stretch, and returns the new summary. Missing seconds stay
// missing. If it fails, some differences may have been written, and mustn't be committed.
pub fn adjust(summary: Summary, start: Second, end: Second, amount: Amount) -> Summary {
  require start <= end <= summary.length

  if start == end or amount == 0 { return summary }
  adjustment = Adjustment { stretch: Span { start, end }, amount }
  Summary { ..summary, total: adjustment.apply(haar.all_time, summary.total, summary.missing) }
}

data Adjustment { stretch: Span, amount: Amount }

// Adjusts the readings that fall in the span, and returns its new total. Between the edges of the
// stretch and of its gaps no difference changes, but only the readings themselves can show that
// each will still fit.
fn Adjustment.apply(self, span: Span, total: Int, missing: Int) -> Int {
  seconds = span.end - span.start
  if not span.overlaps(@stretch) or missing == seconds { return total }
  if seconds == 1 {
    return i32.of(total + @amount) else fail OutOfRange { second: span.start }
  }

  (old_left, old_right) = haar.read_halves(:readings, span, total)
  (left_missing, right_missing) = if missing == 0 {
    (0, 0)
  } else {
    haar.read_halves(:missing, span, missing)
  }

  left = @apply(span.left(), old_left, left_missing)
  right = @apply(span.right(), old_right, right_missing)
  Differences.set(:readings, span, left - right)
  left + right
}

spec fn is_recorded(was: [Reading?], now: [Reading?], start: Int, recording: Recording) -> Bool {
  end = start + recording.size()
  now.size == max(was.size, end) and every second in 0..now.size {
    if start <= second < end {
      now[second] == recording.at(second - start)
    } else {
      is_kept(was, now, second)
    }
  }
}

spec fn is_erased(was: [Reading?], now: [Reading?], start: Int, end: Int) -> Bool {
  now.size == max(was.size, end) and every second in 0..now.size {
    if start <= second < end { now[second] is none } else { is_kept(was, now, second) }
  }
}

spec fn is_kept(was: [Reading?], now: [Reading?], second: Int) -> Bool {
  0 <= second < min(was.size, now.size) and now[second] == was[second]
}

// All that was read is the old series', and no write failed.
spec fn storage_held(summary: Summary, was: [Reading?]) -> Bool {
  summarizes(summary, was)
    and haar.was_read_from(was)
    and haar.was_told_of(was)
    and Differences.set never failed
}

// Nothing is read back once it's written, so the storage does give the old series' differences.
spec fn is_unwritten(layer: Layer, span: Span) -> Bool {
  every Differences.set(written, changed, _) returned _ { written != layer or changed != span }
}

// If the span is one of the tree's, and the change alters its difference, that has been written.
spec fn is_up_to_date(was: [Reading?], now: [Reading?], layer: Layer, span: Span) -> Bool {
  not haar.is_halved_within(span, haar.all_time)
    or haar.difference_of(layer, now, span) == haar.difference_of(layer, was, span)
    or Differences.set(layer: layer, span: span) returned _
}
