// Changes to a series, in terms of writes to its two layers.
//
// In the claims, `was` and `now` are the series before and after a change.
import ./haar {
  Differences, Layer, Reading, Second, Span, Summary, is_over, is_up_to_date, storage_held,
  summarizes, total_of,
}

// Some seconds in a row, as the two layers hold them.
pub type Recording { pub readonly readings: List<Reading> = [], marks: List<Reading> = [] }
  // The marks take no memory unless a second is missing.
  claim @marks.is_empty() or @marks.size == @readings.size
  claim every i, mark in @marks { mark == 0 or (mark == 1 and @readings[i] == 0) }

pub fn Recording.new() -> Recording { Recording {} }

pub fn Recording.size(self) -> Size { @readings.size }

pub spec fn Recording.at(self, i: Int) -> Reading? {
  if @marks.get(i) == 1 { none } else { @readings.get(i) }
}

// Adds a second, which is none if it's missing.
pub fn Recording.push(edit self, second: Reading?) {
  claim @size() == (old self).size() + 1 and @at(@size() - 1) == second
  claim every i in 0..(old self).size() { @at(i) == (old self).at(i) }

  if second is none or not @marks.is_empty() {
    @marks.grow_to(@size(), 0)
    @marks.push(if second is none { 1 } else { 0 })
  }

  @readings.push(second else 0)
}

// Puts a recording in the series from `start` on, and returns the new summary.
pub fn record(summary: Summary, start: Second, recording: Recording) -> Summary {
  require start <= summary.length, start + recording.size() <= haar.max_length

  // Only the differences above and within the stretch are written.
  claim before Differences.set(_, span, _) {
    span.start < start + recording.size() and start < span.end
  }

  claim before Differences.get(layer, span) { is_unwritten(layer, span) }

  // Each second becomes the recording's, whether that's a reading or missing, and no other changes.
  claim every was: List<Reading?>, now: List<Reading?> {
    if is_recorded(was, now, start, recording) and storage_held(summary, was) {
      succeeds and summarizes(result, now) and haar.was_written_from(now)
    }
  }

  claim every was: List<Reading?>, now: List<Reading?>, layer: Layer, span: Span {
    if succeeds and is_recorded(was, now, start, recording) and storage_held(summary, was) {
      is_up_to_date(was, now, layer, span)
    }
  }

  prove every was: List<Reading?>, now: List<Reading?> {
    if is_recorded(was, now, start, recording) and summary.length == was.size {
      haar.is_corrected(:readings, was, now, start, recording.readings)
        and if recording.marks.is_empty() and start < summary.length {
          recording.size() == 0
            or haar.is_filled(:missing, was, now, Span { start, end: start + recording.size() }, 0)
        } else {
          haar.is_corrected(:missing, was, now, start, recording.marks)
        }
    }
  }

  if recording.size() == 0 { return summary }
  stretch = Span { start, end: start + recording.size() }
  total = haar.write(:readings, summary, start, recording.readings)

  // A recording with no marks still has to clear any that it covers.
  missing = if recording.marks.is_empty() and start < summary.length {
    haar.fill(:missing, summary, stretch, 0)
  } else {
    haar.write(:missing, summary, start, recording.marks)
  }

  Summary { length: max(summary.length, stretch.end), total, missing }
}

// Makes some seconds missing, which may lengthen the series, and returns the new summary.
pub fn erase(summary: Summary, start: Second, end: Second) -> Summary {
  require start <= summary.length, start <= end

  // Only the differences above and within the stretch are written.
  claim before Differences.set(_, span, _) { span.start < end and start < span.end and start < end }
  claim before Differences.get(layer, span) { is_unwritten(layer, span) }

  // Each second of the stretch becomes missing, and no other changes.
  claim every was: List<Reading?>, now: List<Reading?> {
    if is_erased(was, now, start, end) and storage_held(summary, was) {
      succeeds and summarizes(result, now) and haar.was_written_from(now)
    }
  }

  claim every was: List<Reading?>, now: List<Reading?>, layer: Layer, span: Span {
    if succeeds and is_erased(was, now, start, end) and storage_held(summary, was) {
      is_up_to_date(was, now, layer, span)
    }
  }

  if start == end { return summary }
  stretch = Span { start, end }
  Summary {
    length: max(summary.length, end),
    total: haar.fill(:readings, summary, stretch, 0),
    missing: haar.fill(:missing, summary, stretch, 1),
  }
}

// What's added to each reading. The lowest reading isn't one, since it has no opposite.
pub type Amount = Int where -2_147_483_647 <= it <= 2_147_483_647

// The first second whose adjusted reading wouldn't be a reading.
pub data OutOfRange { second: Second }

pub fn OutOfRange.message(self) -> Text {
  "the reading at second {@second} wouldn't stay between {i32.min_value()} and {i32.max_value()}"
}

// Adds an amount to each reading of a stretch, and returns the new summary. Missing seconds stay
// missing. If it fails, some differences may have been written, and mustn't be committed.
pub fn adjust(summary: Summary, start: Second, end: Second, amount: Amount) -> Summary {
  require start <= end <= summary.length

  // Whatever the storage gives, the series keeps its end and its number of missing seconds.
  claim if succeeds {
    result.length == summary.length and result.missing == summary.missing
  }

  // Only the differences above and within the stretch are used, and only the readings' are written.
  claim before Differences.set(layer, span, _) {
    layer == :readings and is_over(span, start, end) and amount != 0
  }

  claim before Differences.get(layer, span) {
    is_over(span, start, end) and is_unwritten(layer, span)
  }

  // Each reading of the stretch gains the amount, and no other second changes. There's such a `now`
  // whenever all of those readings would fit.
  claim every was: List<Reading?>, now: List<Reading?> {
    if is_adjusted(was, now, start, end, amount) and storage_held(summary, was) {
      succeeds and summarizes(result, now) and haar.was_written_from(now)
    }
  }

  claim every was: List<Reading?>, now: List<Reading?>, layer: Layer, span: Span {
    if succeeds and is_adjusted(was, now, start, end, amount) and storage_held(summary, was) {
      is_up_to_date(was, now, layer, span)
    }
  }

  // Otherwise it's refused, so no reading wraps around or stops at a limit.
  claim every was: List<Reading?> {
    if storage_held(summary, was) {
      if would_fit(was, start, end, amount) { succeeds } else { fails OutOfRange }
    }
  }

  if start == end or amount == 0 { return summary }
  adjustment = Adjustment { stretch: Span { start, end }, amount }
  Summary { ..summary, total: adjustment.apply(haar.all_time, summary.total, summary.missing) }
}

data Adjustment { stretch: Span, amount: Amount }

// Adjusts the readings that fall in the span, and returns its new total. Between the edges of the
// stretch and of its gaps no difference changes, but only the readings themselves can show that
// each will still fit.
fn Adjustment.apply(self, span: Span, total: Int, missing: Int) -> Int {
  claim before Differences.set(layer, changed, _) {
    layer == :readings and haar.is_halved_within(changed, span) and changed.overlaps(@stretch)
  }

  claim haar.has_written_only(:readings, span)
  claim before Differences.get(_, opened) {
    haar.is_still_to_come(opened, span) and opened.overlaps(@stretch)
  }

  claim Differences.may_have_detail never called
  claim every was: List<Reading?>, now: List<Reading?> {
    if is_adjusted(was, now, @stretch.start, @stretch.end, @amount)
        and @is_at(was, span, total, missing) {
      succeeds and haar.has_become(:readings, now, span, result)
    }
  }

  claim every was: List<Reading?>, now: List<Reading?>, part: Span {
    if succeeds
        and is_adjusted(was, now, @stretch.start, @stretch.end, @amount)
        and @is_at(was, span, total, missing)
        and haar.is_halved_within(part, span) {
      haar.difference_of(:readings, now, part) == haar.difference_of(:readings, was, part)
        or Differences.set(layer: :readings, span: part) returned _
    }
  }

  claim every was: List<Reading?> {
    if @is_at(was, span, total, missing) {
      if would_fit(was, max(span.start, @stretch.start), min(span.end, @stretch.end), @amount) {
        succeeds
      } else {
        fails OutOfRange
      }
    }
  }

  prove every was: List<Reading?> {
    if total_of(:missing, was, span.start, span.end) == span.end - span.start {
      every second in span.start..span.end { haar.value_at(:missing, was, second) == 1 }
    }
  } by {
    haar.counts_settle_seconds(was, span.start, span.end)
  }

  seconds = span.end - span.start
  if not span.overlaps(@stretch) or missing == seconds { return total }
  if seconds == 1 {
    return i32.of(total + @amount) else fail OutOfRange { second: span.start }
  }

  (old_left, old_right) = haar.read_halves(:readings, span, total)
  (left_missing, right_missing) = if missing == 0 {
    (0, 0)
  } else {
    haar.read_halves(:missing, span, missing)
  }

  left = @apply(span.left(), old_left, left_missing)
  right = @apply(span.right(), old_right, right_missing)
  Differences.set(:readings, span, left - right)
  left + right
}

// The walk through `was` has got to this span, and the storage holds.
spec fn Adjustment.is_at(self, was: [Reading?], span: Span, total: Int, missing: Int) -> Bool {
  @stretch.end <= was.size
    and haar.is_at(:readings, was, span, total)
    and missing == total_of(:missing, was, span.start, span.end)
}

spec fn is_recorded(was: [Reading?], now: [Reading?], start: Int, recording: Recording) -> Bool {
  end = start + recording.size()
  now.size == max(was.size, end) and every second in 0..now.size {
    if start <= second < end {
      now[second] == recording.at(second - start)
    } else {
      is_kept(was, now, second)
    }
  }
}

spec fn is_erased(was: [Reading?], now: [Reading?], start: Int, end: Int) -> Bool {
  now.size == max(was.size, end) and every second in 0..now.size {
    if start <= second < end { now[second] is none } else { is_kept(was, now, second) }
  }
}

spec fn is_adjusted(was: [Reading?], now: [Reading?], start: Int, end: Int, amount: Int) -> Bool {
  now.size == was.size and every second in 0..now.size {
    if start <= second < end and was[second] is some(reading) {
      now[second] is some(adjusted) and adjusted == reading + amount
    } else {
      is_kept(was, now, second)
    }
  }
}

spec fn would_fit(was: [Reading?], start: Int, end: Int, amount: Int) -> Bool {
  every second in 0..was.size {
    if start <= second < end and was[second] is some(reading) {
      -(1 << 31) <= reading + amount < 1 << 31
    }
  }
}

// The opposite of an adjustment is an amount too, is never refused, and gives the old series back.
pub proof fn opposite_restores(
  was: [Reading?],
  now: [Reading?],
  start: Second,
  end: Second,
  amount: Amount,
) {
  require is_adjusted(was, now, start, end, amount)
  claim Amount.of(-amount) is not none and would_fit(now, start, end, -amount)
  claim is_adjusted(now, was, start, end, -amount)
}

// An adjustment changes no count, and no total of seconds that are missing or outside its stretch.
// So `Adjustment.apply` can pass over those spans.
proof fn totals_once_adjusted(
  layer: Layer,
  was: [Reading?],
  now: [Reading?],
  start: Int,
  end: Int,
  amount: Int,
  from: Int,
  to: Int,
) {
  about is_adjusted(was, now, start, end, amount), total_of(layer, now, from, to)
  claim if is_adjusted(was, now, start, end, amount)
      and (layer == :missing
        or amount == 0
        or start == end
        or to <= start
        or end <= from
        or every second in from..to { haar.value_at(:missing, was, second) == 1 }) {
    total_of(layer, now, from, to) == total_of(layer, was, from, to)
  }
}

spec fn is_kept(was: [Reading?], now: [Reading?], second: Int) -> Bool {
  0 <= second < min(was.size, now.size) and now[second] == was[second]
}

// Nothing is read back once it's written, so the storage does give the old series' differences.
spec fn is_unwritten(layer: Layer, span: Span) -> Bool {
  every Differences.set(written, changed, _) returned _ { written != layer or changed != span }
}
