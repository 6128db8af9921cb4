// The Haar transform of a series, which is all that the store keeps.
//
// Time is halved again and again, from the whole span down to single seconds. The transform is the
// total of all the readings, and for each span its left half's total minus its right half's. A
// span's total and its difference give back both halves' totals exactly. Seconds past the end of
// the series count as zeros, so a series grows without its tree changing shape.
//
// A series has two layers, and each has such a transform. One is the readings, with 0 for a missing
// second. The other is 1 for a missing second and 0 for a recorded one, so its totals are counts.
// It has differences only above the edges of a gap, and none at all if nothing is missing.
import io
import ./damage { Damage }

// With 32-bit readings, this is the longest series whose totals all fit in 64 bits.
pub const max_length = 1 << 32

pub type Reading = i32
pub type Second = Int where 0 <= it <= max_length

pub type Layer = readings | missing

// What's known of a series without reading any difference.
pub data Summary { length: Second = 0, total: Int = 0, missing: Second = 0 }

pub fn Summary.total_in(self, layer: Layer) -> Int {
  match layer {
    :readings => @total
    :missing => @missing
  }
}

// The seconds from `start` up to, but not including, `end`.
pub data Span { start: Second, end: Second } where start < end

pub const all_time = Span { start: 0, end: max_length }

// No two spans that are halved have the same middle, so it identifies a span's difference.
pub fn Span.middle(self) -> Second { @start + (@end - @start) / 2 }

pub fn Span.left(self) -> Span {
  proved require @end - @start > 1

  Span { start: @start, end: @middle() }
}

pub fn Span.right(self) -> Span { Span { start: @middle(), end: @end } }

pub fn Span.overlaps(self, other: Span) -> Bool { @start < other.end and other.start < @end }

fn Span.covers(self, other: Span) -> Bool { @start <= other.start and other.end <= @end }

fn Span.can_total(self, layer: Layer, total: Int) -> Bool {
  seconds = @end - @start
  match layer {
    :readings => seconds * -2_147_483_648 <= total <= seconds * 2_147_483_647
    :missing => 0 <= total <= seconds
  }
}

// Where the differences are kept. One that was never set is zero.
pub port Differences {
  get(layer: Layer, span: Span) -> Int fails io.Error | Damage
  set(layer: Layer, span: Span, difference: Int) fails io.Error | Damage

  // This is false only if every difference within the span is zero. The span's own can't tell,
  // since detail can cancel out.
  may_have_detail(layer: Layer, span: Span) -> Bool fails io.Error | Damage
}

// The true total of some seconds of a series, in which a missing second is none. The claims are
// stated in these terms.
pub spec fn total_of(layer: Layer, series: [Reading?], start: Int, end: Int) -> Int {
  claim if start <= end {
    (end - start) * -(1 << 31) <= result <= (end - start) * ((1 << 31) - 1)
  }

  claim if start <= end and layer == :missing { 0 <= result <= end - start }
  claim if series.size <= start { result == 0 }

  range_list(start, end).sum(second => value_at(layer, series, second))
}

pub spec fn value_at(layer: Layer, series: [Reading?], second: Int) -> Int {
  if second < 0 or second >= series.size { return 0 }
  match layer {
    :readings => series[second] else 0
    :missing => if series[second] is none { 1 } else { 0 }
  }
}

pub spec fn difference_of(layer: Layer, series: [Reading?], span: Span) -> Int {
  total_of(layer, series, span.start, span.middle())
    - total_of(layer, series, span.middle(), span.end)
}

// Each read worked, and gave the difference of `series`. This and the next are all that's assumed
// of the storage.
pub spec fn was_read_from(series: [Reading?]) -> Bool {
  Differences.get never failed
    and every Differences.get(layer, span) returned difference {
      difference == difference_of(layer, series, span)
    }
}

// Each look for detail worked, and missed none that `series` has.
pub spec fn was_told_of(series: [Reading?]) -> Bool {
  Differences.may_have_detail never failed
    and every Differences.may_have_detail(layer, whole) returned answer {
      answer or every span: Span {
        if is_halved_within(span, whole) { difference_of(layer, series, span) == 0 }
      }
    }
}

// Returns the totals of a span's halves, or none if no series has this total and difference.
fn halves(layer: Layer, span: Span, total: Int, difference: Int) -> (Int, Int)? {
  proved require span.end - span.start > 1
  claim if result is some((left, right)) { left + right == total and left - right == difference }

  twice_left = try total.checked_add(difference)
  left = twice_left / 2
  right = try total.checked_sub(left)
  if twice_left % 2 != 0 { return none }
  if not span.left().can_total(layer, left) or not span.right().can_total(layer, right) {
    return none
  }

  (left, right)
}

pub fn read_halves(layer: Layer, span: Span, total: Int) -> (Int, Int) {
  proved require span.end - span.start > 1

  halves(layer, span, total, Differences.get(layer, span))
    else fail Damage.levels_disagree(span.middle())
}

// Sets each of `totals` to the total of all the seconds before its mark. `earlier` is the total of
// those before the span.
fn total_up_to(
  layer: Layer,
  span: Span,
  total: Int,
  earlier: Int,
  marks: [Second],
  edit totals: [Int],
) {
  proved require marks.size == totals.size and marks.is_sorted()
  proved require every mark in marks { span.start <= mark < span.end }
  claim before Differences.get(read, opened) { read == layer and is_halved_within(opened, span) }
  claim before Differences.get(_, opened) {
    any mark in marks { opened.start < mark < opened.end }
  }

  claim every series: List<Reading?> {
    if was_read_from(series)
        and total == total_of(layer, series, span.start, span.end)
        and earlier == total_of(layer, series, 0, span.start) {
      succeeds and every i in 0..marks.size { totals[i] == total_of(layer, series, 0, marks[i]) }
    }
  }

  last = marks.last() else return

  // Where nothing is missing, that needn't be counted any further.
  if last == span.start or (layer is :missing and total == 0) {
    totals.fill(earlier)
    return
  }

  (left, right) = read_halves(layer, span, total)
  cut = marks.partition_point(mark => mark < span.middle())
  total_up_to(layer, span.left(), left, earlier, marks[..cut], edit totals[..cut])
  total_up_to(layer, span.right(), right, earlier + left, marks[cut..], edit totals[cut..])
}

// Returns the total between each edge and the next. Edges one second apart give the readings.
pub fn totals_between(layer: Layer, summary: Summary, edges: [Second]) -> List<Int> {
  require edges.size > 0, edges.is_sorted()
  claim if succeeds { result.size == edges.size - 1 }

  // Every total is exact.
  claim every series: List<Reading?> {
    if summarizes(summary, series) and was_read_from(series) {
      succeeds and every i in 0..edges.size - 1 {
        result[i] == total_of(layer, series, edges[i], edges[i + 1])
      }
    }
  }

  // A difference is read only if an edge falls inside its span, and isn't the series' end.
  claim before Differences.get(_, span) {
    any edge in edges { span.start < edge < span.end and edge < summary.length }
  }

  claim before Differences.get(read, span) { read == layer and is_halved_within(span, all_time) }

  // The total up to the series' end is in the summary, however oddly that end falls.
  var running = List.filled(edges.size, summary.total_in(layer))
  inside = edges.partition_point(edge => edge < summary.length)
  total_up_to(layer, all_time, summary.total_in(layer), 0, edges[..inside], edit running[..inside])
  prove every series: List<Reading?> {
    if summarizes(summary, series) and was_read_from(series) {
      every i in 0..edges.size { running[i] == total_of(layer, series, 0, edges[i]) }
    }
  }

  List.filled_by(edges.size - 1, i => running[i + 1] - running[i])
}

// A query takes it on trust that all of the total lies before the series' end. This follows the
// end down the tree, and fails if any half that's past it has a total.
pub fn check_end(layer: Layer, summary: Summary) {
  // A sound series always passes.
  claim every series: List<Reading?> {
    if summarizes(summary, series) and was_read_from(series) { succeeds }
  }

  var span = all_time, total = summary.total_in(layer)
  if summary.length == 0 and total != 0 { fail Damage.levels_disagree(0) }
  while span.start < summary.length < span.end {
    invariant every series: List<Reading?> {
      if summarizes(summary, series) and was_read_from(series) {
        total == total_of(layer, series, span.start, span.end)
      }
    }

    (left, right) = read_halves(layer, span, total)
    if span.middle() >= summary.length and right != 0 {
      fail Damage.levels_disagree(summary.length)
    }

    (span, total) = if span.middle() < summary.length {
      (span.right(), right)
    } else {
      (span.left(), left)
    }
  }
}

// Fails unless both layers can be halved all the way down, and no missing second has a reading.
pub fn check_levels(summary: Summary) {
  // A sound series always passes.
  claim every series: List<Reading?> {
    if summarizes(summary, series) and was_read_from(series) and was_told_of(series) { succeeds }
  }

  check_span(all_time, summary.total, summary.missing, summary.length)
}

fn check_span(span: Span, total: Int, missing: Int, length: Second) {
  claim every series: List<Reading?> {
    if total == total_of(:readings, series, span.start, span.end)
        and missing == total_of(:missing, series, span.start, span.end)
        and was_read_from(series)
        and was_told_of(series) {
      succeeds
    }
  }

  if span.start >= length { return }
  seconds = span.end - span.start
  if missing == seconds and total != 0 { fail Damage.levels_disagree(span.start) }
  if seconds == 1 { return }
  if missing == 0 and not Differences.may_have_detail(:missing, span) {
    return check_readings(span, total, length)
  }

  // A long gap has no pages, and needn't be gone through a second at a time.
  if missing == seconds
      and not Differences.may_have_detail(:readings, span)
      and not Differences.may_have_detail(:missing, span) {
    return
  }

  (left, right) = read_halves(:readings, span, total)
  (left_missing, right_missing) = read_halves(:missing, span, missing)
  check_span(span.left(), left, left_missing, length)
  check_span(span.right(), right, right_missing, length)
}

fn check_readings(span: Span, total: Int, length: Second) {
  claim every series: List<Reading?> {
    if total == total_of(:readings, series, span.start, span.end) and was_read_from(series) {
      succeeds
    }
  }

  if span.start >= length or span.end - span.start == 1 { return }
  (left, right) = read_halves(:readings, span, total)
  check_readings(span.left(), left, length)
  check_readings(span.right(), right, length)
}

// Puts `values` in the seconds of `stretch` that fall in the span, and returns its new total.
fn rewrite(layer: Layer, span: Span, total: Int, stretch: Span, values: [Reading]) -> Int {
  proved require stretch.end == stretch.start + values.size
  claim before Differences.get(read, opened) { read == layer and is_halved_within(opened, span) }
  claim before Differences.set(written, changed, _) {
    written == layer and is_halved_within(changed, span)
  }

  claim before Differences.set(_, changed, _) { changed.overlaps(stretch) }
  claim every Differences.set(written, changed, _) returned _ {
    written == layer and changed.end <= span.end
  }

  claim before Differences.get(_, opened) {
    span.start <= opened.start
      and every Differences.set(_, changed, _) returned _ { changed.end <= opened.start }
  }

  claim every was: List<Reading?>, now: List<Reading?> {
    if is_corrected(layer, was, now, stretch.start, values)
        and total == total_of(layer, was, span.start, span.end)
        and was_read_from(was)
        and Differences.set never failed {
      succeeds and result == total_of(layer, now, span.start, span.end) and was_written_from(now)
    }
  }

  claim every part: Span {
    if succeeds and is_halved_within(part, span) and part.overlaps(stretch) {
      Differences.set(layer: layer, span: part) returned _
    }
  }

  if not span.overlaps(stretch) { return total }
  if span.end - span.start == 1 { return values[span.start - stretch.start] }

  (old_left, old_right) = read_halves(layer, span, total)
  left = rewrite(layer, span.left(), old_left, stretch, values)
  right = rewrite(layer, span.right(), old_right, stretch, values)
  Differences.set(layer, span, left - right)
  left + right
}

// Puts `values` in a layer from `start` on, which may lengthen it, and returns its new total.
pub fn write(layer: Layer, summary: Summary, start: Second, values: [Reading]) -> Int {
  require start <= summary.length, start + values.size <= max_length

  // Only the differences above and within the stretch are written.
  claim before Differences.set(_, span, _) { span.start < start + values.size and start < span.end }

  // Only spans of the tree are used, so the storage can tell them apart by their middles.
  claim before Differences.get(read, span) { read == layer and is_halved_within(span, all_time) }
  claim before Differences.set(written, span, _) {
    written == layer and is_halved_within(span, all_time)
  }

  claim every Differences.set(written, _, _) returned _ { written == layer }

  // Nothing is read back once it's written, so all that's read is the old series'.
  claim before Differences.get(_, span) {
    every Differences.set(_, changed, _) returned _ { changed != span }
  }

  // What's written is the corrected series' transform, and every difference that changes is
  // written.
  claim every was: List<Reading?>, now: List<Reading?> {
    if is_corrected(layer, was, now, start, values)
        and summarizes(summary, was)
        and was_read_from(was)
        and Differences.set never failed {
      succeeds and result == total_of(layer, now, 0, max_length) and was_written_from(now)
    }
  }

  claim every was: List<Reading?>, now: List<Reading?>, span: Span {
    if succeeds
        and is_corrected(layer, was, now, start, values)
        and is_halved_within(span, all_time) {
      difference_of(layer, now, span) == difference_of(layer, was, span)
        or Differences.set(layer: layer, span: span) returned _
    }
  }

  if values.is_empty() { return summary.total_in(layer) }
  stretch = Span { start, end: start + values.size }
  rewrite(layer, all_time, summary.total_in(layer), stretch, values)
}

// Puts `value` in the seconds of `stretch` that fall in the span, and returns its new total.
fn refill(layer: Layer, span: Span, total: Int, stretch: Span, value: Reading) -> Int {
  claim before Differences.get(read, opened) { read == layer and is_halved_within(opened, span) }
  claim before Differences.set(written, changed, _) {
    written == layer and is_halved_within(changed, span)
  }

  claim before Differences.set(_, changed, _) { changed.overlaps(stretch) }
  claim every Differences.set(written, changed, _) returned _ {
    written == layer and changed.end <= span.end
  }

  claim before Differences.get(_, opened) { span.start <= opened.start and is_unwritten(opened) }
  claim before Differences.may_have_detail(read, opened) {
    read == layer and span.start <= opened.start and is_unwritten(opened)
  }

  claim every was: List<Reading?>, now: List<Reading?> {
    if is_filled(layer, was, now, stretch, value)
        and total == total_of(layer, was, span.start, span.end)
        and was_read_from(was)
        and Differences.may_have_detail never failed
        and Differences.set never failed {
      succeeds and result == total_of(layer, now, span.start, span.end) and was_written_from(now)
    }
  }

  claim every part: Span, was: List<Reading?> {
    if succeeds and was_told_of(was) and is_halved_within(part, span) and part.overlaps(stretch) {
      Differences.set(layer: layer, span: part) returned _
        or (stretch.covers(part) and difference_of(layer, was, part) == 0)
    }
  }

  if not span.overlaps(stretch) { return total }
  seconds = span.end - span.start
  if seconds == 1 { return value }
  if stretch.covers(span) and not Differences.may_have_detail(layer, span) {
    return seconds * value
  }

  (old_left, old_right) = read_halves(layer, span, total)
  left = refill(layer, span.left(), old_left, stretch, value)
  right = refill(layer, span.right(), old_right, stretch, value)
  Differences.set(layer, span, left - right)
  left + right
}

// Gives every second of a stretch the same value in a layer, and returns its new total. The time
// that it takes depends on the detail that's there, and not on the stretch's length.
pub fn fill(layer: Layer, summary: Summary, stretch: Span, value: Reading) -> Int {
  // These are the same promises as for `write`.
  claim before Differences.set(_, span, _) { span.overlaps(stretch) }
  claim before Differences.get(read, span) { read == layer and is_halved_within(span, all_time) }
  claim before Differences.set(written, span, _) {
    written == layer and is_halved_within(span, all_time)
  }

  claim before Differences.get(read, span) {
    read == layer and every Differences.set(_, changed, _) returned _ { changed != span }
  }

  claim every Differences.set(written, _, _) returned _ { written == layer }
  claim before Differences.may_have_detail(read, span) { read == layer and is_unwritten(span) }
  claim every was: List<Reading?>, now: List<Reading?> {
    if is_filled(layer, was, now, stretch, value)
        and summarizes(summary, was)
        and was_read_from(was)
        and was_told_of(was)
        and Differences.set never failed {
      succeeds and result == total_of(layer, now, 0, max_length) and was_written_from(now)
    }
  }

  claim every was: List<Reading?>, now: List<Reading?>, span: Span {
    if succeeds
        and is_filled(layer, was, now, stretch, value)
        and was_told_of(was)
        and is_halved_within(span, all_time) {
      difference_of(layer, now, span) == difference_of(layer, was, span)
        or Differences.set(layer: layer, span: span) returned _
    }
  } by {
    if is_halved_within(span, all_time) { halves_are_equal(span, all_time, 32) }
  }

  refill(layer, all_time, summary.total_in(layer), stretch, value)
}

// All that has been written so far lies before this span.
spec fn is_unwritten(span: Span) -> Bool {
  every Differences.set(_, changed, _) returned _ { changed.end <= span.start }
}

// In this layer, `now` has `value` throughout the stretch, and is the same as `was` elsewhere.
pub spec fn is_filled(
  layer: Layer,
  was: [Reading?],
  now: [Reading?],
  stretch: Span,
  value: Int,
) -> Bool {
  every second in 0..max_length {
    value_at(layer, now, second)
      == if stretch.start <= second < stretch.end { value } else { value_at(layer, was, second) }
  }
}

pub spec fn was_written_from(series: [Reading?]) -> Bool {
  every Differences.set(layer, span, difference) returned _ {
    difference == difference_of(layer, series, span)
  }
}

// In this layer, `now` has `values` from `start` on, and is the same as `was` everywhere else.
pub spec fn is_corrected(
  layer: Layer,
  was: [Reading?],
  now: [Reading?],
  start: Int,
  values: [Reading],
) -> Bool {
  every second in 0..max_length {
    value_at(layer, now, second)
      == if start <= second < start + values.size {
        Int(values[second - start])
      } else {
        value_at(layer, was, second)
      }
  }
}

// Halving `whole` again and again reaches `span`, which is long enough to have a difference.
pub spec fn is_halved_within(span: Span, whole: Span) -> Bool {
  opaque

  claim if result { whole.start <= span.start and span.end <= whole.end }
  claim if result { span.end - span.start > 1 }
  decreases whole.end - whole.start

  if whole.end - whole.start == 1 { return false }
  span == whole or is_halved_within(span, whole.left()) or is_halved_within(span, whole.right())
}

pub proof fn spans_never_share_a_middle(a: Span, b: Span, whole: Span) {
  require is_halved_within(a, whole), is_halved_within(b, whole), a != b
  claim a.middle() != b.middle()
  decreases whole.end - whole.start

  if is_halved_within(a, whole.left()) and is_halved_within(b, whole.left()) {
    spans_never_share_a_middle(a, b, whole.left())
  }

  if is_halved_within(a, whole.right()) and is_halved_within(b, whole.right()) {
    spans_never_share_a_middle(a, b, whole.right())
  }
}

proof fn other_totals_stay(
  layer: Layer,
  was: [Reading?],
  now: [Reading?],
  start: Int,
  values: [Reading],
  from: Int,
  to: Int,
) {
  about is_corrected(layer, was, now, start, values), total_of(layer, now, from, to)
  claim if is_corrected(layer, was, now, start, values)
      and 0 <= from
      and to <= max_length
      and (to <= start or start + values.size <= from or values.is_empty()) {
    total_of(layer, now, from, to) == total_of(layer, was, from, to)
  }
}

proof fn totals_once_filled(
  layer: Layer,
  was: [Reading?],
  now: [Reading?],
  stretch: Span,
  value: Int,
  from: Int,
  to: Int,
) {
  about is_filled(layer, was, now, stretch, value), total_of(layer, now, from, to)
  claim if is_filled(layer, was, now, stretch, value)
      and 0 <= from
      and to <= max_length
      and (to <= stretch.start or stretch.end <= from) {
    total_of(layer, now, from, to) == total_of(layer, was, from, to)
  }

  claim if is_filled(layer, was, now, stretch, value)
      and stretch.start <= from <= to <= stretch.end {
    total_of(layer, now, from, to) == (to - from) * value
  }
}

proof fn halves_are_equal(span: Span, whole: Span, levels: Int) {
  require is_halved_within(span, whole), 0 <= levels <= 32, whole.end - whole.start == 1 << levels
  claim span.middle() - span.start == span.end - span.middle()
  decreases levels

  if is_halved_within(span, whole.left()) { halves_are_equal(span, whole.left(), levels - 1) }
  if is_halved_within(span, whole.right()) { halves_are_equal(span, whole.right(), levels - 1) }
}

// A count of none or all says what each second is, and missing seconds add nothing to a total.
pub proof fn counts_settle_seconds(series: [Reading?], start: Int, end: Int) {
  claim if total_of(:missing, series, start, end) == 0 {
    every second in start..end { value_at(:missing, series, second) == 0 }
  }

  claim if total_of(:missing, series, start, end) == end - start {
    total_of(:readings, series, start, end) == 0
      and every second in start..end { value_at(:missing, series, second) == 1 }
  }
}

pub spec fn summarizes(summary: Summary, series: [Reading?]) -> Bool {
  summary.length == series.size
    and summary.total == total_of(:readings, series, 0, max_length)
    and summary.missing == total_of(:missing, series, 0, max_length)
}

proof fn totals_add_up(layer: Layer, series: [Reading?], start: Int, middle: Int, end: Int) {
  about total_of(layer, series, start, middle), total_of(layer, series, start, end)
  claim if start <= middle <= end {
    total_of(layer, series, start, middle) + total_of(layer, series, middle, end)
      == total_of(layer, series, start, end)
  }
}
