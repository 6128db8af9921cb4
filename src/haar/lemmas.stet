// Facts that the proofs need. One that has an `about` line is used wherever those terms appear.
part of haar

// A span's total is the sum of its halves', and a range's is the difference of two running totals.
// Every walk down the tree relies on this.
proof fn totals_add_up(layer: Layer, series: [Reading?], start: Int, middle: Int, end: Int) {
  about total_of(layer, series, start, middle), total_of(layer, series, start, end)
  claim if start <= middle <= end {
    total_of(layer, series, start, middle) + total_of(layer, series, middle, end)
      == total_of(layer, series, start, end)
  }
}

// A correction changes no total outside its stretch, so `rewrite` can pass over those spans.
proof fn other_totals_stay(
  layer: Layer,
  was: [Reading?],
  now: [Reading?],
  start: Int,
  values: [Reading],
  from: Int,
  to: Int,
) {
  about is_corrected(layer, was, now, start, values), total_of(layer, now, from, to)
  claim if is_corrected(layer, was, now, start, values)
      and 0 <= from
      and to <= max_length
      and (to <= start or start + values.size <= from or values.is_empty()) {
    total_of(layer, now, from, to) == total_of(layer, was, from, to)
  }
}

// The same goes for `refill`, which also works out a total inside its stretch by multiplying.
proof fn totals_once_filled(
  layer: Layer,
  was: [Reading?],
  now: [Reading?],
  stretch: Span,
  value: Int,
  from: Int,
  to: Int,
) {
  about is_filled(layer, was, now, stretch, value), total_of(layer, now, from, to)
  claim if is_filled(layer, was, now, stretch, value)
      and 0 <= from
      and to <= max_length
      and (to <= stretch.start or stretch.end <= from) {
    total_of(layer, now, from, to) == total_of(layer, was, from, to)
  }

  claim if is_filled(layer, was, now, stretch, value)
      and stretch.start <= from <= to <= stretch.end {
    total_of(layer, now, from, to) == (to - from) * value
  }
}

// A count of none or all says what each second is, and missing seconds add nothing to a total. So
// listing gaps and adjusting can stop at such a span.
pub proof fn counts_settle_seconds(series: [Reading?], start: Int, end: Int) {
  claim if total_of(:missing, series, start, end) == 0 {
    every second in start..end { value_at(:missing, series, second) == 0 }
  }

  claim if total_of(:missing, series, start, end) == end - start {
    total_of(:readings, series, start, end) == 0
      and every second in start..end { value_at(:missing, series, second) == 1 }
  }
}

// Both halves of a span of the tree are the same length. So a span that's filled with one value has
// a difference of zero, and `fill` needn't write one that's zero already.
proof fn halves_are_equal(span: Span, whole: Span, levels: Int) {
  require is_halved_within(span, whole), 0 <= levels <= 32, whole.end - whole.start == 1 << levels
  claim span.middle() - span.start == span.end - span.middle()
  decreases levels

  if is_halved_within(span, whole.left()) { halves_are_equal(span, whole.left(), levels - 1) }
  if is_halved_within(span, whole.right()) { halves_are_equal(span, whole.right(), levels - 1) }
}

// No other proof uses this. It's why the storage may keep a difference under its span's middle.
pub proof fn spans_never_share_a_middle(a: Span, b: Span, whole: Span) {
  require is_halved_within(a, whole), is_halved_within(b, whole), a != b
  claim a.middle() != b.middle()
  decreases whole.end - whole.start

  if is_halved_within(a, whole.left()) and is_halved_within(b, whole.left()) {
    spans_never_share_a_middle(a, b, whole.left())
  }

  if is_halved_within(a, whole.right()) and is_halved_within(b, whole.right()) {
    spans_never_share_a_middle(a, b, whole.right())
  }
}
