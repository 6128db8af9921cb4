// The terms in which the claims are stated. A series is a list here, with none for a missing
// second.
part of haar

// What a layer has for a second, which is 0 past the end of the series.
pub spec fn value_at(layer: Layer, series: [Reading?], second: Int) -> Int {
  if second < 0 or second >= series.size { return 0 }
  match layer {
    :readings => series[second] else 0
    :missing => if series[second] is none { 1 } else { 0 }
  }
}

// The true total of the seconds from `start` up to `end`.
pub spec fn total_of(layer: Layer, series: [Reading?], start: Int, end: Int) -> Int {
  claim if start <= end {
    (end - start) * -(1 << 31) <= result <= (end - start) * ((1 << 31) - 1)
  }

  claim if start <= end and layer == :missing { 0 <= result <= end - start }
  claim if series.size <= start { result == 0 }

  range_list(start, end).sum(second => value_at(layer, series, second))
}

pub spec fn difference_of(layer: Layer, series: [Reading?], span: Span) -> Int {
  total_of(layer, series, span.start, span.middle())
    - total_of(layer, series, span.middle(), span.end)
}

pub spec fn summarizes(summary: Summary, series: [Reading?]) -> Bool {
  summary.length == series.size
    and summary.total == total_of(:readings, series, 0, max_length)
    and summary.missing == total_of(:missing, series, 0, max_length)
}

// Halving `whole` again and again reaches `span`, which is long enough to have a difference.
pub spec fn is_halved_within(span: Span, whole: Span) -> Bool {
  opaque

  claim if result { whole.start <= span.start and span.end <= whole.end }
  claim if result { span.end - span.start > 1 }
  decreases whole.end - whole.start

  if whole.end - whole.start == 1 { return false }
  span == whole or is_halved_within(span, whole.left()) or is_halved_within(span, whole.right())
}

// In this layer, `now` has `values` from `start` on, and is the same as `was` everywhere else.
pub spec fn is_corrected(
  layer: Layer,
  was: [Reading?],
  now: [Reading?],
  start: Int,
  values: [Reading],
) -> Bool {
  every second in 0..max_length {
    value_at(layer, now, second)
      == if start <= second < start + values.size {
        Int(values[second - start])
      } else {
        value_at(layer, was, second)
      }
  }
}

// In this layer, `now` has `value` throughout the stretch, and is the same as `was` elsewhere.
pub spec fn is_filled(
  layer: Layer,
  was: [Reading?],
  now: [Reading?],
  stretch: Span,
  value: Int,
) -> Bool {
  every second in 0..max_length {
    value_at(layer, now, second)
      == if stretch.start <= second < stretch.end { value } else { value_at(layer, was, second) }
  }
}

// Each read worked, and gave the difference of `series`. This and the next are all that's assumed
// of the storage.
pub spec fn was_read_from(series: [Reading?]) -> Bool {
  Differences.get never failed
    and every Differences.get(layer, span) returned difference {
      difference == difference_of(layer, series, span)
    }
}

// Each look for detail worked, and missed none that `series` has.
pub spec fn was_told_of(series: [Reading?]) -> Bool {
  Differences.may_have_detail never failed
    and every Differences.may_have_detail(layer, whole) returned answer {
      answer or every span: Span {
        if is_halved_within(span, whole) { difference_of(layer, series, span) == 0 }
      }
    }
}

// All that was read is the old series', and no write failed.
pub spec fn storage_held(summary: Summary, was: [Reading?]) -> Bool {
  summarizes(summary, was)
    and was_read_from(was)
    and was_told_of(was)
    and Differences.set never failed
}

// A walk through `was` has got to this span, which has this total, and the storage hasn't failed
// it.
pub spec fn is_at(layer: Layer, was: [Reading?], span: Span, total: Int) -> Bool {
  total == total_of(layer, was, span.start, span.end)
    and was_read_from(was)
    and Differences.may_have_detail never failed
    and Differences.set never failed
}

// Each write was of a difference of `series`.
pub spec fn was_written_from(series: [Reading?]) -> Bool {
  every Differences.set(layer, span, difference) returned _ {
    difference == difference_of(layer, series, span)
  }
}

// The span's new total, and every difference that was written, are those of `now`.
pub spec fn has_become(layer: Layer, now: [Reading?], span: Span, total: Int) -> Bool {
  total == total_of(layer, now, span.start, span.end) and was_written_from(now)
}

// Nothing has been written in another layer, or past the end of `whole`.
pub spec fn has_written_only(layer: Layer, whole: Span) -> Bool {
  every Differences.set(written, changed, _) returned _ {
    written == layer and changed.end <= whole.end
  }
}

// A walk through `whole` has yet to come to this span: all that it has written lies before it.
pub spec fn is_still_to_come(span: Span, whole: Span) -> Bool {
  is_halved_within(span, whole)
    and every Differences.set(_, changed, _) returned _ { changed.end <= span.start }
}

// The span is one of the tree's, and has some of the seconds from `start` up to `end`.
pub spec fn is_over(span: Span, start: Int, end: Int) -> Bool {
  is_halved_within(span, all_time) and max(span.start, start) < min(span.end, end)
}

// If the span is one of the tree's, and the change alters its difference, that has been written.
pub spec fn is_up_to_date(was: [Reading?], now: [Reading?], layer: Layer, span: Span) -> Bool {
  not is_halved_within(span, all_time)
    or difference_of(layer, now, span) == difference_of(layer, was, span)
    or Differences.set(layer: layer, span: span) returned _
}
