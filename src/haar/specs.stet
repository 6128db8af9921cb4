// The terms in which the claims are stated. A series is a list here, with none for a missing
// second.
part of haar

pub spec fn value_at(layer: Layer, series: [Reading?], second: Int) -> Int {
  if second < 0 or second >= series.size { return 0 }
  match layer {
    :readings => series[second] else 0
    :missing => if series[second] is none { 1 } else { 0 }
  }
}

// The true total of the seconds from `start` up to `end`.
pub spec fn total_of(layer: Layer, series: [Reading?], start: Int, end: Int) -> Int {
  claim if start <= end {
    (end - start) * -(1 << 31) <= result <= (end - start) * ((1 << 31) - 1)
  }

  claim if start <= end and layer == :missing { 0 <= result <= end - start }
  claim if series.size <= start { result == 0 }

  range_list(start, end).sum(second => value_at(layer, series, second))
}

pub spec fn difference_of(layer: Layer, series: [Reading?], span: Span) -> Int {
  total_of(layer, series, span.start, span.middle())
    - total_of(layer, series, span.middle(), span.end)
}

pub spec fn summarizes(summary: Summary, series: [Reading?]) -> Bool {
  summary.length == series.size
    and summary.total == total_of(:readings, series, 0, max_length)
    and summary.missing == total_of(:missing, series, 0, max_length)
}

// Halving `whole` again and again reaches `span`, which is long enough to have a difference.
pub spec fn is_halved_within(span: Span, whole: Span) -> Bool {
  opaque

  claim if result { whole.start <= span.start and span.end <= whole.end }
  claim if result { span.end - span.start > 1 }
  decreases whole.end - whole.start

  if whole.end - whole.start == 1 { return false }
  span == whole or is_halved_within(span, whole.left()) or is_halved_within(span, whole.right())
}

// In this layer, `now` has `values` from `start` on, and is the same as `was` everywhere else.
pub spec fn is_corrected(
  layer: Layer,
  was: [Reading?],
  now: [Reading?],
  start: Int,
  values: [Reading],
) -> Bool {
  every second in 0..max_length {
    value_at(layer, now, second)
      == if start <= second < start + values.size {
        Int(values[second - start])
      } else {
        value_at(layer, was, second)
      }
  }
}

// In this layer, `now` has `value` throughout the stretch, and is the same as `was` elsewhere.
pub spec fn is_filled(
  layer: Layer,
  was: [Reading?],
  now: [Reading?],
  stretch: Span,
  value: Int,
) -> Bool {
  every second in 0..max_length {
    value_at(layer, now, second)
      == if stretch.start <= second < stretch.end { value } else { value_at(layer, was, second) }
  }
}

// Each read worked, and gave the difference of `series`. This and the next are all that's assumed
// of the storage.
pub spec fn was_read_from(series: [Reading?]) -> Bool {
  Differences.get never failed
    and every Differences.get(layer, span) returned difference {
      difference == difference_of(layer, series, span)
    }
}

// Each look for detail worked, and missed none that `series` has.
pub spec fn was_told_of(series: [Reading?]) -> Bool {
  Differences.may_have_detail never failed
    and every Differences.may_have_detail(layer, whole) returned answer {
      answer or every span: Span {
        if is_halved_within(span, whole) { difference_of(layer, series, span) == 0 }
      }
    }
}

pub spec fn was_written_from(series: [Reading?]) -> Bool {
  every Differences.set(layer, span, difference) returned _ {
    difference == difference_of(layer, series, span)
  }
}

// All that has been written so far lies before this span.
spec fn is_unwritten(span: Span) -> Bool {
  every Differences.set(_, changed, _) returned _ { changed.end <= span.start }
}
