// Finds the runs of missing seconds, by halving only the spans whose count doesn't settle them.
import ./haar { Differences, Reading, Second, Span, Summary, summarizes, total_of, was_read_from }

// Gives each unbroken run of missing seconds in a range, in order, and cut at the range's ends.
pub fn each_gap<E>(summary: Summary, start: Second, end: Second, visit: fn(Span) fails E) {
  proved require start <= end <= summary.length

  // Each gap is a whole run of missing seconds when it's given, whatever goes wrong later.
  claim before give(gap, _) {
    every series: List<Reading?> {
      if summarizes(summary, series) and was_read_from(series) { is_gap(series, gap, start, end) }
    }
  }

  // They come in order, and no two touch.
  claim before give(gap, _) {
    every give(earlier, _) returned _ { earlier.end < gap.start }
  }

  // No missing second is left out, unless the storage or `visit` lets it down.
  claim every series: List<Reading?> {
    if summarizes(summary, series) and was_read_from(series) and give never failed {
      succeeds and were_given(series, start, end)
    }
  }

  // A difference is read only if its span reaches into the range, and is partly missing.
  claim before Differences.get(layer, span) {
    layer == :missing and span.start < end and start < span.end and every series: List<Reading?> {
      if summarizes(summary, series) and was_read_from(series) { is_mixed(series, span) }
    }
  }

  if start == end { return }
  search = Search { range: Span { start, end }, length: summary.length }
  since = search.walk(haar.all_time, summary.missing, start, visit)
  if since < end { give(Span { start: since, end }, visit) }
}

// The seconds to look through, in a series of this length.
data Search { range: Span, length: Second }

// Gives the gaps that end at a recorded second of the span. `since` is the second after the latest
// recorded one so far, where the next gap would start, and this returns its new value.
fn Search.walk<E>(
  self,
  span: Span,
  missing: Int,
  since: Second,
  visit: fn(Span) fails E,
) -> Second {
  proved require 0 <= missing <= span.end - span.start and @range.end <= @length
  proved require @range.start <= since <= @reach(span.start)
  claim if succeeds { since <= result <= @reach(span.end) }
  claim if succeeds { give never failed }
  claim before give(gap, _) {
    since <= gap.start and every give(earlier, _) returned _ { earlier.end < gap.start }
  }

  claim every give(gap, _) returned _ { fails or gap.end < result }
  claim before give(gap, _) {
    every series: List<Reading?> {
      if @is_at(series, span, missing, since) and was_read_from(series) {
        is_gap(series, gap, @range.start, @range.end)
      }
    }
  }

  claim every series: List<Reading?> {
    if @is_at(series, span, missing, since) and was_read_from(series) and give never failed {
      succeeds
        and is_open_run(series, @range.start, result, @reach(span.end))
        and were_given(series, since, result)
    }
  }

  claim before Differences.get(layer, opened) {
    layer == :missing and opened.overlaps(@range) and every series: List<Reading?> {
      if series.size == @length
          and missing == total_of(:missing, series, span.start, span.end)
          and was_read_from(series) {
        is_mixed(series, opened)
      }
    }
  }

  prove every series: List<Reading?> {
    if series.size == @length and missing == total_of(:missing, series, span.start, span.end) {
      (missing != 0 or every second in span.start..span.end { not is_missing(series, second) })
        and (missing != min(span.end, @length) - span.start
          or every second in span.start..min(span.end, @length) { is_missing(series, second) })
    }
  } by {
    haar.counts_settle_seconds(series, span.start, min(span.end, @length))
  }

  if not span.overlaps(@range) or missing == min(span.end, @length) - span.start { return since }
  if missing == 0 {
    if since < span.start { give(Span { start: since, end: span.start }, visit) }
    return min(span.end, @range.end)
  }

  (left, right) = haar.read_halves(:missing, span, missing)
  @walk(span.right(), right, @walk(span.left(), left, since, visit), visit)
}

// The range's nearest second, or its end.
spec fn Search.reach(self, second: Int) -> Int { max(@range.start, min(second, @range.end)) }

// The walk through `series` has got to this span.
spec fn Search.is_at(self, series: [Reading?], span: Span, missing: Int, since: Int) -> Bool {
  series.size == @length
    and missing == total_of(:missing, series, span.start, span.end)
    and is_open_run(series, @range.start, since, @reach(span.start))
}

spec fn is_missing(series: [Reading?], second: Int) -> Bool {
  0 <= second < series.size and series[second] is none
}

// Every second from `start` to `end` is missing, and the run goes back no further within the range.
spec fn is_open_run(series: [Reading?], range_start: Int, start: Int, end: Int) -> Bool {
  (start == range_start or not is_missing(series, start - 1))
    and every second in start..end { is_missing(series, second) }
}

spec fn is_gap(series: [Reading?], gap: Span, range_start: Int, range_end: Int) -> Bool {
  range_start <= gap.start
    and gap.end <= range_end
    and is_open_run(series, range_start, gap.start, gap.end)
    and (gap.end == range_end or not is_missing(series, gap.end))
}

spec fn were_given(series: [Reading?], start: Int, end: Int) -> Bool {
  every second in start..end {
    not is_missing(series, second) or any give(gap, _) returned _ { gap.start <= second < gap.end }
  }
}

// Of the span's seconds that the series has, some are missing and some aren't.
spec fn is_mixed(series: [Reading?], span: Span) -> Bool {
  0 < total_of(:missing, series, span.start, span.end) < min(span.end, series.size) - span.start
}

// A claim can't name a closure's calls, so every gap goes through here.
fn give<E>(gap: Span, visit: fn(Span) fails E) { visit(gap) }
