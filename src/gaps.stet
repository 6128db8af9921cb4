// Finds the runs of missing seconds, by halving only the spans whose count doesn't settle them.
import ./haar { Second, Span, Summary }

// Gives each unbroken run of missing seconds in a range, in order, and cut at the range's ends.
pub fn each_gap<E>(summary: Summary, start: Second, end: Second, visit: fn(Span) fails E) {
  proved require start <= end <= summary.length

  if start == end { return }
  search = Search { range: Span { start, end }, length: summary.length }
  since = search.walk(haar.all_time, summary.missing, start, visit)
  if since < end { give(Span { start: since, end }, visit) }
}

// The seconds to look through, in a series of this length.
data Search { range: Span, length: Second }

// Gives the gaps that end at a recorded second of the span. `since` is the second after the latest
// recorded one so far, where the next gap would start, and this returns its new value.
fn Search.walk<E>(
  self,
  span: Span,
  missing: Int,
  since: Second,
  visit: fn(Span) fails E,
) -> Second {
  proved require 0 <= missing <= span.end - span.start and @range.end <= @length

  if not span.overlaps(@range) or missing == min(span.end, @length) - span.start { return since }
  if missing == 0 {
    if since < span.start { give(Span { start: since, end: span.start }, visit) }
    return min(span.end, @range.end)
  }

  (left, right) = haar.read_halves(:missing, span, missing)
  @walk(span.right(), right, @walk(span.left(), left, since, visit), visit)
}

// A claim can't name a closure's calls, so every gap goes through here.
fn give<E>(gap: Span, visit: fn(Span) fails E) { visit(gap) }
