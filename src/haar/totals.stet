// Totals between any seconds, from just the differences that they need.
part of haar

// Returns the total between each edge and the next. Edges one second apart give the readings.
pub fn totals_between(layer: Layer, summary: Summary, edges: [Second]) -> List<Int> {
  require edges.size > 0, edges.is_sorted()
  claim if succeeds { result.size == edges.size - 1 }

  // Every total is exact.
  claim every series: List<Reading?> {
    if summarizes(summary, series) and was_read_from(series) {
      succeeds and every i in 0..edges.size - 1 {
        result[i] == total_of(layer, series, edges[i], edges[i + 1])
      }
    }
  }

  // A difference is read only if an edge falls inside its span, and isn't the series' end.
  claim before Differences.get(_, span) {
    any edge in edges { span.start < edge < span.end and edge < summary.length }
  }

  claim before Differences.get(read, span) { read == layer and is_halved_within(span, all_time) }

  // The total up to the series' end is in the summary, however oddly that end falls.
  var running = List.filled(edges.size, summary.total_in(layer))
  inside = edges.partition_point(edge => edge < summary.length)
  total_up_to(layer, all_time, summary.total_in(layer), 0, edges[..inside], edit running[..inside])
  prove every series: List<Reading?> {
    if summarizes(summary, series) and was_read_from(series) {
      every i in 0..edges.size { running[i] == total_of(layer, series, 0, edges[i]) }
    }
  }

  List.filled_by(edges.size - 1, i => running[i + 1] - running[i])
}

// Sets each of `totals` to the total of all the seconds before its mark. `earlier` is the total of
// those before the span.
fn total_up_to(
  layer: Layer,
  span: Span,
  total: Int,
  earlier: Int,
  marks: [Second],
  edit totals: [Int],
) {
  proved require marks.size == totals.size and marks.is_sorted()
  proved require every mark in marks { span.start <= mark < span.end }
  claim before Differences.get(read, opened) { read == layer and is_halved_within(opened, span) }
  claim before Differences.get(_, opened) {
    any mark in marks { opened.start < mark < opened.end }
  }

  claim every series: List<Reading?> {
    if was_read_from(series)
        and total == total_of(layer, series, span.start, span.end)
        and earlier == total_of(layer, series, 0, span.start) {
      succeeds and every i in 0..marks.size { totals[i] == total_of(layer, series, 0, marks[i]) }
    }
  }

  last = marks.last() else return

  // Where nothing is missing, that needn't be counted any further.
  if last == span.start or (layer is :missing and total == 0) {
    totals.fill(earlier)
    return
  }

  (left, right) = read_halves(layer, span, total)
  cut = marks.partition_point(mark => mark < span.middle())
  total_up_to(layer, span.left(), left, earlier, marks[..cut], edit totals[..cut])
  total_up_to(layer, span.right(), right, earlier + left, marks[cut..], edit totals[cut..])
}
