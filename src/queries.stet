// Totals and rows over a range of seconds, in terms of the transform's totals between edges.
import ./haar { Differences, Layer, Reading, Second, Summary, summarizes, total_of, was_read_from }

// A long query is answered this many rows at a time, so that it needs little memory.
const rows_per_batch = 4096

pub type Width = Int where it >= 1

// The total of the readings from `start` up to, but not including, `end`, and how many are missing.
pub data Row { start: Second, end: Second, total: Int, missing: Int = 0 }

pub fn Row.recorded(self) -> Int { @end - @start - @missing }

pub fn total(layer: Layer, summary: Summary, start: Second, end: Second) -> Int {
  proved require start <= end

  // The total is exact.
  claim every series: List<Reading?> {
    if summarizes(summary, series) and was_read_from(series) {
      succeeds and result == total_of(layer, series, start, end)
    }
  }

  // A difference is read only if the range covers some of its span's seconds, and not all.
  claim before Differences.get(read, span) {
    read == layer
      and start < end
      and (span.start < start < span.end or (span.start < end < span.end and end < summary.length))
  }

  if start == end { 0 } else { haar.totals_between(layer, summary, [start, end])[0] }
}

// Cuts a range into rows of `width` seconds, of which the last may be shorter. At a width of 1,
// each total is a reading.
pub fn each_row<E>(
  summary: Summary,
  start: Second,
  end: Second,
  width: Width,
  visit: fn(Row) fails E,
) {
  proved require start <= end

  // The rows cover the range in order, once each, and all but the last are of the full width.
  claim before give(row, _) {
    row.start == start + give.calls.size * width
      and row.start < end
      and row.end == min(row.start + width, end)
  }

  claim if succeeds { start + give.calls.size * width >= end and give never failed }

  // Each row is exact when it's given, whatever goes wrong later.
  claim before give(row, _) {
    every series: List<Reading?> {
      if summarizes(summary, series) and was_read_from(series) {
        row.total == total_of(:readings, series, row.start, row.end)
          and row.missing == total_of(:missing, series, row.start, row.end)
      }
    }
  }

  // It stops early only if the storage or `visit` lets it down.
  claim every series: List<Reading?> {
    if summarizes(summary, series) and was_read_from(series) and give never failed { succeeds }
  }

  // A difference is read only if a row starts or ends inside its span, short of the series' end.
  claim before Differences.get(_, span) {
    any edge in start..=end {
      is_edge(edge, start, end, width) and span.start < edge < span.end and edge < summary.length
    }
  }

  var next = start
  while next < end {
    invariant next == min(start + give.calls.size * width, end)

    edges = batch_edges(next, end, width)
    spec given = give.calls.size
    prove every i, edge in edges { start <= edge <= end and is_edge(edge, start, end, width) } by {
      prove edge == min(start + (given + i) * width, end)
    }

    missing = haar.totals_between(:missing, summary, edges)
    for i, total in haar.totals_between(:readings, summary, edges) {
      invariant give.calls.size == given + i

      give(Row { start: edges[i], end: edges[i + 1], total, missing: missing[i] }, visit)
    }

    next = edges[edges.size - 1]
  }
}

spec fn is_edge(second: Int, start: Int, end: Int, width: Width) -> Bool {
  second == end or (second - start) % width == 0
}

// A claim can't name a closure's calls, so every row goes through here.
fn give<E>(row: Row, visit: fn(Row) fails E) { visit(row) }

fn batch_edges(start: Second, end: Second, width: Width) -> List<Second> {
  proved require start < end
  claim result.size > 1
  claim every i, edge in result { edge == min(start + i * width, end) }
  claim every i in 0..result.size - 1 { result[i] < end }

  var edges: List<Second> = [start], edge = start
  while edge < end and edges.size <= rows_per_batch {
    edge += min(width, end - edge)
    edges.push(edge)
  }

  edges
}
