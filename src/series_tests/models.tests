// Plain versions of a series, to compare the engine with. They use none of its code.
import ../changes { OutOfRange }
import ../haar { Reading, Second, Span }
import ../queries { Row, Width }

// ## A list with an item for each second

pub fn plain_rows(readings: [Reading?], start: Second, end: Second, width: Width) -> List<Row> {
  var found = List<Row>(), at = start
  for chunk in readings[start..end].chunks(width) {
    total = chunk.sum(reading => Int(reading else 0))
    found.push(Row {
      start: at,
      end: at + chunk.size,
      total,
      missing: chunk.count(reading => reading is none),
    })

    at += chunk.size
  }

  found
}

pub fn plain_gaps(readings: [Reading?], start: Second, end: Second) -> List<Span> {
  var found = List<Span>(), at = start
  for run in readings[start..end].chunks_by(reading => reading is none) {
    if run[0] is none { found.push(Span { start: at, end: at + run.size }) }
    at += run.size
  }

  found
}

pub fn plain_adjusted(readings: [Reading?], start: Int, end: Int, amount: Int) -> List<Reading?> {
  var adjusted = copy readings
  for second in start..end {
    if readings[second] is some(reading) {
      adjusted[second] = i32.of(Int(reading) + amount) else fail OutOfRange { second }
    }
  }

  adjusted
}

// ## A map of the seconds that aren't zero

// A plain version of a long series, in which any second that isn't listed is zero.
pub fn sparse_total(readings: Map<Int, Reading?>, start: Int, end: Int) -> Int {
  var total = 0
  for second, reading in readings {
    if start <= second < end { total += reading else 0 }
  }

  total
}

// ## Runs of equal seconds

// A plain version of a long series, as runs of equal seconds. Later ones cover earlier ones.
pub data Run { start: Int, end: Int, reading: Reading? }

pub fn visible_runs(runs: [Run]) -> List<Run> {
  var edges = runs.flat_map(run => [run.start, run.end]).sorted()
  edges.dedup()
  List.filled_by(edges.size - 1, i => {
    top = runs.last_where(run => run.start <= edges[i] < run.end) else panic("the first covers all")
    Run { start: edges[i], end: edges[i + 1], reading: top.reading }
  })
}

pub fn row_of_runs(runs: [Run], start: Second, end: Second) -> Row {
  var row = Row { start, end, total: 0 }
  for run in runs {
    seconds = max(min(run.end, end) - max(run.start, start), 0)
    if run.reading is some(reading) {
      row.total += seconds * reading
    } else {
      row.missing += seconds
    }
  }

  row
}
