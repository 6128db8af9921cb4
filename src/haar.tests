// A plain version: it keeps the readings, and adds them up whenever it's asked for a difference.
type PlainSeries { readings: List<Reading> }

fn plain_total(readings: [Reading], start: Int, end: Int) -> Int {
  readings[min(start, readings.size)..min(end, readings.size)].sum(reading => Int(reading))
}

fn plain_summary(readings: [Reading]) -> Summary {
  Summary { length: readings.size, total: plain_total(readings, 0, readings.size) }
}

PlainSeries is Differences {
  fn get(self, span: Span) -> Int {
    middle = (span.start + span.end) / 2
    plain_total(@readings, span.start, middle) - plain_total(@readings, middle, span.end)
  }

  fn set(self, _span: Span, _difference: Int) { panic("a query wrote a difference") }
}

test "totals between any edges are the plain sums" (readings: List<Reading>, picks: List<u8>) {
  edges = (picks.map(pick => Second(Int(pick) % (readings.size + 1))) + [0]).sorted()
  with Differences = PlainSeries { readings } {
    expect totals_between(plain_summary(readings), edges)
      == List.filled_by(picks.size, i => plain_total(readings, edges[i], edges[i + 1]))
  }
}

const eleven: List<Reading> = [3, 1, 4, 1, 5, 9, 2, 6, 5, 3, 5]

test "the whole total reads no difference" with Differences = PlainSeries { readings: eleven } {
  expect totals_between(plain_summary(eleven), [0, 11]) == [44]
  expect Differences.get never called
}

test "an overview stops at its own zoom" with Differences = PlainSeries { readings: eleven } {
  expect totals_between(plain_summary(eleven), [0, 4, 8, 11]) == [9, 22, 13]
  expect Differences.get.calls.map(call => call.args.span.end - call.args.span.start).min() == 8
}

test "halves that no readings could have are refused" {
  two_seconds = Span { start: 0, end: 2 }
  expect halves(two_seconds, -3, 5) == (1, -4)
  expect halves(two_seconds, 3, 4) is none
  expect halves(two_seconds, 0, 1 << 32) is none
  expect halves(two_seconds, 1 << 31, each(1 << 31, -(1 << 31))) is none
  expect halves(two_seconds, -(1 << 31) - 1, each((1 << 31) + 1, -(1 << 31) - 1)) is none
  expect halves(two_seconds, 2, Int.max_value()) is none
}

test "the longest series of the most extreme readings still splits" {
  lowest = -(1 << 62)
  highest = (1 << 62) - (1 << 31)
  expect halves(all_time, Int.min_value(), 0) == (lowest, lowest)
  expect halves(all_time, 2 * highest, 0) == (highest, highest)
  expect halves(all_time, highest + lowest, highest - lowest) == (highest, lowest)
  expect halves(all_time, highest + lowest, lowest - highest) == (lowest, highest)
}

// Keeps just the transform.
type Transform { by_middle: Map<Int, Int> = Map() }

Transform is Differences {
  fn get(self, span: Span) -> Int { @by_middle.get(span.middle()) else 0 }
  fn set(edit self, span: Span, difference: Int) { @by_middle[span.middle()] = difference }
}

test "readings come back after any writes" (writes: List<(u8, List<Reading>)>)
    with Differences = Transform {} {
  var summary = Summary {}, model = List<Reading>()
  for (pick, readings) in writes {
    start = Int(pick) % (model.size + 1)
    summary = write(summary, start, readings)
    model = model[..start] + readings + model[min(start + readings.size, model.size)..]
    expect summary == plain_summary(model)
  }

  edges = List.filled_by(model.size + 1, second => Second(second))
  expect totals_between(summary, edges) == model.map(reading => Int(reading))
}

test "correcting one reading writes one difference at each level" with Differences = Transform {} {
  _ = write(Summary { length: 1000 }, 700, [5])
  expect Differences.set.calls.size == 32
}

test "the last second can be written" with Differences = Transform {} {
  summary = write(Summary { length: max_length - 1 }, max_length - 1, [-7])
  expect summary == Summary { length: max_length, total: -7 }
  expect totals_between(summary, [0, max_length - 1, max_length]) == [0, -7]
}
