// A plain version: it keeps the readings, and adds them up whenever it's asked for a difference.
type PlainSeries { readings: List<Reading> }

fn plain_total(readings: [Reading], start: Int, end: Int) -> Int {
  readings[min(start, readings.size)..min(end, readings.size)].sum(reading => Int(reading))
}

fn plain_summary(readings: [Reading]) -> Summary {
  Summary { length: readings.size, total: plain_total(readings, 0, readings.size) }
}

PlainSeries is Differences {
  fn get(self, span: Span) -> Int {
    middle = (span.start + span.end) / 2
    plain_total(@readings, span.start, middle) - plain_total(@readings, middle, span.end)
  }
}

test "totals between any edges are the plain sums" (readings: List<Reading>, picks: List<u8>) {
  edges = (picks.map(pick => Second(Int(pick) % (readings.size + 1))) + [0]).sorted()
  with Differences = PlainSeries { readings } {
    expect totals_between(plain_summary(readings), edges)
      == List.filled_by(picks.size, i => plain_total(readings, edges[i], edges[i + 1]))
  }
}

const eleven: List<Reading> = [3, 1, 4, 1, 5, 9, 2, 6, 5, 3, 5]

test "the whole total reads no difference" with Differences = PlainSeries { readings: eleven } {
  expect totals_between(plain_summary(eleven), [0, 11]) == [44]
  expect Differences.get never called
}

test "an overview stops at its own zoom" with Differences = PlainSeries { readings: eleven } {
  expect totals_between(plain_summary(eleven), [0, 4, 8, 11]) == [9, 22, 13]
  expect Differences.get.calls.map(call => call.args.span.end - call.args.span.start).min() == 8
}

test "halves that no readings could have are refused" {
  two_seconds = Span { start: 0, end: 2 }
  expect halves(two_seconds, -3, 5) == (1, -4)
  expect halves(two_seconds, 3, 4) is none
  expect halves(two_seconds, 0, 1 << 32) is none
  expect halves(two_seconds, 2, Int.max_value()) is none
}

test "the longest series of the most extreme readings still splits" {
  lowest = -(1 << 62)
  highest = (1 << 62) - (1 << 31)
  expect halves(all_time, Int.min_value(), 0) == (lowest, lowest)
  expect halves(all_time, 2 * highest, 0) == (highest, highest)
  expect halves(all_time, highest + lowest, highest - lowest) == (highest, lowest)
  expect halves(all_time, highest + lowest, lowest - highest) == (lowest, highest)
}
