// A plain version: it keeps the readings, and adds them up whenever it's asked for a difference.
type PlainSeries { readings: List<Reading> }

fn plain_total(readings: [Reading], start: Int, end: Int) -> Int {
  readings[min(start, readings.size)..min(end, readings.size)].sum(reading => Int(reading))
}

fn plain_summary(readings: [Reading]) -> Summary {
  Summary { length: readings.size, total: plain_total(readings, 0, readings.size) }
}

PlainSeries is Differences {
  fn get(self, _layer: Layer, span: Span) -> Int {
    middle = (span.start + span.end) / 2
    plain_total(@readings, span.start, middle) - plain_total(@readings, middle, span.end)
  }

  fn set(self, _layer: Layer, _span: Span, _difference: Int) { panic("a query wrote a difference") }

  fn may_have_detail(self, _layer: Layer, _span: Span) -> Bool { true }
}

test "totals between any edges are the plain sums" (readings: List<Reading>, picks: List<u8>) {
  edges = (picks.map(pick => Second(Int(pick) % (readings.size + 1))) + [0]).sorted()
  with Differences = PlainSeries { readings } {
    expect totals_between(:readings, plain_summary(readings), edges)
      == List.filled_by(picks.size, i => plain_total(readings, edges[i], edges[i + 1]))
  }
}

const eleven: List<Reading> = [3, 1, 4, 1, 5, 9, 2, 6, 5, 3, 5]

test "the whole total reads no difference" with Differences = PlainSeries { readings: eleven } {
  expect totals_between(:readings, plain_summary(eleven), [0, 11]) == [44]
  expect Differences.get never called
}

test "an overview stops at its own zoom" with Differences = PlainSeries { readings: eleven } {
  expect totals_between(:readings, plain_summary(eleven), [0, 4, 8, 11]) == [9, 22, 13]
  expect Differences.get.calls.map(call => call.args.span.end - call.args.span.start).min() == 8
}

test "halves that no readings could have are refused" {
  two_seconds = Span { start: 0, end: 2 }
  expect halves(:readings, two_seconds, -3, 5) == (1, -4)
  expect halves(:readings, two_seconds, 3, 4) is none
  expect halves(:readings, two_seconds, 0, 1 << 32) is none
  expect halves(:readings, two_seconds, 1 << 31, each(1 << 31, -(1 << 31))) is none
  expect halves(:readings, two_seconds, -(1 << 31) - 1, each((1 << 31) + 1, -(1 << 31) - 1)) is none
  expect halves(:readings, two_seconds, 2, Int.max_value()) is none
}

test "the longest series of the most extreme readings still splits" {
  lowest = -(1 << 62)
  highest = (1 << 62) - (1 << 31)
  expect halves(:readings, all_time, Int.min_value(), 0) == (lowest, lowest)
  expect halves(:readings, all_time, 2 * highest, 0) == (highest, highest)
  expect halves(:readings, all_time, highest + lowest, highest - lowest) == (highest, lowest)
  expect halves(:readings, all_time, highest + lowest, lowest - highest) == (lowest, highest)
}

// Keeps just the transform.
type Transform { by_middle: Map<(Layer, Int), Int> = Map() }

Transform is Differences {
  fn get(self, layer: Layer, span: Span) -> Int { @by_middle.get((layer, span.middle())) else 0 }

  fn set(edit self, layer: Layer, span: Span, difference: Int) {
    @by_middle[(layer, span.middle())] = difference
  }

  fn may_have_detail(self, layer: Layer, span: Span) -> Bool {
    @by_middle.any(((of, middle), difference) => {
      of == layer and span.start < middle < span.end and difference != 0
    })
  }
}

test "readings come back after any writes" (writes: List<(u8, List<Reading>)>)
    with Differences = Transform {} {
  var summary = Summary {}, model = List<Reading>()
  for (pick, readings) in writes {
    start = Int(pick) % (model.size + 1)
    total = write(:readings, summary, start, readings)
    model = model[..start] + readings + model[min(start + readings.size, model.size)..]
    summary = plain_summary(model)
    expect total == summary.total
  }

  edges = List.filled_by(model.size + 1, second => Second(second))
  expect totals_between(:readings, summary, edges) == model.map(reading => Int(reading))
}

test "correcting one reading writes one difference at each level" with Differences = Transform {} {
  _ = write(:readings, Summary { length: 1000 }, 700, [5])
  expect Differences.set.calls.size == 32
}

test "the last second can be written" with Differences = Transform {} {
  expect write(:readings, Summary { length: max_length - 1 }, max_length - 1, [-7]) == -7
  summary = Summary { length: max_length, total: -7 }
  expect totals_between(:readings, summary, [0, max_length - 1, max_length]) == [0, -7]
}

test "each layer has its own totals" with Differences = Transform {} {
  expect write(:readings, Summary {}, 0, [7, 0, 0, 0, 2]) == 9
  expect write(:missing, Summary {}, 0, [0, 1, 1, 0, 0]) == 2
  summary = Summary { length: 5, total: 9, missing: 2 }
  expect totals_between(:readings, summary, [0, 2, 3, 5]) == [7, 0, 2]
  expect totals_between(:missing, summary, [0, 2, 3, 5]) == [1, 1, 0]
}

test "nothing is read to count within a span that's all recorded" with Differences = Transform {} {
  expect totals_between(:missing, Summary { length: 11, total: 44 }, [0, 3, 7]) == [0, 0]
  expect Differences.get never called
}

test "no half has more missing seconds than seconds, or fewer than none" {
  four_seconds = Span { start: 0, end: 4 }
  expect halves(:missing, four_seconds, 3, 1) == (2, 1)
  expect halves(:missing, four_seconds, each(0, 4), each(2, -2)) is none
}

test "a filled stretch reads back, and so does the rest" (
  readings: List<Reading>,
  picks: [u8; 2],
  value: Reading,
) with Differences = Transform {} {
  _ = write(:readings, Summary {}, 0, readings)
  start = Int(picks[0]) % (readings.size + 1)
  end = start + 1 + picks[1]
  model = readings[..start] + List.filled(end - start, value) + readings[min(end, readings.size)..]
  total = fill(:readings, plain_summary(readings), Span { start, end }, value)
  expect total == plain_summary(model).total

  edges = List.filled_by(model.size + 1, second => Second(second))
  expect totals_between(:readings, plain_summary(model), edges) == model.map(each => Int(each))
}

test "filling a long stretch writes only above its edges" with Differences = Transform {} {
  expect fill(:missing, Summary {}, Span { start: 1, end: max_length - 1 }, 1) == max_length - 2
  expect Differences.set.calls.size == 63
}
