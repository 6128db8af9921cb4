import ./haar { Differences, Layer }

// A plain version: it counts the missing seconds whenever it's asked for a difference.
type PlainMarks { is_missing: List<Bool> }

fn missing_in(is_missing: [Bool], start: Int, end: Int) -> Int {
  is_missing[min(start, is_missing.size)..min(end, is_missing.size)].count(mark => mark)
}

PlainMarks is Differences {
  fn get(self, layer: Layer, span: Span) -> Int {
    if layer is :readings { panic("the readings have no bearing on the gaps") }
    middle = (span.start + span.end) / 2
    missing_in(@is_missing, span.start, middle) - missing_in(@is_missing, middle, span.end)
  }

  fn set(self, _layer: Layer, _span: Span, _difference: Int) { panic("a query wrote a difference") }
  fn may_have_detail(self, _layer: Layer, _span: Span) -> Bool { true }
}

test "the gaps are those that a scan finds, and only mixed spans are read" (
  runs: List<(Bool, u8)>,
  picks: [u16; 2],
) {
  is_missing = runs.flat_map(((mark, seconds)) => List.filled(seconds % 20, mark))
  start = Int(picks[0]) % (is_missing.size + 1)
  end = is_missing.size - Int(picks[1]) % (is_missing.size - start + 1)

  var expected = List<Span>(), at = start
  for run in is_missing[start..end].chunks_by(mark => mark) {
    if run[0] { expected.push(Span { start: at, end: at + run.size }) }
    at += run.size
  }

  summary = Summary { length: is_missing.size, missing: is_missing.count(mark => mark) }
  with Differences = PlainMarks { is_missing } {
    var found = List<Span>()
    each_gap(summary, start, end, gap => found.push(gap))
    expect found == expected
    for call in Differences.get.calls {
      marks = is_missing[call.args.span.start..min(call.args.span.end, is_missing.size)]
      expect marks.has(true) and marks.has(false)
    }
  }
}
