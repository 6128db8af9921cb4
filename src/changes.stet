// Changes to a series, in terms of writes to its two layers.
import ./haar { Differences, Reading, Second, Span, Summary }

// Some seconds in a row, as the two layers hold them.
pub type Recording { pub readonly readings: List<Reading> = [], marks: List<Reading> = [] }
  // The marks take no memory unless a second is missing.
  claim @marks.is_empty() or @marks.size == @readings.size
  claim every i, mark in @marks { mark == 0 or (mark == 1 and @readings[i] == 0) }

pub fn Recording.new() -> Recording { Recording {} }

pub fn Recording.size(self) -> Size { @readings.size }

pub spec fn Recording.at(self, i: Int) -> Reading? {
  if @marks.get(i) == 1 { none } else { @readings.get(i) }
}

// Adds a second, which is none if it's missing.
pub fn Recording.push(edit self, second: Reading?) {
  claim @size() == (old self).size() + 1 and @at(@size() - 1) == second
  claim every i in 0..(old self).size() { @at(i) == (old self).at(i) }

  if second is none or not @marks.is_empty() {
    @marks.grow_to(@size(), 0)
    @marks.push(if second is none { 1 } else { 0 })
  }

  @readings.push(second else 0)
}

// Puts a recording in the series from `start` on, and returns the new summary.
pub fn record(summary: Summary, start: Second, recording: Recording) -> Summary {
  require start <= summary.length, start + recording.size() <= haar.max_length

  if recording.size() == 0 { return summary }
  stretch = Span { start, end: start + recording.size() }
  total = haar.write(:readings, summary, start, recording.readings)
  missing = if not recording.marks.is_empty() {
    haar.write(:missing, summary, start, recording.marks)
  } else if start < summary.length and summary.missing > 0 {
    haar.fill(:missing, summary, stretch, 0)
  } else {
    summary.missing  // No second of the stretch is marked, or is to be.
  }

  Summary { length: max(summary.length, stretch.end), total, missing }
}

// Makes some seconds missing, which may lengthen the series, and returns the new summary.
pub fn erase(summary: Summary, start: Second, end: Second) -> Summary {
  require start <= summary.length, start <= end

  if start == end { return summary }
  stretch = Span { start, end }
  Summary {
    length: max(summary.length, end),
    total: haar.fill(:readings, summary, stretch, 0),
    missing: haar.fill(:missing, summary, stretch, 1),
  }
}
