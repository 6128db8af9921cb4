// Readings as people write them, and answers as they read them.
import io
import system
import ./changes { Recording }
import ./haar { Reading, Span }
import ./queries { Row }
import ./traffic { Traffic }

pub data BadReading { line_number: Int, problem: LineProblem }
pub type LineProblem = not_a_reading | no_ending

pub fn BadReading.message(self) -> Text {
  "line {@line_number}: " + match @problem {
    :not_a_reading =>
      "expected a whole number from {i32.min_value()} to {i32.max_value()}, or {missing_word}"
    :no_ending => "no line ending, so the reading may be cut short"
  }
}

const missing_word = "NA"
const byte_order_mark: [u8; 3] = [0xef, 0xbb, 0xbf]

// Reads one second from each line. A blank line is refused, since to skip it would move every
// later reading to the wrong second. `each_line` won't do, as it hides whether a line was ended.
pub fn read_recording(take input: io.Reader) -> Recording {
  proved require input.position() == 0 and input.end == system.no_limit

  // Input is accepted only if its last line is ended, and then it gives a second for each ending.
  claim never uses files except [files.read]
  claim every contents: List<u8> {
    if succeeds and io.holds(old input.name, contents) {
      is_ended(contents) and result.size() == endings_in(contents)
    }
  }

  var recording = Recording(), unended = 0  // This many buffered bytes are known to have no LF.
  while input.fill(unended + 1) > unended {
    invariant input.name == old input.name and input.end == system.no_limit
    invariant 0 <= unended <= input.buffered().size
    invariant every contents: List<u8> {
      if io.holds(input.name, contents) {
        input.position() <= contents.size
          and is_ended(contents[..input.position()])
          and recording.size() == endings_in(contents[..input.position()])
      }
    }

    if input.buffered()[unended..].find_last('\n') is some(at) {
      add_lines(edit recording, input.buffered()[..unended + at])
      input.skip(unended + at + 1)
    }

    unended = input.buffered().size
  }

  if unended > 0 {
    fail BadReading { line_number: recording.size() + 1, problem: :no_ending }
  }

  recording
}

spec fn is_ended(text: [u8]) -> Bool { text.size == 0 or text[text.size - 1] == '\n' }
spec fn endings_in(text: [u8]) -> Int { text.count(byte => byte == '\n') }

// `lines` has an LF between each line and the next.
fn add_lines(edit recording: Recording, lines: [u8]) {
  claim if succeeds {
    recording.size() == (old recording).size() + endings_in(lines) + 1
  }

  for line in lines.split('\n') {
    line_number = recording.size() + 1
    word = if line_number == 1 { line.strip_prefix(byte_order_mark) else line } else { line }
    if parse_reading(word) is some(reading) {
      recording.push(reading)
    } else if word.trim() == missing_word {
      recording.push(none)
    } else {
      fail BadReading { line_number, problem: :not_a_reading }
    }
  }
}

fn parse_reading(line: [u8]) -> Reading? { i32.of(try line.trim().to_int()) }

pub fn reading_line(row: Row) -> Text {
  if row.missing > 0 { "{missing_word}\n" } else { "{row.total}\n" }
}

pub fn overview_line(row: Row, with_count: Bool) -> Text {
  if with_count {
    "{row.start} {row.end} {row.total} {mean_text(row)} {row.recorded()}\n"
  } else {
    "{row.start} {row.end} {row.total} {mean_text(row)}\n"
  }
}

pub fn gap_line(gap: Span) -> Text { "{gap.start} {gap.end}\n" }

pub fn traffic_message(traffic: Traffic) -> Text {
  "pages: {traffic.read} read, {traffic.written} written, {traffic.released} released"
    + if traffic.moved > 0 { ", {traffic.moved} moved" } else { "" }
}

// Rounds to two places without a float, which couldn't hold every total.
fn mean_text(row: Row) -> Text {
  if row.recorded() == 0 { return missing_word }
  hundredths = row.total.mul_div(100, row.recorded(), :half_even)
    else panic("a mean of 32-bit readings is small")
  sign = if hundredths < 0 { "-" } else { "" }
  "{sign}{hundredths.abs() / 100}.{(hundredths.abs() % 100).zero_pad(2)}"
}

expect mean_text(Row { start: 0, end: 3, total: -1 }) == "-0.33"
expect mean_text(Row { start: 0, end: 1000, total: -1 }) == "0.00"
expect mean_text(Row { start: 0, end: 8, total: 1 }) == "0.12"
expect mean_text(Row { start: 0, end: 1 << 32, total: Int.min_value() }) == "-2147483648.00"
expect mean_text(Row { start: 0, end: 4, total: 401, missing: 2 }) == "200.50"
expect mean_text(Row { start: 0, end: 4, total: 0, missing: 3 }) == "0.00"
expect mean_text(Row { start: 0, end: 4, total: 0, missing: 4 }) == "NA"
