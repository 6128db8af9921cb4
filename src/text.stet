// Readings as people write them, and answers as they read them.
import io
import system
import ./haar { Reading }
import ./queries { Row }

pub data BadReading { line_number: Int, problem: LineProblem }
pub type LineProblem = not_a_reading | no_ending

pub fn BadReading.message(self) -> Text {
  "line {@line_number}: " + match @problem {
    :not_a_reading => "expected a whole number from {i32.min_value()} to {i32.max_value()}"
    :no_ending => "no line ending, so the reading may be cut short"
  }
}

const byte_order_mark: [u8; 3] = [0xef, 0xbb, 0xbf]

// Reads one reading from each line. A blank line is refused, since to skip it would move every
// later reading to the wrong second. `each_line` won't do, as it hides whether a line was ended.
pub fn read_readings(take input: io.Reader) -> List<Reading> {
  proved require input.position() == 0 and input.end == system.no_limit

  // Input is accepted only if its last line is ended, and then it gives a reading for each ending.
  claim never uses files except [files.read]
  claim every contents: List<u8> {
    if succeeds and io.holds(old input.name, contents) {
      is_ended(contents) and result.size == endings_in(contents)
    }
  }

  var readings = List<Reading>(), unended = 0  // This many buffered bytes are known to have no LF.
  while input.fill(unended + 1) > unended {
    invariant input.name == old input.name and input.end == system.no_limit
    invariant 0 <= unended <= input.buffered().size
    invariant every contents: List<u8> {
      if io.holds(input.name, contents) {
        input.position() <= contents.size
          and is_ended(contents[..input.position()])
          and readings.size == endings_in(contents[..input.position()])
      }
    }

    if input.buffered()[unended..].find_last('\n') is some(at) {
      add_readings(edit readings, input.buffered()[..unended + at])
      input.skip(unended + at + 1)
    }

    unended = input.buffered().size
  }

  if unended > 0 {
    fail BadReading { line_number: readings.size + 1, problem: :no_ending }
  }

  readings
}

spec fn is_ended(text: [u8]) -> Bool { text.size == 0 or text[text.size - 1] == '\n' }
spec fn endings_in(text: [u8]) -> Int { text.count(byte => byte == '\n') }

// `lines` has an LF between each line and the next.
fn add_readings(edit readings: List<Reading>, lines: [u8]) {
  claim if succeeds { readings.size == (old readings).size + endings_in(lines) + 1 }

  for line in lines.split('\n') {
    number = if readings.is_empty() { line.strip_prefix(byte_order_mark) else line } else { line }
    reading = parse_reading(number)
      else fail BadReading { line_number: readings.size + 1, problem: :not_a_reading }
    readings.push(reading)
  }
}

fn parse_reading(line: [u8]) -> Reading? { i32.of(try line.trim().to_int()) }

pub fn reading_line(row: Row) -> Text { "{row.total}\n" }

pub fn overview_line(row: Row) -> Text { "{row.start} {row.end} {row.total} {mean_text(row)}\n" }

// Rounds to two places without a float, which couldn't hold every total.
fn mean_text(row: Row) -> Text {
  hundredths = row.total.mul_div(100, row.end - row.start, :half_even)
    else panic("a mean of 32-bit readings is small")
  sign = if hundredths < 0 { "-" } else { "" }
  "{sign}{hundredths.abs() / 100}.{(hundredths.abs() % 100).zero_pad(2)}"
}

expect mean_text(Row { start: 0, end: 3, total: -1 }) == "-0.33"
expect mean_text(Row { start: 0, end: 1000, total: -1 }) == "0.00"
expect mean_text(Row { start: 0, end: 8, total: 1 }) == "0.12"
expect mean_text(Row { start: 0, end: 1 << 32, total: Int.min_value() }) == "-2147483648.00"
