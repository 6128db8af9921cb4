// Readings as people write them, and answers as they read them.
import io
import ./haar { Reading }
import ./queries { Row }

pub data BadReading { line_number: Int }

pub fn BadReading.message(self) -> Text {
  "line {@line_number}: expected a whole number from {i32.min_value()} to {i32.max_value()}"
}

// Reads one reading from each line. A blank line is refused, since to skip it would move every
// later reading to the wrong second.
pub fn read_readings(take input: io.Reader) -> List<Reading> {
  var readings = List<Reading>()
  input.each_line(line => {
    reading = parse_reading(line) else fail BadReading { line_number: readings.size + 1 }
    readings.push(reading)
  })

  readings
}

fn parse_reading(line: [u8]) -> Reading? { i32.of(try line.trim().to_int()) }

pub fn reading_line(row: Row) -> Text { "{row.total}\n" }

pub fn overview_line(row: Row) -> Text { "{row.start} {row.end} {row.total} {mean_text(row)}\n" }

// Rounds to two places without a float, which couldn't hold every total.
fn mean_text(row: Row) -> Text {
  hundredths = row.total.mul_div(100, row.end - row.start, :half_even)
    else panic("a mean of 32-bit readings is small")
  sign = if hundredths < 0 { "-" } else { "" }
  "{sign}{hundredths.abs() / 100}.{(hundredths.abs() % 100).zero_pad(2)}"
}

expect mean_text(Row { start: 0, end: 3, total: -1 }) == "-0.33"
expect mean_text(Row { start: 0, end: 1000, total: -1 }) == "0.00"
expect mean_text(Row { start: 0, end: 8, total: 1 }) == "0.12"
expect mean_text(Row { start: 0, end: 1 << 32, total: Int.min_value() }) == "-2147483648.00"
