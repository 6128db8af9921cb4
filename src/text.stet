// Readings as people write them, and answers as they read them.
import io
import ./haar { Reading }

pub data BadReading { line_number: Int }

pub fn BadReading.message(self) -> Text {
  "line {@line_number}: expected a whole number from {i32.min_value()} to {i32.max_value()}"
}

// Reads one reading from each line. A blank line is refused, since to skip it would move every
// later reading to the wrong second.
pub fn read_readings(take input: io.Reader) -> List<Reading> {
  var readings = List<Reading>()
  input.each_line(line => {
    reading = parse_reading(line) else fail BadReading { line_number: readings.size + 1 }
    readings.push(reading)
  })

  readings
}

fn parse_reading(line: [u8]) -> Reading? { i32.of(try line.trim().to_int()) }
