// Which lines are taken as readings, and that nothing is stored unless they all are.
import server/scenarios { CommandResult, run_command, write_file }
import ../haar
import ./helpers { cut_short, files, not_a_reading, prints, with_series }

test "appended readings read back" with scenarios {
  with_series("412\n-3\n", () => {
    write_file("more", " 2147483647\r\n-2147483648\n")
    expect run_command("park append more") == CommandResult {}
    expect run_command("park read") == prints("412\n-3\n2147483647\n-2147483648\n")
    expect run_command("park read --from 1 --to 3") == prints("-3\n2147483647\n")
    expect run_command("park read --from 4") == prints("")
  })
}

test "a line of NA is a missing second, and a zero isn't" with scenarios {
  with_series("\u{feff}NA\n401\n NA \r\n0\n410\n", () => {
    expect run_command("park read") == prints("NA\n401\nNA\n0\n410\n")
    expect run_command("park total") == prints("811\n")
    expect run_command("park total --to 1") == prints("0\n")
    expect run_command("park overview 9") == prints("0 5 811 270.33\n")
    expect run_command("park overview 1 --from 2 --to 4") == prints("2 3 0 NA\n3 4 0 0.00\n")
    expect run_command("park status").stdout.starts_with("readings 5\n")
  })
}

test "a byte-order mark is dropped, but only before the first line" with scenarios {
  with_series("\u{feff}1\n", () => {
    expect run_command("park append", input: "\u{feff}") == cut_short(1)
    expect run_command("park append", input: "2\n\u{feff}3\n") == not_a_reading(2)
    expect run_command("park read") == prints("1\n")
  })
}

test "a line may be longer than the pieces that input is read in" with scenarios {
  long_line = " ".repeat(200_000) + "2"
  with_series("1\n{long_line}\n3\n", () => {
    expect run_command("park append", input: "4\n{long_line}") == cut_short(2)
    expect run_command("park read") == prints("1\n2\n3\n")
  })
}

// ## Bad lines

test "one bad line refuses the whole input" with scenarios {
  with_series("1\n", () => {
    line = each("", "loud", "41.2", "1 2", "2147483648", "-2147483649", "99999999999999999999")
    expect run_command("park append", input: "2\n{line}\n3\n") == not_a_reading(2)
    expect run_command("park read") == prints("1\n")
  })
}

test "only a whole line of NA, in capitals, is a missing second" with scenarios {
  with_series("1\n", () => {
    line = each("na", "Na", "N A", "NAN", "N", "-NA", "NA 0", "\u{feff}NA")
    expect run_command("park append", input: "NA\n{line}\n") == not_a_reading(2)
    expect run_command("park append", input: "NA\nNA{each("", "\r")}") == cut_short(2)
    expect run_command("park read") == prints("1\n")
  })
}

test "refused input skips nothing" with scenarios {
  with_series("1\n", () => {
    before = files()
    expect run_command("park append --skip-to 9", input: each("2\nwind\n", "2")).exit_code == 1
    expect files() == before
  })
}

// ## Lines with no ending

test "a last line with no line ending is refused" with scenarios {
  with_series("", () => {
    expect run_command("park append", input: "409\n415\n41") == cut_short(3)
    expect run_command("park append --at 0", input: "409\r\n 415 \n412\n") == CommandResult {}
    write_file("fix.txt", "410\n41")
    expect run_command("park replace 1 fix.txt") == cut_short(2)
    expect run_command("park append", input: "408\r") == cut_short(1)
    expect run_command("park append", input: "408\nwind\n41") == not_a_reading(2)
    expect run_command("park append --at 3", input: "") == CommandResult {}
    expect run_command("park read") == prints("409\n415\n412\n")
  })
}

test "a line with no ending is called that, whatever is in it" with scenarios {
  with_series("", () => {
    expect run_command("park append", input: "1\n{each("-", " ", "\r", "wind", "2\r3")}")
      == cut_short(2)
  })
}

data RecordedLine { reading: haar.Reading, is_padded: Bool, has_cr: Bool }
type RecordedLines = List<RecordedLine> where it.size <= 3

fn RecordedLine.text(self) -> Text {
  padding = if @is_padded { " " } else { "" }
  "{padding}{@reading}{padding}{if @has_cr { "\r" } else { "" }}\n"
}

test "wherever a recorder dies, only what it meant to write is stored" (lines: RecordedLines)
    with scenarios {
  (is_append, is_file) = (each(true, false), each(true, false))
  whole = lines.map(line => line.text()).join("")
  with_series("0\n".repeat(lines.size), () => {
    var stored = List.filled(lines.size, 0)
    for size in 0..=whole.size {
      input = whole[..size]
      write_file("recorded", input)
      command = if is_append { "park append" } else { "park replace 0" }
      outcome = if is_file {
        run_command("{command} recorded")
      } else {
        run_command(command, input: input)
      }

      finished = lines[..input.count("\n")].map(line => Int(line.reading))
      if input == "" or input.ends_with("\n") {
        expect outcome == CommandResult {}
        stored = if is_append { stored + finished } else { finished + stored[finished.size..] }
      } else {
        expect outcome == cut_short(finished.size + 1)
      }

      expect run_command("park read") == prints(stored.map(reading => "{reading}\n").join(""))
    }
  })
}
