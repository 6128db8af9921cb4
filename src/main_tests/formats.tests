// Folders in formats 1 and 2, which README.md describes.
import server/scenarios { CommandResult, read_file_bytes, run_command, write_file }
import ../main { on_new_machine }
import ../slots { Shelf }
import ./helpers { answers, every_count, file, files, prints, put_files, with_series }

// Programs of the time wrote these files. Don't write them again: recordists have years in these
// forms.
const format_1_folder = embed "../golden/format_1/"
const format_2_folder = embed "../golden/format_2/"

// This head was saved over `format_1_folder`'s, to correct seconds 256 and 257, and the shelves
// were never updated.
const format_1_journal: [u8] = embed "../golden/format_1_journal/head"

const format_2_readings = "412\n0\n0\n0\n795\n411\n408\n"

pub fn with_format_1(has_journal: Bool, scene: fn()) {
  on_new_machine(() => {
    for (name, bytes) in format_1_folder { write_file("park/{name}", bytes) }
    if has_journal { write_file("park/head", format_1_journal) }
    scene()
  })
}

// Each stretch of sound has a page on a different shelf. This is what follows the second stretch.
fn format_1_ending() -> Text {
  "0\n".repeat(254) + "70000\n3\n" + "0\n".repeat(254) + "2147483647\n-2147483648\n7\n"
}

// ## Reading and changing them

test "a format 1 series can still be read and changed" with scenarios {
  has_journal = each(false, true)
  with_format_1(has_journal, () => {
    later = (if has_journal { "800\n-50\n" } else { "900\n-100\n" }) + format_1_ending()
    expect run_command("park read") == prints("1\n2\n4\n" + "0\n".repeat(253) + later)
    expect run_command("park status") == prints("readings 771\npages 14\nbytes 14192\n")
    expect run_command("park check") == prints("ok\n")

    expect run_command("park replace 0", input: "0\n0\n0\n") == CommandResult {}
    expect run_command("park append", input: "8\n") == CommandResult {}
    expect run_command("park read") == prints("0\n".repeat(256) + later + "8\n")
    expect run_command("park check") == prints("ok\n")
  })
}

test "a format 1 series has no gaps, and can be given some" with scenarios {
  with_format_1(has_journal: each(false, true), () => {
    expect run_command("park gaps") == prints("")
    expect run_command("park total --count --to 256") == prints("7 256\n")

    expect run_command("park erase 2 258") == CommandResult {}
    expect run_command("park replace 0", input: "NA\n") == CommandResult {}
    expect run_command("park append --skip-to 773", input: "8\n") == CommandResult {}
    expect run_command("park read")
      == prints("NA\n2\n" + "NA\n".repeat(256) + format_1_ending() + "NA\nNA\n8\n")
    expect run_command("park check") == prints("ok\n")
  })
}

test "a format 1 or 2 series can be adjusted, and put back" with scenarios {
  (folder, has_journal) =
    each((format_1_folder, false), (format_1_folder, true), (format_2_folder, false))

  on_new_machine(() => {
    for (name, bytes) in folder { write_file("park/{name}", bytes) }
    if has_journal { write_file("park/head", format_1_journal) }
    answered = answers(every_count)
    readings = run_command("park read").stdout.lines().filter_map(line => line.to_int())
    end = min(readings.size, 600)

    expect run_command("park adjust 1 {end} -15") == CommandResult {}
    expect run_command("park read").stdout.lines().filter_map(line => line.to_int())
      == readings[..1] + readings[1..end].map(reading => reading - 15) + readings[end..]
    expect run_command("park check") == prints("ok\n")

    expect run_command("park adjust 1 {end} 15") == CommandResult {}
    expect answers(every_count) == answered
  })
}

test "a series with nothing missing is stored in format 2, byte for byte" with scenarios {
  with_series(format_2_readings, () => {
    for (name, bytes) in format_2_folder { expect read_file_bytes("park/{name}") == bytes }
    expect run_command("park overview 4 --count") == prints("0 4 412 103.00 4\n4 7 1614 538.00 3\n")
  })
}

// ## Protecting their pages

const wrong_page_report = "levels: the series is damaged: "
  + "slot 0 of pages-16 is from another moment or another series than the head\n"

test "a page that's written in a format 1 folder is protected" with scenarios {
  with_format_1(has_journal: false, () => {
    // This swaps two readings, so the zoom levels fit with either copy of their page.
    before = files()
    expect run_command("park replace 256", input: "-100\n900\n") == CommandResult {}
    after = files()

    // The head and the directories are from one side of the change, and the page from the other.
    (most, other) = each((before, after), (after, before))
    put_files(most)
    write_file("park/pages-16", other["pages-16"])
    for command in ["park read", "park check", "park total --to 257", "park replace 256"] {
      expect run_command(command, input: "1\n")
        == CommandResult { exit_code: 4, stderr: wrong_page_report }
    }
  })
}

test "the pages in a format 1 journal are protected once they're written" with scenarios {
  with_format_1(has_journal: false, () => {
    backup = file("pages-16")
    write_file("park/head", format_1_journal)
    right = run_command("park read")
    expect run_command("park append") == CommandResult {}
    expect run_command("park read") == right and run_command("park check") == prints("ok\n")

    write_file("park/pages-16", backup)
    expect run_command("park check").stderr == wrong_page_report
  })
}

// README.md tells people to do this.
test "a copy of a format 1 series has every page protected" with scenarios {
  with_format_1(has_journal: false, () => {
    readings = run_command("park read").stdout
    expect run_command("new create") == CommandResult {}
    expect run_command("new append", input: readings) == CommandResult {}
    expect run_command("new read") == prints(readings)
    for shelf in Shelf.all {
      for stored in files("new")[shelf.file_name].chunks(shelf.slot_size()) {
        expect slots.is_protected(stored)
      }
    }
  })
}
