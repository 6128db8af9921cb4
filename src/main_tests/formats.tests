// Folders that earlier releases wrote.
import server/scenarios { CommandResult, read_file_bytes, run_command, write_file }
import ../main { on_new_machine }
import ../slots { Shelf }
import ./helpers { answers, every_count, file, files, prints, put_files, with_series }

// The first release wrote these files. Don't write them again: recordists have years in this form.
const first_release_series = embed "../golden/"

// It saved this head over theirs, to correct seconds 256 and 257, and never updated the shelves.
pub const first_release_journal: [u8] = embed "../golden_journal/head"

// The second release wrote these files, from `with_zeros`. Don't write them again either.
const second_release_series = embed "../golden_second/"
const with_zeros = "412\n0\n0\n0\n795\n411\n408\n"

pub fn with_first_release_series(scene: fn()) {
  on_new_machine(() => {
    for (name, bytes) in first_release_series { write_file("park/{name}", bytes) }
    scene()
  })
}

// Each stretch of sound has a page on a different shelf. This is what follows the second stretch.
fn first_release_ending() -> Text {
  "0\n".repeat(254) + "70000\n3\n" + "0\n".repeat(254) + "2147483647\n-2147483648\n7\n"
}

// ## Reading and changing them

test "a series that the first release wrote can still be read and changed" with scenarios {
  has_leftover = each(false, true)
  with_first_release_series(() => {
    if has_leftover { write_file("park/head", first_release_journal) }
    later = (if has_leftover { "800\n-50\n" } else { "900\n-100\n" }) + first_release_ending()
    expect run_command("park read") == prints("1\n2\n4\n" + "0\n".repeat(253) + later)
    expect run_command("park status") == prints("readings 771\npages 14\nbytes 14192\n")
    expect run_command("park check") == prints("ok\n")

    expect run_command("park replace 0", input: "0\n0\n0\n") == CommandResult {}
    expect run_command("park append", input: "8\n") == CommandResult {}
    expect run_command("park read") == prints("0\n".repeat(256) + later + "8\n")
    expect run_command("park check") == prints("ok\n")
  })
}

test "a series that the first release wrote has no gaps, and can be given some" with scenarios {
  has_leftover = each(false, true)
  with_first_release_series(() => {
    if has_leftover { write_file("park/head", first_release_journal) }
    expect run_command("park gaps") == prints("")
    expect run_command("park total --count --to 256") == prints("7 256\n")

    expect run_command("park erase 2 258") == CommandResult {}
    expect run_command("park replace 0", input: "NA\n") == CommandResult {}
    expect run_command("park append --skip-to 773", input: "8\n") == CommandResult {}
    expect run_command("park read")
      == prints("NA\n2\n" + "NA\n".repeat(256) + first_release_ending() + "NA\nNA\n8\n")
    expect run_command("park check") == prints("ok\n")
  })
}

test "a series that an earlier release wrote can be adjusted, and put back" with scenarios {
  (folder, has_leftover) = each(
    (first_release_series, false),
    (first_release_series, true),
    (second_release_series, false),
  )

  on_new_machine(() => {
    for (name, bytes) in folder { write_file("park/{name}", bytes) }
    if has_leftover { write_file("park/head", first_release_journal) }
    answered = answers(every_count)
    readings = run_command("park read").stdout.lines().filter_map(line => line.to_int())
    end = min(readings.size, 600)

    expect run_command("park adjust 1 {end} -15") == CommandResult {}
    expect run_command("park read").stdout.lines().filter_map(line => line.to_int())
      == readings[..1] + readings[1..end].map(reading => reading - 15) + readings[end..]
    expect run_command("park check") == prints("ok\n")

    expect run_command("park adjust 1 {end} 15") == CommandResult {}
    expect answers(every_count) == answered
  })
}

test "a series with nothing missing is stored just as the second release stored it" with scenarios {
  with_series(with_zeros, () => {
    for (name, bytes) in second_release_series { expect read_file_bytes("park/{name}") == bytes }
    expect run_command("park overview 4 --count") == prints("0 4 412 103.00 4\n4 7 1614 538.00 3\n")
  })
}

// ## Protecting their pages

const wrong_page_report = "levels: the series is damaged: "
  + "slot 0 of pages-16 is from another moment or another series than the head\n"

test "a page that's written in a folder of the first release is protected" with scenarios {
  with_first_release_series(() => {
    // This swaps two readings, so the zoom levels fit with either copy of their page.
    before = files()
    expect run_command("park replace 256", input: "-100\n900\n") == CommandResult {}
    after = files()

    // The head and the directories are from one side of the change, and the page from the other.
    (most, other) = each((before, after), (after, before))
    put_files(most)
    write_file("park/pages-16", other["pages-16"])
    for command in ["park read", "park check", "park total --to 257", "park replace 256"] {
      expect run_command(command, input: "1\n")
        == CommandResult { exit_code: 4, stderr: wrong_page_report }
    }
  })
}

test "the pages in a journal of the first release are protected once they're written"
    with scenarios {
  with_first_release_series(() => {
    backup = file("pages-16")
    write_file("park/head", first_release_journal)
    right = run_command("park read")
    expect run_command("park append") == CommandResult {}
    expect run_command("park read") == right and run_command("park check") == prints("ok\n")

    write_file("park/pages-16", backup)
    expect run_command("park check").stderr == wrong_page_report
  })
}

// README.md tells people to do this.
test "a copy of a first release's series has every page protected" with scenarios {
  with_first_release_series(() => {
    readings = run_command("park read").stdout
    expect run_command("new create") == CommandResult {}
    expect run_command("new append", input: readings) == CommandResult {}
    expect run_command("new read") == prints(readings)
    for shelf in Shelf.all {
      for stored in files("new")[shelf.file_name].chunks(shelf.slot_size()) {
        expect slots.is_protected(stored)
      }
    }
  })
}
