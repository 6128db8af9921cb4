// Files from different moments give no wrong answer, and no change destroys any of their pages.
import random
import server/scenarios { CommandResult, run_command, write_file }
import ../slots { Shelf }
import ../volume { just_after_journal }
import ./helpers {
  answers, every_zoom, file, files, is_damage_report, journal_warning, loud, prints, put_files,
  run_on_failing_disk, set_up, seven, stopped_early, with_gaps, with_series,
}

fn noise(edit rng: random.Rng, seconds: Size) -> Text {
  var lines = ""
  for _ in 0..seconds { lines.add("{400 + rng.below(50)}\n") }
  lines
}

// ## An older page among newer ones

test "an old page among newer ones is reported" with scenarios {
  with_series("912\n" + "400\n".repeat(511), () => {
    backup = file("pages-16")
    expect run_command("park replace 0", input: "656\n") == CommandResult {}
    write_file("park/pages-16", backup)
    before = files()
    for command in ["park read", "park check", "park total --to 1", "park replace 1"] {
      outcome = run_command(command, input: "1\n")
      expect is_damage_report(outcome) and outcome.stdout == ""
    }

    expect files() == before
    expect run_command("park total") == prints("205056\n")
  })
}

test "an overview doesn't use the pages from before a correction across the hour" with scenarios {
  var rng = random.new(u64(each(0..100)))
  with_series(noise(edit rng, 7200), () => {
    backup = file("pages-16")
    expect run_command("park replace 3540", input: noise(edit rng, 120)) == CommandResult {}
    right = run_command("park overview 3600").stdout
    write_file("park/pages-16", backup)
    expect stopped_early(run_command("park overview 3600"), right)
  })
}

// ## An older head among newer pages

// A copy that's made without the lock can have the head from before an append, and later pages.
test "readings past the end are reported, even if they cancel out" with scenarios {
  with_series(seven + "400\n", () => {
    earlier_head = file("head")
    expect run_command("park append", input: "5\n-5\n") == CommandResult {}
    write_file("park/head", earlier_head)
    expect is_damage_report(run_command("park check"))

    // The -5 would be counted in with this reading, which would come back as 2.
    before = files()
    expect is_damage_report(run_command("park append", input: "7\n"))
    expect files() == before
  })
}

test "a check reports a newer page beyond the slots that the head counts" with scenarios {
  readings = each("", loud(256))
  with_series(readings, () => {
    backup = files()
    expect run_command("park append", input: "1\n2\n") == CommandResult {}
    newer = file("pages-8")
    put_files(backup)
    write_file("park/pages-8", newer)
    expect is_damage_report(run_command("park check"))
    expect run_command("park read") == prints(readings)
  })
}

test "an empty append doesn't wipe out the pages that an older head doesn't count" with scenarios {
  earlier = each(0, 1000)
  with_series(loud(earlier), () => {
    older_head = file("head")
    expect run_command("park append", input: loud(100_000 - earlier)) == CommandResult {}
    right_head = file("head")
    write_file("park/head", older_head)
    expect is_damage_report(run_command("park check"))
    expect is_damage_report(run_command("park append"))

    write_file("park/head", right_head)
    expect run_command("park read") == prints(loud(100_000))
  })
}

test "bytes in a shelf that has no slots stop an append" with scenarios {
  with_series("0\n".repeat(256) + "200\n-200\n", () => {
    write_file("park/pages-32", "bytes that the head doesn't count\n")
    expect is_damage_report(run_command("park append", input: "412\n"))
    expect run_command("park read --from 255") == prints("0\n200\n-200\n")
  })
}

// These succeed, have nothing to do, or are refused for another reason.
const every_change: List<Text> = [
  "append",
  "append --at 5",
  "append --skip-to 2000",
  "replace 0",
  "replace 2000",
  "erase 0 0",
  "erase 0 7",
  "erase 5 2000",
  "adjust 0 0 0",
  "adjust 0 7 15",
  "adjust 0 7 2147483647",
]

fn expect_every_change_to_be_refused() {
  before = files()
  expect is_damage_report(run_command("park check"))
  for command in every_change {
    expect is_damage_report(run_command("park {command}", input: "5\n"))
    expect files() == before
  }
}

test "a file that goes on past its last slot stops every change, and no query" with scenarios {
  (readings, shelf) = (each("", seven, with_gaps()), each(Shelf.all))
  extra = List.filled(each(1, shelf.slot_size()), u8(7))
  with_series(readings, () => {
    queries = every_zoom().filter(command => command != "park check")
    answered = answers(queries)
    write_file("park/{shelf.file_name}", file(shelf.file_name) + extra)
    expect_every_change_to_be_refused()
    expect answers(queries) == answered

    // README.md tells people to do this, if they have neither the right head nor a backup.
    set_up("new", run_command("park read").stdout)
    expect run_command("new read") == prints(readings)
  })
}

// A head that has a journal, or no pages, may be an interrupted change's. But no change shortens a
// series, so none could have left these.
test "no head of any kind lets a change destroy the pages of later seconds" (seed: u8, size: u16)
    with scenarios {
  var rng = random.new(u64(seed))
  seconds = Int(size) % 600
  earlier = each(noise(edit rng, seconds), "0\n".repeat(seconds), "NA\n".repeat(seconds))
  is_interrupted = each(false, true)
  with_series("", () => {
    changes_before = if is_interrupted { just_after_journal } else { 1000 }
    outcome = run_on_failing_disk("park append", earlier, changes_before)
    expect outcome.exit_code == 0 and outcome.stderr.starts_with(journal_warning) == is_interrupted
    older_head = file("head")
    later = noise(edit rng, 3000)
    expect run_command("park append", input: later) == CommandResult {}
    right_head = file("head")

    write_file("park/head", older_head)
    expect_every_change_to_be_refused()
    write_file("park/head", right_head)
    expect run_command("park read") == prints(earlier + later)
  })
}
