// A change is there whole or not at all, whatever interrupts it, and the next one clears up.
import sim
import server/scenarios { CommandResult, check_all_or_nothing, main_host, run_command, write_file }
import ../main { on_new_machine }
import ../slots { Shelf }
import ../volume { just_after_journal }
import ./formats { with_format_1 }
import ./helpers {
  answers, ends_at, every_count, every_zoom, file, file_names, files, four_pages, has_journal,
  journal_warning, leave_in_journal, loud, prints, run_on_failing_disk, set_up, seven, with_gaps,
  with_series,
}

// Between them, these overwrite, add, move and release pages, and cross into a new disk block.
table Change | command: Str {
  correct    | "park replace 250"
  release    | "park replace 0"
  narrow     | "park replace 512"
  silence    | "park replace 0"
  extend     | "park append --at 912"
}

fn Change.input(self) -> Text {
  match self {
    :correct => "7\n".repeat(12)
    :release => "0\n".repeat(256)
    :narrow => "3\n4\n".repeat(128)
    :silence => "0\n".repeat(912)
    :extend => loud(2000)
  }
}

// Between them, these make a series' first gap, join two, and fill the last.
table Outage | command: Str                 | had_gaps: Bool {
  first      | "park erase 200 800"         | false
  joined     | "park erase 90 300"          | true
  marked     | "park replace 600"           | true
  filled     | "park replace 0"             | true
  skipped    | "park append --skip-to 1300" | false
}

fn Outage.input(self) -> Text {
  match self {
    :first | :joined => ""
    :marked | :skipped => "0\nNA\n7\n"
    :filled => loud(602)
  }
}

fn cut_power() { main_host().edit_disk((edit disk) => disk.restart(0)) }

fn set_free_bytes(free: Int) { main_host().edit_disk((edit disk) => disk.free_bytes = free) }

// Runs a command with a fault at any of its file operations, and perhaps a power cut after that.
// `simulate` would put that one after a later query, which may show a change that it then undoes.
fn interrupt(command: Str, input: Str, fault: sim.FaultKind) {
  _ = simulate(only: [fault], () => run_command(command, input: input))
  if fault != :power_loss and each(false, true) { cut_power() }
}

// The page files are just as long as `status` says.
fn has_no_waste() -> Bool {
  bytes = Shelf.all.sum(shelf => file(shelf.file_name).size)
  run_command("park status").stdout.ends_with("bytes {bytes}\n")
}

// ## A fault at any file operation

test "whatever fails, a series is created or it isn't" with scenarios {
  on_new_machine(() => { check_all_or_nothing("park create", reads: ["park status"]) })
}

test "whatever fails, every zoom shows the old series or the new one" with scenarios {
  set_time_limit(120s)
  change = each(Change.all)
  with_series(four_pages(), () => {
    check_all_or_nothing(change.command, input: change.input(), reads: every_zoom())
  })
}

test "whatever fails, readings, gaps and counts are all old or all new" with scenarios {
  set_time_limit(240s)
  change = each(Outage.all)
  with_series(if change.had_gaps { with_gaps() } else { four_pages() }, () => {
    check_all_or_nothing(change.command, input: change.input(), reads: every_count)
  })
}

// With gaps, the pages that have their edges move to a wider shelf.
test "whatever fails, an adjustment is made in full or not at all" with scenarios {
  set_time_limit(240s)
  (readings, operands) = each((four_pages(), "250 800 15"), (with_gaps(), "50 700 -70000"))
  with_series(readings, () => check_all_or_nothing("park adjust {operands}", reads: every_count))
}

test "whatever fails, a format 1 folder is changed whole or not at all" with scenarios {
  set_time_limit(120s)
  with_format_1(has_journal: each(false, true), () => {
    check_all_or_nothing("park replace 0", input: "0\n0\n0\n", reads: every_zoom())
  })
}

test "whatever fails in a change that inherits a journal, the earlier one stays" with scenarios {
  set_time_limit(120s)

  // The disk's first failure leaves the shelves untouched, or partly written.
  (earlier, changes_before, later) = each(
    (Change.narrow, just_after_journal, Change.release),
    (Change.release, just_after_journal + 4, Change.narrow),
    (Change.correct, just_after_journal + 8, Change.silence),
  )

  with_series(four_pages(), () => {
    outcome = run_on_failing_disk(earlier.command, earlier.input(), changes_before)
    expect outcome.stderr.starts_with(journal_warning) and has_journal()
    check_all_or_nothing(later.command, input: later.input(), reads: every_zoom())
  })
}

// ## Finding out whether a change was made

// A recordist who's told that an append is already there will throw the recording away.
test "an append survives a power cut once a retry has made it or found it" with scenarios {
  with_series("1\n", () => {
    input = each("2\n", "0\n")
    _ = simulate(only: [:crash, :error], () => run_command("park append --at 1", input: input))
    retry = run_command("park append --at 1", input: input)
    expect retry == CommandResult {} or retry == ends_at(2)

    cut_power()
    expect run_command("park read") == prints("1\n{input}")
  })
}

test "a skip survives a power cut once a retry has made it or found it" with scenarios {
  with_series("1\n", () => {
    input = each("2\n", "")
    _ = simulate(only: [:crash, :error], () => run_command("park append --skip-to 3", input: input))
    retry = run_command("park append --skip-to 3", input: input)
    expect retry == CommandResult {} or (input != "" and retry == ends_at(4))

    cut_power()
    expect run_command("park read") == prints("1\nNA\nNA\n{input}")
  })
}

// README.md tells people to do this, since it isn't safe just to repeat an adjustment.
test "once an empty append succeeds, a total settles whether an adjustment was made"
    with scenarios {
  with_series("1\n2\n", () => {
    _ = simulate(only: [:crash, :error], () => run_command("park adjust 0 2 15"))
    expect run_command("park append") == CommandResult {}
    total = run_command("park total")

    cut_power()
    if total == prints("3\n") { expect run_command("park adjust 0 2 15") == CommandResult {} }
    expect run_command("park read") == prints("16\n17\n")
  })
}

// ## A change that stays in the journal

test "a change that doesn't fit on its shelves stands, with a warning" with scenarios {
  with_series("", () => {
    // There's room for the change's 16,472 bytes in the journal, but not for them twice over.
    set_free_bytes(20_000)
    outcome = run_command("park append", input: seven)
    expect outcome
      == CommandResult { stderr: "{journal_warning}\"park/pages-64\": the disk is full\n" }
    expect run_command("park read") == prints(seven)
  })
}

test "an erasure that stays in the journal stands, with a warning" with scenarios {
  with_series(four_pages(), () => {
    leave_in_journal("park erase 200 800")
    expect has_journal() and run_command("park gaps") == prints("200 800\n")
    answered = answers(every_count)
    expect run_command("park erase 0 0") == CommandResult {}
    expect not has_journal() and answers(every_count) == answered
  })
}

test "an adjustment that stays in the journal stands, and can be undone" with scenarios {
  with_series(with_gaps(), () => {
    answered = answers(every_zoom())
    leave_in_journal("park adjust 50 700 15")
    expect has_journal() and run_command("park read --from 49 --to 51") == prints("100\n915\n")

    left = files()
    expect run_command("park adjust 0 700 {2_147_483_647 - 900}").exit_code == 1
    expect files() == left

    expect run_command("park adjust 50 700 -15") == CommandResult {}
    expect not has_journal() and answers(every_zoom()) == answered
  })
}

test "a leftover journal gets a warning, and stays until the next change" with scenarios {
  change = each(Change.all)
  changes_before = each(0..42)
  with_series(four_pages(), () => {
    outcome = run_on_failing_disk(change.command, change.input(), changes_before)
    if changes_before == 41 { expect outcome == CommandResult {} }  // So no failure was left out.
    if outcome.exit_code == 0 and has_journal() {
      expect outcome.stderr.starts_with(journal_warning)
    }

    (left, answered) = (files(), answers(every_zoom()))
    expect files() == left
    expect answered.all(answer => answer.exit_code == 0)

    expect run_command("park append") == CommandResult {}
    expect not has_journal() and answers(every_zoom()) == answered
    expect has_no_waste()
  })
}

test "whatever a kill or a power cut leaves, the next change clears it up" with scenarios {
  (command, input) = each(
    ("park replace 0", "0\n".repeat(912)),
    ("park erase 1 900", ""),
    ("park append", loud(600)),
  )

  with_series(four_pages(), () => {
    interrupt(command, input, each(:crash, :power_loss))
    answered = answers(every_zoom())
    expect answered.all(answer => answer.exit_code == 0)
    expect run_command("park append") == CommandResult {}
    expect answers(every_zoom()) == answered
      and not has_journal()
      and files().size == file_names.size
    expect has_no_waste()
  })
}

// ## The disk that it takes to finish one

test "a disk that had room for an append has room to finish it" with scenarios {
  with_series("", () => {
    // The pages take 58 KB, so there's room for them twice over, and not three times.
    set_free_bytes(130_000)
    outcome = run_on_failing_disk("park append", loud(20_000), 100)
    expect outcome.stderr.starts_with(journal_warning) and has_journal()
    expect run_command("park append") == CommandResult {}
    expect not has_journal() and run_command("park read") == prints(loud(20_000))
  })
}

// The free disk that a change needs by itself: for its journal, and for what its shelves gain.
fn room_for(command: Str, input: Str, readings: Str) -> Int {
  set_up("alone", readings)
  before = files("alone")
  leave_in_journal("alone {command}", input)
  journal = files("alone")["head"]
  expect run_command("alone append") == CommandResult {}

  var room = journal.size
  for name, bytes in files("alone") { room += max(bytes.size - before[name].size, 0) }
  room
}

// Between them, these add, overwrite, move and release pages, and the last leaves no journal.
test "whatever interrupts a change, its own room is enough to finish it and go on" with scenarios {
  set_time_limit(120s)
  readings = "2147483647\n-1\n".repeat(1280)
  (command, input) = each(
    ("append", readings),
    ("replace 0", "-2\n2147483647\n".repeat(1280)),
    ("replace 0", loud(2560)),
    ("erase 0 1000", ""),
    ("replace 0", "0\n".repeat(2560)),
  )

  with_series(readings, () => {
    set_free_bytes(room_for(command, input, readings) + 1000)
    interrupt("park {command}", input, each(:crash, :power_loss, :error))

    // A correction of one second needs less than any of those has needed or given back.
    found = run_command("park read").stdout
    correction = if found == readings { "" } else { "5\n" }
    expect run_command("park replace 0", input: correction) == CommandResult {}
    expect not has_journal() and run_command("park check") == prints("ok\n")
    expect run_command("park read").stdout.lines()[correction.count("\n")..]
      == found.lines()[correction.count("\n")..]
  })
}
