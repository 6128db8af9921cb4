// These tests run the real main on a simulated machine.
import file_details
import random
import sim
import server/scenarios {
  CommandResult, check_all_or_nothing, check_concurrent, main_host, read_file_bytes, run_command,
  start_command, write_file,
}
import ./pages
import ./slots { Shelf }
import ./volume { just_after_journal }

fn on_new_machine(scene: fn()) { scenarios.run(main, autostart: false, scene) }

// Makes a folder afresh, with a series of these readings, or with no series if that's none.
fn set_up(folder: Str, readings: Str?) {
  main_host().run_function(() => io.remove_tree("./{folder}"))
  some(lines) = readings else return main_host().run_function(() => io.make_folders("./{folder}"))
  expect run_command("{folder} create") == CommandResult {}
  expect run_command("{folder} append", input: lines) == CommandResult {}
}

// Runs a test's commands on a machine whose folder `park` has been set up with these readings.
fn with_series(readings: Str?, scene: fn()) {
  on_new_machine(() => {
    set_up("park", readings)
    scene()
  })
}

fn prints(stdout: Str) -> CommandResult { CommandResult { stdout } }

fn refused(message: Str) -> CommandResult {
  CommandResult { exit_code: 1, stderr: "levels: {message}\n" }
}

test "appended readings read back" with scenarios {
  with_series("412\n-3\n", () => {
    write_file("more", " 2147483647\r\n-2147483648\n")
    expect run_command("park append more") == CommandResult {}
    expect run_command("park read") == prints("412\n-3\n2147483647\n-2147483648\n")
    expect run_command("park read --from 1 --to 3") == prints("-3\n2147483647\n")
    expect run_command("park read --from 4") == prints("")
  })
}

test "one bad line refuses the whole input" with scenarios {
  with_series("1\n", () => {
    line = each("", "loud", "41.2", "1 2", "2147483648", "-2147483649", "99999999999999999999")
    expect run_command("park append", input: "2\n{line}\n3\n") == not_a_reading(2)
    expect run_command("park read") == prints("1\n")
  })
}

fn past_the_end(second: Int) -> CommandResult {
  refused("that goes past the end of the series, which is at second {second}")
}

fn not_a_reading(line_number: Int) -> CommandResult {
  refused("line {line_number}: expected a whole number from -2147483648 to 2147483647, or NA")
}

fn cut_short(line_number: Int) -> CommandResult {
  refused("line {line_number}: no line ending, so the reading may be cut short")
}

test "a last line with no line ending is refused" with scenarios {
  with_series("", () => {
    expect run_command("park append", input: "409\n415\n41") == cut_short(3)
    expect run_command("park append --at 0", input: "409\r\n 415 \n412\n") == CommandResult {}
    write_file("fix.txt", "410\n41")
    expect run_command("park replace 1 fix.txt") == cut_short(2)
    expect run_command("park append", input: "408\r") == cut_short(1)
    expect run_command("park append", input: "408\nwind\n41") == not_a_reading(2)
    expect run_command("park append --at 3", input: "") == CommandResult {}
    expect run_command("park read") == prints("409\n415\n412\n")
  })
}

test "a line with no ending is called that, whatever is in it" with scenarios {
  with_series("", () => {
    expect run_command("park append", input: "1\n{each("-", " ", "\r", "wind", "2\r3")}")
      == cut_short(2)
  })
}

test "a byte-order mark is dropped, but only before the first line" with scenarios {
  with_series("\u{feff}1\n", () => {
    expect run_command("park append", input: "\u{feff}") == cut_short(1)
    expect run_command("park append", input: "2\n\u{feff}3\n") == not_a_reading(2)
    expect run_command("park read") == prints("1\n")
  })
}

test "a line may be longer than the pieces that input is read in" with scenarios {
  long_line = " ".repeat(200_000) + "2"
  with_series("1\n{long_line}\n3\n", () => {
    expect run_command("park append", input: "4\n{long_line}") == cut_short(2)
    expect run_command("park read") == prints("1\n2\n3\n")
  })
}

data RecordedLine { reading: haar.Reading, is_padded: Bool, has_cr: Bool }
type RecordedLines = List<RecordedLine> where it.size <= 3

fn RecordedLine.text(self) -> Text {
  padding = if @is_padded { " " } else { "" }
  "{padding}{@reading}{padding}{if @has_cr { "\r" } else { "" }}\n"
}

test "wherever a recorder dies, only what it meant to write is stored" (lines: RecordedLines)
    with scenarios {
  (is_append, is_file) = (each(true, false), each(true, false))
  whole = lines.map(line => line.text()).join("")
  with_series("0\n".repeat(lines.size), () => {
    var stored = List.filled(lines.size, 0)
    for size in 0..=whole.size {
      input = whole[..size]
      write_file("recorded", input)
      command = if is_append { "park append" } else { "park replace 0" }
      outcome = if is_file {
        run_command("{command} recorded")
      } else {
        run_command(command, input: input)
      }

      finished = lines[..input.count("\n")].map(line => Int(line.reading))
      if input == "" or input.ends_with("\n") {
        expect outcome == CommandResult {}
        stored = if is_append { stored + finished } else { finished + stored[finished.size..] }
      } else {
        expect outcome == cut_short(finished.size + 1)
      }

      expect run_command("park read") == prints(stored.map(reading => "{reading}\n").join(""))
    }
  })
}

test "a series can be created in a folder that's there already" with scenarios {
  with_series(none, () => {
    expect run_command("park create") == CommandResult {}
    expect run_command("park append", input: seven) == CommandResult {}
    expect run_command("park read") == prints(seven)
  })
}

test "mistakes in a command" with scenarios {
  with_series("1\n2\n", () => {
    expect run_command("park create") == refused("that folder already has a series")
    expect run_command("prak append", input: "1\n") == refused("there's no series in that folder")
    expect run_command("park read --to 3") == past_the_end(2)
    expect run_command("park read --from 2 --to 1") == refused("the range ends before it starts")
    expect run_command("park read --from -1").exit_code == 2
    expect run_command("park append gone")
      == CommandResult { exit_code: 3, stderr: "levels: \"gone\": no such file or folder\n" }
  })
}

test "a series that has lost its head isn't taken for an empty folder" with scenarios {
  with_series(seven, () => {
    scenarios.remove_file("park/head")
    expect run_command(each("park check", "park read", "park append"))
      == CommandResult { exit_code: 3, stderr: "levels: \"park/head\": no such file or folder\n" }
  })
}

const seven = "412\n415\n409\n780\n795\n411\n408\n"

test "totals of ranges" with scenarios {
  with_series(seven, () => {
    expect run_command("park total") == prints("3630\n")
    expect run_command("park total --from 3 --to 5") == prints("1575\n")
    expect run_command("park total --from 7") == prints("0\n")
  })
}

test "overviews at any width" with scenarios {
  with_series(seven, () => {
    expect run_command("park overview 3")
      == prints("0 3 1236 412.00\n3 6 1986 662.00\n6 7 408 408.00\n")
    expect run_command("park overview 2 --from 1 --to 4")
      == prints("1 3 824 412.00\n3 4 780 780.00\n")
    expect run_command("park overview 9223372036854775807") == prints("0 7 3630 518.57\n")
    expect run_command("park overview 0").exit_code == 2
  })
}

test "an empty series" with scenarios {
  with_series("", () => {
    expect run_command("park total") == prints("0\n")
    expect run_command(each("park read", "park overview 60")) == prints("")
  })
}

test "a correction shows at every zoom" with scenarios {
  with_series(seven, () => {
    expect run_command("park replace 3", input: "410\n413\n") == CommandResult {}
    expect run_command("park read") == prints("412\n415\n409\n410\n413\n411\n408\n")
    expect run_command("park overview 4") == prints("0 4 1646 411.50\n4 7 1232 410.67\n")
    expect run_command("park total") == prints("2878\n")
  })
}

test "a correction can reach the end, but not pass it" with scenarios {
  with_series("1\n2\n", () => {
    expect run_command("park replace 1", input: "5\n6\n") == past_the_end(2)
    expect run_command("park replace 1", input: "5\n") == CommandResult {}
    expect run_command("park read") == prints("1\n5\n")
  })
}

test "an append that says where it goes isn't made twice" with scenarios {
  with_series("1\n", () => {
    expect run_command("park append --at 1", input: "2\n") == CommandResult {}
    expect run_command("park append --at 1", input: "2\n") == ends_at(2)
    expect run_command("park read") == prints("1\n2\n")
  })
}

test "zeros take no space" with scenarios {
  with_series(seven, () => {
    expect run_command("park status") == prints("readings 7\npages 11\nbytes 16472\n")
    expect run_command("park replace 0 --pages", input: "0\n".repeat(7))
      == touched("4 read, 0 written, 4 released")
    expect run_command("park status") == prints("readings 7\npages 0\nbytes 0\n")
    expect run_command("park read") == prints("0\n".repeat(7))
  })
}

test "a changed byte is reported, and never gives a wrong number" (pick: u16) with scenarios {
  with_series(seven, () => {
    name = each("head", "pages-16", "pages-64")
    expect run_command("park check") == prints("ok\n")
    flip_bit(name, Int(pick) % file(name).size)
    for command in ["park check", "park read", "park replace 0"] {
      outcome = run_command(command, input: "1\n")
      expect is_damage_report(outcome) and outcome.stdout == ""
    }
  })
}

// A loud page, a quiet one and two more loud ones, so that there are pages to move when one goes.
fn four_pages() -> Text { loud(256) + "1\n2\n".repeat(128) + loud(400) }

fn loud(seconds: Size) -> Text { "900\n100\n".repeat(seconds / 2) }

// Between them, these overwrite, add, move and release pages, and cross into a new disk block.
table Change | command: Str {
  correct    | "park replace 250"
  release    | "park replace 0"
  narrow     | "park replace 512"
  silence    | "park replace 0"
  extend     | "park append --at 912"
}

fn Change.input(self) -> Text {
  match self {
    :correct => "7\n".repeat(12)
    :release => "0\n".repeat(256)
    :narrow => "3\n4\n".repeat(128)
    :silence => "0\n".repeat(912)
    :extend => loud(2000)
  }
}

fn every_zoom(folder: Str = "park") -> List<Text> {
  ["read", "overview 256", "total", "status", "check", "gaps"].map(query => "{folder} {query}")
}

test "whatever fails, every zoom shows the old series or the new one" with scenarios {
  set_time_limit(120s)
  change = each(Change.all)
  with_series(four_pages(), () => {
    check_all_or_nothing(change.command, input: change.input(), reads: every_zoom())
  })
}

test "whatever fails, a series is created or it isn't" with scenarios {
  on_new_machine(() => { check_all_or_nothing("park create", reads: ["park status"]) })
}

table Concurrent | command: Str {
  append         | "park append"
  replace        | "park replace 6"
  erase          | "park erase 5 7"
  read           | "park read"
  check          | "park check"
}

test "two commands at once act as if one ran after the other" with scenarios {
  (first, second) = (each(Concurrent.all), each(Concurrent.all))
  with_series(
    seven,
    () => check_concurrent(
      first.command,
      second.command,
      reads: every_zoom(),
      first_input: "100000\n",
      second_input: "-5\n",
    ),
  )
}

test "of two commands that create the same series, one does" with scenarios {
  on_new_machine(() => {
    check_concurrent(
      "park create",
      each("park create", "park append"),
      reads: ["park read"],
      second_input: "5\n",
    )
  })
}

// Pauses `first` before its nth file operation, and starts `second`. Returns whether that ended
// during the pause, or none if `first` had ended already. Both have to succeed in the end.
// A command that waits for nothing takes about 40 ms of simulated time.
fn ends_beside(first: Str, operation: Int, second: Str) -> Bool? {
  (paused, beside) = sim.pause_at_file_operation(
    operation,
    1h,
    () => run_command(first, input: "5\n"),
    _ => {
      process = start_command(second, piped_input: "5\n".bytes)
      (process, process.wait_for_exit(250ms) is not none)
    },
  )

  expect paused.exit_code == 0
  (process, has_ended) = try beside
  expect process.wait_for_exit(1m) == 0
  has_ended
}

test "no query waits for another, wherever that one has got to" with scenarios {
  (first, second) = (each(every_zoom()), each(every_zoom()))
  with_series(seven, () => {
    var operation = 1
    while ends_beside(first, operation, second) is some(has_ended) {
      expect has_ended
      operation += 1
    }

    expect operation > 1
  })
}

test "a change and any other command take turns" with scenarios {
  other = each(Concurrent.all).command
  (first, second) = each((other, "park append"), ("park append", other))
  with_series(seven, () => {
    var outcomes = List<Bool>()
    while ends_beside(first, outcomes.size + 1, second) is some(has_ended) {
      outcomes.push(has_ended)
    }

    // The second can go ahead only until the first has the lock.
    outcomes.dedup()
    expect outcomes == [true, false]
  })
}

// Runs a change on a disk that fails once, after this many writes, syncs and renames have worked.
fn run_on_failing_disk(command: Str, input: Str, changes_before: Int) -> CommandResult {
  main_host().edit_disk((edit disk) => disk.failing_changes = [changes_before])
  outcome = run_command(command, input: input)
  main_host().edit_disk((edit disk) => disk.failing_changes = [])
  outcome
}

// Makes a change that's saved in the journal, and gets no further.
fn leave_in_journal(command: Str, input: Str = "") {
  expect run_on_failing_disk(command, input, just_after_journal).stderr.starts_with(journal_warning)
}

const file_names: List<Text> = ["head", "pages-8", "pages-16", "pages-32", "pages-64"]

type Files = Map<Text, List<u8>>

// Everything in a folder, by name.
fn files(folder: Str = "park") -> Files {
  main_host().run_function(() => {
    Map.of(io.list_names("./{folder}"), name => (copy name, io.read("./{folder}/{name}")))
  })
}

fn put_files(saved: Files) {
  for name, bytes in saved { write_file("park/{name}", bytes) }
}

fn file(name: Str) -> List<u8> {
  read_file_bytes("park/{name}") else panic("a series has every file")
}

// A head without a journal is smaller than any slot.
fn has_journal() -> Bool { file("head").size > 256 }

// The page files are just as long as `status` says.
fn has_no_waste() -> Bool {
  bytes = Shelf.all.sum(shelf => file(shelf.file_name).size)
  run_command("park status").stdout.ends_with("bytes {bytes}\n")
}

fn answers(queries: [Text]) -> List<CommandResult> { queries.map(query => run_command(query)) }

const journal_warning = "levels: the change is saved, but stays in the journal until the next one: "

test "a change that doesn't fit on its shelves stands, with a warning" with scenarios {
  with_series("", () => {
    // There's room for the change's 16,472 bytes in the journal, but not for them twice over.
    set_free_bytes(20_000)
    outcome = run_command("park append", input: seven)
    expect outcome
      == CommandResult { stderr: "{journal_warning}\"park/pages-64\": the disk is full\n" }
    expect run_command("park read") == prints(seven)
  })
}

test "a leftover journal gets a warning, and stays until the next change" with scenarios {
  change = each(Change.all)
  changes_before = each(0..42)
  with_series(four_pages(), () => {
    outcome = run_on_failing_disk(change.command, change.input(), changes_before)
    if changes_before == 41 { expect outcome == CommandResult {} }  // So no failure was left out.
    if outcome.exit_code == 0 and has_journal() {
      expect outcome.stderr.starts_with(journal_warning)
    }

    (left, answered) = (files(), answers(every_zoom()))
    expect files() == left
    expect answered.all(answer => answer.exit_code == 0)

    expect run_command("park append") == CommandResult {}
    expect not has_journal() and answers(every_zoom()) == answered
    expect has_no_waste()
  })
}

test "whatever fails in a change that inherits a journal, the earlier one stays" with scenarios {
  set_time_limit(120s)

  // The disk's first failure leaves the shelves untouched, or partly written.
  (earlier, changes_before, later) = each(
    (Change.narrow, just_after_journal, Change.release),
    (Change.release, just_after_journal + 4, Change.narrow),
    (Change.correct, just_after_journal + 8, Change.silence),
  )

  with_series(four_pages(), () => {
    outcome = run_on_failing_disk(earlier.command, earlier.input(), changes_before)
    expect outcome.stderr.starts_with(journal_warning) and has_journal()
    check_all_or_nothing(later.command, input: later.input(), reads: every_zoom())
  })
}

// A recordist who's told that an append is already there will throw the recording away.
test "an append survives a power cut once a retry has made it or found it" with scenarios {
  with_series("1\n", () => {
    input = each("2\n", "0\n")
    _ = simulate(only: [:crash, :error], () => run_command("park append --at 1", input: input))
    retry = run_command("park append --at 1", input: input)
    expect retry == CommandResult {} or retry == ends_at(2)

    cut_power()
    expect run_command("park read") == prints("1\n{input}")
  })
}

// A steady sound that's long enough for a query to print some rows, and then a page for each shelf.
fn every_shelf() -> Text {
  "5\n".repeat(4608)
    + "1\n2\n".repeat(128)
    + loud(256)
    + "70000\n-70000\n".repeat(128)
    + "2147483647\n-2147483648\n".repeat(128)
}

fn flip_bit(name: Str, at: Int, bit: Int = 0) {
  var bytes = file(name)
  bytes[at] ^= u8(1 << bit)
  write_file("park/{name}", bytes)
}

fn is_damage_report(outcome: CommandResult) -> Bool {
  outcome.exit_code == 4 and outcome.stderr.starts_with("levels: the series is damaged: ")
}

// The query reported damage, after nothing but some whole rows of the right answer.
fn stopped_early(outcome: CommandResult, right: Str) -> Bool {
  is_damage_report(outcome)
    and right.starts_with(outcome.stdout)
    and (outcome.stdout == "" or outcome.stdout.ends_with("\n"))
}

test "a changed byte in any slot of any shelf never gives a wrong number" (pick: u16, bit: u8)
    with scenarios {
  shelf = each(Shelf.all)
  with_series(every_shelf(), () => {
    queries = ["park overview 300", "park total --from 4700 --to 5500"]
    right = queries.map(query => run_command(query).stdout)
    size = file(shelf.file_name).size
    expect size > 0

    for slot in 0..size / shelf.slot_size() {
      at = slot * shelf.slot_size() + Int(pick) % shelf.slot_size()
      flip_bit(shelf.file_name, at, bit % 8)
      expect is_damage_report(run_command("park check"))
      expect stopped_early(run_command("park read"), every_shelf())
      for i, query in queries {
        outcome = run_command(query)
        expect outcome == prints(right[i]) or stopped_early(outcome, right[i])
      }

      flip_bit(shelf.file_name, at, bit % 8)
    }
  })
}

test "a query prints the rows before the damage, and they're right" with scenarios {
  with_series(every_shelf(), () => {
    flip_bit("pages-8", 100)
    expect run_command("park read") == CommandResult {
      exit_code: 4,
      stdout: "5\n".repeat(4096),
      stderr: "levels: the series is damaged: slot 0 of pages-8 is missing or isn't valid\n",
    }
  })
}

test "a correction doesn't build on a damaged page" with scenarios {
  shelf = each(Shelf.all)
  with_series(every_shelf(), () => {
    flip_bit(shelf.file_name, 100)
    before = files()
    expect is_damage_report(run_command("park replace 4608", input: "0\n".repeat(1024)))
    expect files() == before
  })
}

test "a changed byte in the journal is reported by every command" (pick: u16, bit: u8)
    with scenarios {
  with_series(four_pages(), () => {
    leave_in_journal(Change.narrow.command, Change.narrow.input())
    expect has_journal()
    flip_bit("head", Int(pick) % file("head").size, bit % 8)
    before = files()
    for command in every_zoom() + ["park append", "park replace 0"] {
      outcome = run_command(command, input: "1\n")
      expect is_damage_report(outcome) and outcome.stdout == ""
    }

    expect files() == before
  })
}

// A copy that's made without the lock can have the head from before an append, and later pages.
test "readings past the end are reported, even if they cancel out" with scenarios {
  with_series(seven + "400\n", () => {
    earlier_head = file("head")
    expect run_command("park append", input: "5\n-5\n") == CommandResult {}
    write_file("park/head", earlier_head)
    expect is_damage_report(run_command("park check"))

    // The -5 would be counted in with this reading, which would come back as 2.
    before = files()
    expect is_damage_report(run_command("park append", input: "7\n"))
    expect files() == before
  })
}

test "an old page among newer ones is reported" with scenarios {
  with_series("912\n" + "400\n".repeat(511), () => {
    backup = file("pages-16")
    expect run_command("park replace 0", input: "656\n") == CommandResult {}
    write_file("park/pages-16", backup)
    before = files()
    for command in ["park read", "park check", "park total --to 1", "park replace 1"] {
      outcome = run_command(command, input: "1\n")
      expect is_damage_report(outcome) and outcome.stdout == ""
    }

    expect files() == before
    expect run_command("park total") == prints("205056\n")
  })
}

test "a check reports a newer page beyond the slots that the head counts" with scenarios {
  readings = each("", loud(256))
  with_series(readings, () => {
    backup = files()
    expect run_command("park append", input: "1\n2\n") == CommandResult {}
    newer = file("pages-8")
    put_files(backup)
    write_file("park/pages-8", newer)
    expect is_damage_report(run_command("park check"))
    expect run_command("park read") == prints(readings)
  })
}

fn noise(edit rng: random.Rng, seconds: Size) -> Text {
  var lines = ""
  for _ in 0..seconds { lines.add("{400 + rng.below(50)}\n") }
  lines
}

test "an overview doesn't use the pages from before a correction across the hour" with scenarios {
  var rng = random.new(u64(each(0..100)))
  with_series(noise(edit rng, 7200), () => {
    backup = file("pages-16")
    expect run_command("park replace 3540", input: noise(edit rng, 120)) == CommandResult {}
    right = run_command("park overview 3600").stdout
    write_file("park/pages-16", backup)
    expect stopped_early(run_command("park overview 3600"), right)
  })
}

// The first release wrote these files. Don't write them again: recordists have years in this form.
const first_release_series = embed "golden/"

// It saved this head over theirs, to correct seconds 256 and 257, and never updated the shelves.
const first_release_journal: [u8] = embed "golden_journal/head"

fn with_first_release_series(scene: fn()) {
  on_new_machine(() => {
    for (name, bytes) in first_release_series { write_file("park/{name}", bytes) }
    scene()
  })
}

// Each stretch of sound has a page on a different shelf. This is what follows the second stretch.
fn first_release_ending() -> Text {
  "0\n".repeat(254) + "70000\n3\n" + "0\n".repeat(254) + "2147483647\n-2147483648\n7\n"
}

test "a series that the first release wrote can still be read and changed" with scenarios {
  has_leftover = each(false, true)
  with_first_release_series(() => {
    if has_leftover { write_file("park/head", first_release_journal) }
    later = (if has_leftover { "800\n-50\n" } else { "900\n-100\n" }) + first_release_ending()
    expect run_command("park read") == prints("1\n2\n4\n" + "0\n".repeat(253) + later)
    expect run_command("park status") == prints("readings 771\npages 14\nbytes 14192\n")
    expect run_command("park check") == prints("ok\n")

    expect run_command("park replace 0", input: "0\n0\n0\n") == CommandResult {}
    expect run_command("park append", input: "8\n") == CommandResult {}
    expect run_command("park read") == prints("0\n".repeat(256) + later + "8\n")
    expect run_command("park check") == prints("ok\n")
  })
}

const wrong_page_report = "levels: the series is damaged: "
  + "slot 0 of pages-16 is from another moment or another series than the head\n"

test "a page that's written in a folder of the first release is protected" with scenarios {
  with_first_release_series(() => {
    // This swaps two readings, so the zoom levels fit with either copy of their page.
    before = files()
    expect run_command("park replace 256", input: "-100\n900\n") == CommandResult {}
    after = files()

    // The head and the directories are from one side of the change, and the page from the other.
    (most, other) = each((before, after), (after, before))
    put_files(most)
    write_file("park/pages-16", other["pages-16"])
    for command in ["park read", "park check", "park total --to 257", "park replace 256"] {
      expect run_command(command, input: "1\n")
        == CommandResult { exit_code: 4, stderr: wrong_page_report }
    }
  })
}

test "the pages in a journal of the first release are protected once they're written"
    with scenarios {
  with_first_release_series(() => {
    backup = file("pages-16")
    write_file("park/head", first_release_journal)
    right = run_command("park read")
    expect run_command("park append") == CommandResult {}
    expect run_command("park read") == right and run_command("park check") == prints("ok\n")

    write_file("park/pages-16", backup)
    expect run_command("park check").stderr == wrong_page_report
  })
}

test "whatever fails, a folder of the first release is changed whole or not at all" with scenarios {
  set_time_limit(120s)
  has_leftover = each(false, true)
  with_first_release_series(() => {
    if has_leftover { write_file("park/head", first_release_journal) }
    check_all_or_nothing("park replace 0", input: "0\n0\n0\n", reads: every_zoom())
  })
}

// README.md tells people to do this.
test "a copy of a first release's series has every page protected" with scenarios {
  with_first_release_series(() => {
    readings = run_command("park read").stdout
    expect run_command("new create") == CommandResult {}
    expect run_command("new append", input: readings) == CommandResult {}
    expect run_command("new read") == prints(readings)
    for shelf in Shelf.all {
      for stored in files("new")[shelf.file_name].chunks(shelf.slot_size()) {
        expect slots.is_protected(stored)
      }
    }
  })
}

test "a line of NA is a missing second, and a zero isn't" with scenarios {
  with_series("\u{feff}NA\n401\n NA \r\n0\n410\n", () => {
    expect run_command("park read") == prints("NA\n401\nNA\n0\n410\n")
    expect run_command("park total") == prints("811\n")
    expect run_command("park total --to 1") == prints("0\n")
    expect run_command("park overview 9") == prints("0 5 811 270.33\n")
    expect run_command("park overview 1 --from 2 --to 4") == prints("2 3 0 NA\n3 4 0 0.00\n")
    expect run_command("park status").stdout.starts_with("readings 5\n")
  })
}

test "only a whole line of NA, in capitals, is a missing second" with scenarios {
  with_series("1\n", () => {
    line = each("na", "Na", "N A", "NAN", "N", "-NA", "NA 0", "\u{feff}NA")
    expect run_command("park append", input: "NA\n{line}\n") == not_a_reading(2)
    expect run_command("park append", input: "NA\nNA{each("", "\r")}") == cut_short(2)
    expect run_command("park read") == prints("1\n")
  })
}

test "a correction can drop a reading, and fill a missing second" with scenarios {
  with_series(seven, () => {
    before = run_command("park status")
    expect run_command("park replace 3", input: "NA\nNA\n") == CommandResult {}
    expect run_command("park replace 2", input: "NA\n0\n") == CommandResult {}
    expect run_command("park read") == prints("412\n415\nNA\n0\nNA\n411\n408\n")

    // With the last of them filled, nothing is left of the missing seconds' pages.
    expect run_command("park replace 2", input: "409\n780\n795\n") == CommandResult {}
    expect run_command("park read") == prints(seven)
    expect run_command("park status") == before
  })
}

test "--count ends each line with the number of recorded seconds" with scenarios {
  with_series("401\nNA\n0\nNA\nNA\nNA\n-3\n", () => {
    expect run_command("park total --count") == prints("398 3\n")
    expect run_command("park total --count --from 1 --to 3") == prints("0 1\n")
    expect run_command("park total --count --from 3 --to {each(3, 6)}") == prints("0 0\n")
    expect run_command("park overview 3 --count")
      == prints("0 3 401 200.50 2\n3 6 0 NA 0\n6 7 -3 -3.00 1\n")
    expect run_command("park total --count --to 8").exit_code == 1
    expect run_command("park read --count").exit_code == 2
  })
}

test "a total reads the missing seconds' pages only to count them" with scenarios {
  with_series("401\nNA\n7\n", () => {
    (options, pages) = each(("--to 1", 4), ("--to 1 --count", 8), ("--count", 0))
    expect run_command("park total {options} --pages").stderr
      == "levels: pages: {pages} read, 0 written, 0 released\n"
  })
}

test "gaps lists each run of missing seconds, cut at the range" with scenarios {
  with_series("NA\n0\nNA\n", () => {
    expect run_command("park append", input: "NA\nNA\n5\n6\nNA\n") == CommandResult {}
    expect run_command("park gaps") == prints("0 1\n2 5\n7 8\n")
    expect run_command("park gaps --from 3 --to 4") == prints("3 4\n")
    expect run_command("park gaps --from 4") == prints("4 5\n7 8\n")
    expect run_command("park gaps --from {each("5 --to 7", "3 --to 3", "8")}") == prints("")
    expect run_command("park gaps --to 9") == past_the_end(8)
    expect run_command("park gaps --from 3 --to 2") == refused("the range ends before it starts")
  })
}

test "a series with nothing missing has no gaps, and reads no page to say so" with scenarios {
  with_series(each("", "0\n0\n", seven), () => {
    expect run_command("park gaps --pages") == touched("0 read, 0 written, 0 released")
  })
}

test "an erased stretch is missing at every zoom" with scenarios {
  with_series(seven, () => {
    expect run_command("park erase 3 5") == CommandResult {}
    expect run_command("park read") == prints("412\n415\n409\nNA\nNA\n411\n408\n")
    expect run_command("park overview 4 --count") == prints("0 4 1236 412.00 3\n4 7 819 409.50 2\n")
    expect run_command("park total --count") == prints("2055 5\n")
    expect run_command("park erase 5 7") == CommandResult {}
    expect run_command("park gaps") == prints("3 7\n")
  })
}

test "an erasure that's refused, empty or already made changes nothing" with scenarios {
  with_series(seven + "NA\nNA\nNA\n", () => {
    before = files()
    expect run_command("park erase {each("0 11", "11 11")}") == past_the_end(10)
    expect run_command("park erase 5 4") == refused("the range ends before it starts")
    expect run_command("park erase {each("2 2", "10 10", "7 10", "8 9")}") == CommandResult {}
    expect files() == before
  })
}

fn ends_at(second: Int) -> CommandResult {
  refused("the series ends at second {second}, not where it was expected to")
}

test "a skip, an erasure and a correction make runs that join up" with scenarios {
  with_series("401\n NA \r\n0\n410\n", () => {
    expect run_command("park append --skip-to 9", input: "300\n305\n-3\n") == CommandResult {}
    expect run_command("park erase 3 5") == CommandResult {}
    expect run_command("park replace 8", input: "290\nNA\n") == CommandResult {}
    expect run_command("park overview 4 --count")
      == prints("0 4 401 200.50 2\n4 8 0 NA 0\n8 12 592 197.33 3\n")
    expect run_command("park gaps --to 7") == prints("1 2\n3 7\n")
    expect run_command("park read") == prints("401\nNA\n0\nNA\nNA\nNA\nNA\nNA\n290\nNA\n305\n-3\n")
  })
}

test "a skip isn't made twice" with scenarios {
  with_series("1\n", () => {
    expect run_command("park append --skip-to 3") == CommandResult {}
    expect run_command("park append --skip-to 3") == CommandResult {}
    expect run_command("park append --skip-to 3", input: "2\n") == CommandResult {}
    expect run_command("park append --skip-to 3", input: each("", "2\n")) == ends_at(4)
    expect run_command("park read") == prints("1\nNA\nNA\n2\n")
  })
}

test "--at checks the end before the skip" with scenarios {
  with_series("1\n", () => {
    expect run_command("park append --at 3 --skip-to 3") == ends_at(1)
    expect run_command("park append --at 1 --skip-to 0") == ends_at(1)
    expect run_command("park append --at 1 --skip-to 3") == CommandResult {}
    expect run_command("park append --at 1 --skip-to 3") == ends_at(3)
  })
}

test "refused input skips nothing" with scenarios {
  with_series("1\n", () => {
    before = files()
    expect run_command("park append --skip-to 9", input: each("2\nwind\n", "2")).exit_code == 1
    expect files() == before
  })
}

test "missing seconds count toward the limit" with scenarios {
  with_series("", () => {
    too_long = refused("a series can't have more than 4294967296 readings")
    expect run_command("park append --skip-to 4294967295", input: "1\nNA\n") == too_long
    expect run_command("park append --skip-to 4294967296") == CommandResult {}
    expect run_command("park append", input: "NA\n") == too_long
    expect run_command("park status") == prints("readings 4294967296\npages 0\nbytes 0\n")
    expect run_command("park gaps") == prints("0 4294967296\n")

    expect run_command("park replace 4294967295", input: "0\n") == CommandResult {}
    expect run_command("park overview 4294967296 --count") == prints("0 4294967296 0 0.00 1\n")
  })
}

// This has a gap inside a page, and one that covers a page.
fn with_gaps() -> Text {
  loud(100) + "NA\n0\n" + loud(100) + "NA\n".repeat(400) + loud(200)
}

const every_count: List<Text> = [
  "park read",
  "park gaps",
  "park overview 256 --count",
  "park total --count",
  "park check",
]

// Between them, these make a series' first gap, join two, and fill the last.
table Outage | command: Str                 | had_gaps: Bool {
  first      | "park erase 200 800"         | false
  joined     | "park erase 90 300"          | true
  marked     | "park replace 600"           | true
  filled     | "park replace 0"             | true
  skipped    | "park append --skip-to 1300" | false
}

fn Outage.input(self) -> Text {
  match self {
    :first | :joined => ""
    :marked | :skipped => "0\nNA\n7\n"
    :filled => loud(602)
  }
}

test "whatever fails, readings, gaps and counts are all old or all new" with scenarios {
  set_time_limit(240s)
  change = each(Outage.all)
  with_series(if change.had_gaps { with_gaps() } else { four_pages() }, () => {
    check_all_or_nothing(change.command, input: change.input(), reads: every_count)
  })
}

test "an erasure that stays in the journal stands, with a warning" with scenarios {
  with_series(four_pages(), () => {
    leave_in_journal("park erase 200 800")
    expect has_journal() and run_command("park gaps") == prints("200 800\n")
    answered = answers(every_count)
    expect run_command("park erase 0 0") == CommandResult {}
    expect not has_journal() and answers(every_count) == answered
  })
}

test "a skip survives a power cut once a retry has made it or found it" with scenarios {
  with_series("1\n", () => {
    input = each("2\n", "")
    _ = simulate(only: [:crash, :error], () => run_command("park append --skip-to 3", input: input))
    retry = run_command("park append --skip-to 3", input: input)
    expect retry == CommandResult {} or (input != "" and retry == ends_at(4))

    cut_power()
    expect run_command("park read") == prints("1\nNA\nNA\n{input}")
  })
}

test "a changed byte never changes which seconds are missing" (pick: u16, bit: u8) with scenarios {
  with_series(with_gaps(), () => {
    queries = every_count.filter(command => command != "park check")
    right = queries.map(query => run_command(query).stdout)
    for shelf in Shelf.all {
      for slot in 0..file(shelf.file_name).size / shelf.slot_size() {
        at = slot * shelf.slot_size() + Int(pick) % shelf.slot_size()
        flip_bit(shelf.file_name, at, bit % 8)
        expect is_damage_report(run_command("park check"))
        for i, query in queries {
          outcome = run_command(query)
          expect outcome == prints(right[i]) or stopped_early(outcome, right[i])
        }

        flip_bit(shelf.file_name, at, bit % 8)
      }
    }
  })
}

test "a changed byte in the number of missing seconds is reported" with scenarios {
  with_series(with_gaps(), () => {
    flip_bit("head", file("head").size - each(5..=12))
    for command in every_count + ["park erase 0 1"] {
      outcome = run_command(command)
      expect is_damage_report(outcome) and outcome.stdout == ""
    }
  })
}

test "a series that the first release wrote has no gaps, and can be given some" with scenarios {
  has_leftover = each(false, true)
  with_first_release_series(() => {
    if has_leftover { write_file("park/head", first_release_journal) }
    expect run_command("park gaps") == prints("")
    expect run_command("park total --count --to 256") == prints("7 256\n")

    expect run_command("park erase 2 258") == CommandResult {}
    expect run_command("park replace 0", input: "NA\n") == CommandResult {}
    expect run_command("park append --skip-to 773", input: "8\n") == CommandResult {}
    expect run_command("park read")
      == prints("NA\n2\n" + "NA\n".repeat(256) + first_release_ending() + "NA\nNA\n8\n")
    expect run_command("park check") == prints("ok\n")
  })
}

// The second release wrote these files, from `with_zeros`. Don't write them again either.
const second_release_series = embed "golden_second/"
const with_zeros = "412\n0\n0\n0\n795\n411\n408\n"

test "a series with nothing missing is stored just as the second release stored it" with scenarios {
  with_series(with_zeros, () => {
    for (name, bytes) in second_release_series { expect read_file_bytes("park/{name}") == bytes }
    expect run_command("park overview 4 --count") == prints("0 4 412 103.00 4\n4 7 1614 538.00 3\n")
  })
}

test "a copy by read and append has the same gaps" with scenarios {
  with_series(with_gaps(), () => {
    expect run_command("park append --skip-to 900") == CommandResult {}
    expect run_command("new create") == CommandResult {}
    expect run_command("new append", input: run_command("park read").stdout) == CommandResult {}
    for query in ["read", "gaps", "status"] {
      expect run_command("new {query}") == run_command("park {query}")
    }
  })
}

test "a skip and any other command at once act as if one ran after the other" with scenarios {
  skip = "park append --skip-to 9"
  other = each(skip, "park append", "park erase 5 9", "park gaps")
  with_series(seven, () => {
    check_concurrent(skip, other, reads: every_count, first_input: "3\n", second_input: "-5\n")
  })
}

test "an adjustment shows at every zoom" with scenarios {
  with_series(seven, () => {
    expect run_command("park adjust 1 5 15") == CommandResult {}
    expect run_command("park read") == prints("412\n430\n424\n795\n810\n411\n408\n")
    expect run_command("park adjust 4 7 -500") == CommandResult {}
    expect run_command("park adjust 5 8 3") == past_the_end(7)
    expect run_command("park adjust 0 7 1.5").exit_code == 2
    expect run_command("park overview 3")
      == prints("0 3 1266 422.00\n3 6 1016 338.67\n6 7 -92 -92.00\n")
  })
}

test "adjustments add up, read no input and say which pages they touched" with scenarios {
  with_series(seven, () => {
    expect run_command("park adjust 1 3 -10", input: "wind") == CommandResult {}
    expect run_command(each("park adjust 1 3 -10 --pages", "--pages park adjust 1 3 -10"))
      == touched("4 read, 4 written, 0 released")
    expect run_command("park read --to 4") == prints("412\n395\n389\n780\n")
  })
}

test "an adjustment leaves a missing second missing, and doesn't pass over a zero" with scenarios {
  with_series("401\nNA\n0\n-15\nNA\nNA\n", () => {
    expect run_command("park adjust 0 6 15") == CommandResult {}
    expect run_command("park read") == prints("416\nNA\n15\n0\nNA\nNA\n")
    expect run_command("park total --count") == prints("431 3\n")
    expect run_command("park gaps") == prints("1 2\n4 6\n")
    expect run_command("park check") == prints("ok\n")
  })
}

test "an adjustment that's refused or has nothing to do changes nothing" with scenarios {
  with_series(seven + "NA\nNA\nNA\n", () => {
    before = files()
    for (start, end) in [(0, 11), (11, 11), (12, 11), (5, 4), (0, 1 << 32)] {
      refusal = run_command("park read --from {start} --to {end}")
      expect refusal.exit_code == 1
      for amount in [15, 0] {
        expect run_command("park adjust {start} {end} {amount}") == refusal
      }
    }

    for operands in ["2 2 15", "10 10 15", "0 10 0", "7 10 15"] {
      expect run_command("park adjust {operands}") == CommandResult {}
    }

    expect files() == before
  })
}

test "a bad amount, or a second above 2^32, is a bad command line" with scenarios {
  with_series("0\n", () => {
    before = files()
    for amount in ["", "1.5", "-1.5", "1e3", "NA", "-", "2147483648", "-2147483648", "1 2"] {
      expect run_command("park adjust 0 1 {amount}".trim()).exit_code == 2
    }

    for range in ["0 4294967297", "4294967297 1", "-1 1"] {
      expect run_command("park adjust {range} 15").exit_code == 2
    }

    expect files() == before
  })
}

test "an adjustment is refused whole if a reading wouldn't fit" with scenarios {
  with_series("0\nNA\n1\n-1\n-2\n", () => {
    (amount, second) = each((2_147_483_647, 2), (-2_147_483_647, 4))
    (before, answered) = (files(), answers(every_zoom()))
    expect run_command("park adjust 0 5 {amount}")
      == refused("the reading at second {second} wouldn't stay between -2147483648 and 2147483647")
    expect files() == before

    expect run_command("park adjust 0 {second} {amount}") == CommandResult {}
    expect run_command("park read --to 1") == prints("{amount}\n")
    expect run_command("park adjust 0 {second} {-amount}") == CommandResult {}
    expect answers(every_zoom()) == answered
  })
}

test "--help lists adjust" with scenarios {
  on_new_machine(() => {
    expect run_command("--help").stdout.contains("adjust START END AMOUNT")
  })
}

// With gaps, the pages that have their edges move to a wider shelf.
test "whatever fails, an adjustment is made in full or not at all" with scenarios {
  set_time_limit(240s)
  (readings, operands) = each((four_pages(), "250 800 15"), (with_gaps(), "50 700 -70000"))
  with_series(readings, () => check_all_or_nothing("park adjust {operands}", reads: every_count))
}

// README.md tells people to do this, since it isn't safe just to repeat an adjustment.
test "once an empty append succeeds, a total settles whether an adjustment was made"
    with scenarios {
  with_series("1\n2\n", () => {
    _ = simulate(only: [:crash, :error], () => run_command("park adjust 0 2 15"))
    expect run_command("park append") == CommandResult {}
    total = run_command("park total")

    cut_power()
    if total == prints("3\n") { expect run_command("park adjust 0 2 15") == CommandResult {} }
    expect run_command("park read") == prints("16\n17\n")
  })
}

test "an adjustment that stays in the journal stands, and can be undone" with scenarios {
  with_series(with_gaps(), () => {
    answered = answers(every_zoom())
    leave_in_journal("park adjust 50 700 15")
    expect has_journal() and run_command("park read --from 49 --to 51") == prints("100\n915\n")

    left = files()
    expect run_command("park adjust 0 700 {2_147_483_647 - 900}").exit_code == 1
    expect files() == left

    expect run_command("park adjust 50 700 -15") == CommandResult {}
    expect not has_journal() and answers(every_zoom()) == answered
  })
}

// Each of these fits alone, but no two of the largest adjustments do.
test "an adjustment and any other command at once act as if one ran after the other"
    with scenarios {
  adjust = "park adjust 2 7 2000000000"
  other = each([adjust, "park adjust 0 4 -15"] + Concurrent.all.map(other => Text(other.command)))
  with_series(
    seven,
    () => check_concurrent(adjust, other, reads: every_zoom(), second_input: "-5\n"),
  )
}

test "an adjustment doesn't pass over a damaged page, even one that it wouldn't write"
    with scenarios {
  shelf = each(Shelf.all)
  with_series(every_shelf(), () => {
    flip_bit(shelf.file_name, 100)
    before = files()
    expect is_damage_report(run_command("park adjust 0 5632 15"))
    expect files() == before
  })
}

test "a series that an earlier release wrote can be adjusted, and put back" with scenarios {
  (folder, has_leftover) = each(
    (first_release_series, false),
    (first_release_series, true),
    (second_release_series, false),
  )

  on_new_machine(() => {
    for (name, bytes) in folder { write_file("park/{name}", bytes) }
    if has_leftover { write_file("park/head", first_release_journal) }
    answered = answers(every_count)
    readings = run_command("park read").stdout.lines().filter_map(line => line.to_int())
    end = min(readings.size, 600)

    expect run_command("park adjust 1 {end} -15") == CommandResult {}
    expect run_command("park read").stdout.lines().filter_map(line => line.to_int())
      == readings[..1] + readings[1..end].map(reading => reading - 15) + readings[end..]
    expect run_command("park check") == prints("ok\n")

    expect run_command("park adjust 1 {end} 15") == CommandResult {}
    expect answers(every_count) == answered
  })
}

test "a backup that takes the folder's name during an adjustment is left alone" with scenarios {
  with_series(four_pages(), () => {
    set_up("backup", seven)
    backed_up = answers(every_zoom("backup"))
    (outcome, swap) = sim.pause_at_file_operation(
      25,
      1m,
      () => run_command("park adjust 1 900 15"),
      _ => main_host().run_function(() => {
        io.rename("park", "old")
        io.rename("backup", "park")
      }),
    )

    expect swap is not none and outcome == CommandResult {}
    expect answers(every_zoom()) == backed_up
    expect run_command("old read --to 2") == prints("900\n115\n")
    expect run_command("old check") == prints("ok\n")
  })
}

// Ways for the name `park` to pass from the folder `first` to the folder `second`.
type Swap = rename | link

fn Swap.name_first(self) {
  main_host().run_function(() => match self {
    :rename => io.rename("first", "park")
    :link => file_details.make_symlink("first", "park")
  })
}

fn Swap.name_second(self) {
  main_host().run_function(() => match self {
    :rename => {
      io.rename("park", "first")
      io.rename("second", "park")
    }
    :link => {
      io.remove("park")
      file_details.make_symlink("second", "park")
    }
  })
}

fn Swap.path_of_second(self) -> Text {
  if self is :rename { "park" } else { "second" }
}

const every_command: List<Text> = [
  "create", "append", "append --at 1", "replace 2", "erase 1 5", "adjust 0 6 15", "read", "total",
  "overview 2", "gaps", "status", "check",
]

// What a command says and leaves when it has such a folder to itself.
fn run_alone(command: Str, readings: Str?) -> (CommandResult, Files) {
  set_up("alone", readings)
  (run_command("alone {command}", input: "5\n"), files("alone"))
}

const other_readings = "1\nNA\n3\n70000\n5\n6\n"

test "whenever the name passes to another folder, a command works on just one" with scenarios {
  set_time_limit(120s)
  (command, swap) = (each(every_command), each(Swap.all))
  (first, second): (Str?, Str?) = if command == "create" {
    each((none, other_readings), (seven, none), (none, none))
  } else {
    (seven, other_readings)
  }

  on_new_machine(() => {
    (on_first, on_second) = (run_alone(command, first), run_alone(command, second))
    for operation in 1..Int.max_value() {
      main_host().run_function(() => io.remove_tree("park"))
      set_up("first", first)
      set_up("second", second)
      before = (files("first"), files("second"))
      swap.name_first()
      (outcome, swapped) = sim.pause_at_file_operation(
        operation,
        1m,
        () => run_command("park {command}", input: "5\n"),
        _ => swap.name_second(),
      )

      if swapped is none {
        expect operation > 1
        break
      }

      after = (files("first"), files(swap.path_of_second()))
      expect (outcome == on_first.0 and after == (on_first.1, before.1))
        or (outcome == on_second.0 and after == (before.0, on_second.1))
    }
  })
}

fn take_turn(folder: Str) -> io.Lock { main_host().run_function(() => io.lock("./{folder}/")) }

test "a command whose folder loses its name while it waits has that folder's turn, and no other's"
    with scenarios {
  (command, swap) = (each(every_command), each(Swap.all))
  (first, second): (Str?, Str?) = if command == "create" {
    (none, none)
  } else {
    (seven, other_readings)
  }

  on_new_machine(() => {
    on_first = run_alone(command, first)
    set_up("first", first)
    set_up("second", second)
    untouched = files("second")
    (first_turn, _second_turn) = (take_turn("first"), take_turn("second"))
    swap.name_first()
    process = start_command("park {command}", piped_input: "5\n".bytes)
    expect process.wait_for_exit(1s) is none

    swap.name_second()
    expect process.wait_for_exit(1s) is none
    _ = take first_turn
    expect process.wait_for_exit(1s) == on_first.0.exit_code
    expect process.stdout() == on_first.0.stdout
    expect files("first") == on_first.1 and files(swap.path_of_second()) == untouched
  })
}

test "a command whose folder is removed while it waits leaves the next one alone" with scenarios {
  command = each(every_command)
  with_series(if command == "create" { none } else { seven }, () => {
    turn = take_turn("park")
    process = start_command("park {command}", piped_input: "5\n".bytes)
    expect process.wait_for_exit(1s) is none

    set_up("park", other_readings)
    untouched = files()
    _ = take turn
    expect process.wait_for_exit(1s) == 3
    expect process.stdout() == "" and files() == untouched
  })
}

test "a folder is the same one however its path is spelled" with scenarios {
  path = each("park/", "park/.", "./park/./")
  on_new_machine(() => {
    expect run_command("{path} create") == CommandResult {}
    expect run_command("{path} append", input: seven) == CommandResult {}
    expect run_command("{path} read") == prints(seven)
      and answers(every_zoom(path)) == answers(every_zoom())
  })
}

test "an empty append doesn't wipe out the pages that an older head doesn't count" with scenarios {
  earlier = each(0, 1000)
  with_series(loud(earlier), () => {
    older_head = file("head")
    expect run_command("park append", input: loud(100_000 - earlier)) == CommandResult {}
    right_head = file("head")
    write_file("park/head", older_head)
    expect is_damage_report(run_command("park check"))
    expect is_damage_report(run_command("park append"))

    write_file("park/head", right_head)
    expect run_command("park read") == prints(loud(100_000))
  })
}

// These succeed, have nothing to do, or are refused for another reason.
const every_change: List<Text> = [
  "append",
  "append --at 5",
  "append --skip-to 2000",
  "replace 0",
  "replace 2000",
  "erase 0 0",
  "erase 0 7",
  "erase 5 2000",
  "adjust 0 0 0",
  "adjust 0 7 15",
  "adjust 0 7 2147483647",
]

fn expect_every_change_to_be_refused() {
  before = files()
  expect is_damage_report(run_command("park check"))
  for command in every_change {
    expect is_damage_report(run_command("park {command}", input: "5\n"))
    expect files() == before
  }
}

test "a file that goes on past its last slot stops every change, and no query" with scenarios {
  (readings, shelf) = (each("", seven, with_gaps()), each(Shelf.all))
  extra = List.filled(each(1, shelf.slot_size()), u8(7))
  with_series(readings, () => {
    queries = every_zoom().filter(command => command != "park check")
    answered = answers(queries)
    write_file("park/{shelf.file_name}", file(shelf.file_name) + extra)
    expect_every_change_to_be_refused()
    expect answers(queries) == answered

    // README.md tells people to do this, if they have neither the right head nor a backup.
    set_up("new", run_command("park read").stdout)
    expect run_command("new read") == prints(readings)
  })
}

test "bytes in a shelf that has no slots stop an append" with scenarios {
  with_series("0\n".repeat(256) + "200\n-200\n", () => {
    write_file("park/pages-32", "bytes that the head doesn't count\n")
    expect is_damage_report(run_command("park append", input: "412\n"))
    expect run_command("park read --from 255") == prints("0\n200\n-200\n")
  })
}

// A head that has a journal, or no pages, may be an interrupted change's. But no change shortens a
// series, so none could have left these.
test "no head of any kind lets a change destroy the pages of later seconds" (seed: u8, size: u16)
    with scenarios {
  var rng = random.new(u64(seed))
  seconds = Int(size) % 600
  earlier = each(noise(edit rng, seconds), "0\n".repeat(seconds), "NA\n".repeat(seconds))
  is_interrupted = each(false, true)
  with_series("", () => {
    changes_before = if is_interrupted { just_after_journal } else { 1000 }
    outcome = run_on_failing_disk("park append", earlier, changes_before)
    expect outcome.exit_code == 0 and outcome.stderr.starts_with(journal_warning) == is_interrupted
    older_head = file("head")
    later = noise(edit rng, 3000)
    expect run_command("park append", input: later) == CommandResult {}
    right_head = file("head")

    write_file("park/head", older_head)
    expect_every_change_to_be_refused()
    write_file("park/head", right_head)
    expect run_command("park read") == prints(earlier + later)
  })
}

// Runs a command with a fault at any of its file operations, and perhaps a power cut after that.
// `simulate` would put that one after a later query, which may show a change that it then undoes.
fn interrupt(command: Str, input: Str, fault: sim.FaultKind) {
  _ = simulate(only: [fault], () => run_command(command, input: input))
  if fault != :power_loss and each(false, true) { cut_power() }
}

test "whatever a kill or a power cut leaves, the next change clears it up" with scenarios {
  (command, input) = each(
    ("park replace 0", "0\n".repeat(912)),
    ("park erase 1 900", ""),
    ("park append", loud(600)),
  )

  with_series(four_pages(), () => {
    interrupt(command, input, each(:crash, :power_loss))
    answered = answers(every_zoom())
    expect answered.all(answer => answer.exit_code == 0)
    expect run_command("park append") == CommandResult {}
    expect answers(every_zoom()) == answered
      and not has_journal()
      and files().size == file_names.size
    expect has_no_waste()
  })
}

fn cut_power() { main_host().edit_disk((edit disk) => disk.restart(0)) }

fn set_free_bytes(free: Int) { main_host().edit_disk((edit disk) => disk.free_bytes = free) }

test "a disk that had room for an append has room to finish it" with scenarios {
  with_series("", () => {
    // The pages take 58 KB, so there's room for them twice over, and not three times.
    set_free_bytes(130_000)
    outcome = run_on_failing_disk("park append", loud(20_000), 100)
    expect outcome.stderr.starts_with(journal_warning) and has_journal()
    expect run_command("park append") == CommandResult {}
    expect not has_journal() and run_command("park read") == prints(loud(20_000))
  })
}

// The free disk that a change needs by itself: for its journal, and for what its shelves gain.
fn room_for(command: Str, input: Str, readings: Str) -> Int {
  set_up("alone", readings)
  before = files("alone")
  leave_in_journal("alone {command}", input)
  journal = files("alone")["head"]
  expect run_command("alone append") == CommandResult {}

  var room = journal.size
  for name, bytes in files("alone") { room += max(bytes.size - before[name].size, 0) }
  room
}

// Between them, these add, overwrite, move and release pages, and the last leaves no journal.
test "whatever interrupts a change, its own room is enough to finish it and go on" with scenarios {
  set_time_limit(120s)
  readings = "2147483647\n-1\n".repeat(1280)
  (command, input) = each(
    ("append", readings),
    ("replace 0", "-2\n2147483647\n".repeat(1280)),
    ("replace 0", loud(2560)),
    ("erase 0 1000", ""),
    ("replace 0", "0\n".repeat(2560)),
  )

  with_series(readings, () => {
    set_free_bytes(room_for(command, input, readings) + 1000)
    interrupt("park {command}", input, each(:crash, :power_loss, :error))

    // A correction of one second needs less than any of those has needed or given back.
    found = run_command("park read").stdout
    correction = if found == readings { "" } else { "5\n" }
    expect run_command("park replace 0", input: correction) == CommandResult {}
    expect not has_journal() and run_command("park check") == prints("ok\n")
    expect run_command("park read").stdout.lines()[correction.count("\n")..]
      == found.lines()[correction.count("\n")..]
  })
}

fn touched(counts: Str) -> CommandResult { CommandResult { stderr: "levels: pages: {counts}\n" } }

test "--pages counts a page that's moved into a released one's slot" with scenarios {
  with_series("200\n-200\n" + "0\n".repeat(254) + "200\n-200\n", () => {
    expect run_command("park replace 0 --pages", input: "0\n0\n")
      == touched("1 read, 0 written, 1 released, 1 moved")
    expect run_command("park read --from 255") == prints("0\n200\n-200\n")
  })
}

test "--pages doesn't count a page as released if it was never stored" with scenarios {
  with_series("", () => {
    expect run_command("park append --skip-to 1 --pages", input: "NA\n".repeat(255))
      == touched("0 read, 3 written, 0 released")
  })
}

// Each page of coefficients in the files, with the shelf and the slot that it's in.
fn stored_pages() -> Map<pages.Key, (pages.Page, Shelf, Int)> {
  var found = Map<pages.Key, (pages.Page, Shelf, Int)>()
  for shelf in Shelf.all {
    for number, stored in file(shelf.file_name).chunks(shelf.slot_size()).list() {
      slot = slots.decode(stored, shelf) else panic("the series isn't damaged")
      if pages.is_coefficient_key(slot.key) { found[slot.key] = (slot.page, shelf, number) }
    }
  }

  found
}

// Stretches start and end at or beside the edges of pages, since that's where pages come and go.
data Stretch { page: u8, pages: u8, early: Bool, late: Bool }

table Pattern | lines: Str {
  zeros       | "0\n0\n"
  missing     | "NA\nNA\n"
  patchy      | "NA\n1\n"
  quiet       | "1\n-1\n"
  loud        | "200\n-200\n"
  louder      | "70000\n-70000\n"
}

type Step = replace(Stretch, Pattern) | skip(Stretch, Pattern) | erase(Stretch) | adjust(Stretch)
type Steps = List<Step> where it.size <= 8

// The command line and its input, for a series of this length.
fn Step.command(self, length: Int) -> (Text, Text) {
  (stretch, pattern) = match self {
    :replace(stretch, pattern) | :skip(stretch, pattern) => (stretch, pattern)
    :erase(stretch) | :adjust(stretch) => (stretch, Pattern.zeros)
  }

  offset = Int(stretch.page) % 8 * 256 + if stretch.late { 1 } else { 0 }
  end = (Int(stretch.page) % 8 + Int(stretch.pages) % 4 + 1) * 256
    - if stretch.early { 1 } else { 0 }
  input = pattern.lines.repeat(512).lines()[..end - offset].map(line => "{line}\n").join("")
  match self {
    :replace(_, _) => ("replace {offset}", input)
    :skip(_, _) => ("append --skip-to {length.round_up(256) + offset}", input)
    :erase(_) => ("erase {offset} {end}", "")
    :adjust(_) => ("adjust {offset} {end} 300", "")
  }
}

test "--pages says just what a change did to the pages in the files" (steps: Steps) with scenarios {
  with_series("200\n-200\n".repeat(11 * 128), () => {
    for step in steps {
      length = run_command("park status").stdout.words().get(1)?.to_int() else panic("a length")
      (command, input) = step.command(length)
      before = stored_pages()
      outcome = run_command("park {command} --pages", input: input)
      after = stored_pages()

      written = after.count((key, now) => before.get(key)?.0 != now.0)
      released = before.count((key, _) => not after.has(key))
      moved =
        after.count((key, now) => before.get(key) is some(was) and was.0 == now.0 and was != now)
      ending = if moved == 0 { "" } else { ", {moved} moved" }
      expect outcome.stderr.ends_with(" read, {written} written, {released} released{ending}\n")
    }
  })
}

test "a command that waits 10 seconds for its turn says so once, and keeps waiting" with scenarios {
  command = each(every_command)
  readings: Str? = if command == "create" { none } else { seven }
  waiting = "levels: waiting for another command that is using this series\n"
  on_new_machine(() => {
    (alone, left) = run_alone(command, readings)
    set_up("park", readings)
    turn = take_turn("park")
    process = start_command("park {command}", piped_input: "5\n".bytes)
    expect process.wait_for_exit(9900ms) is none and process.stderr() == ""
    expect process.wait_for_exit(300ms) is none and process.stderr() == waiting
    expect process.wait_for_exit(2m) is none

    _ = take turn
    expect process.wait_for_exit(1s) == alone.exit_code
    expect process.stdout() == alone.stdout and process.stderr() == waiting + alone.stderr
    expect files() == left
  })
}

// README.md's restore has the folder's turn while it moves one series' files out and another's in.
test "a command that comes in the middle of a restore waits for the restored series"
    with scenarios {
  command = each(every_command)
  moved_out = each(1..=file_names.size)
  on_new_machine(() => {
    (alone, left) = run_alone(command, other_readings)
    set_up("backup", other_readings)
    set_up("park", seven)
    turn = take_turn("park")
    for name in file_names[..moved_out] { scenarios.remove_file("park/{name}") }
    process = start_command("park {command}", piped_input: "5\n".bytes)
    expect process.wait_for_exit(1s) is none

    put_files(files("backup"))
    _ = take turn
    expect process.wait_for_exit(1s) == alone.exit_code
    expect process.stdout() == alone.stdout and files() == left
  })
}
