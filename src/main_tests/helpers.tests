// What the command's tests share. Unless a helper is told otherwise, the series is in `park`.
import io
import server/scenarios { CommandResult, main_host, read_file_bytes, run_command, write_file }
import ../main { on_new_machine }
import ../volume { just_after_journal }

// ## Setting up

// Makes a folder afresh, with a series of these readings, or with no series if that's none.
pub fn set_up(folder: Str, readings: Str?) {
  main_host().run_function(() => io.remove_tree("./{folder}"))
  some(lines) = readings else return main_host().run_function(() => io.make_folders("./{folder}"))
  expect run_command("{folder} create") == CommandResult {}
  expect run_command("{folder} append", input: lines) == CommandResult {}
}

// Runs a test's commands on a machine whose folder `park` has been set up with these readings.
pub fn with_series(readings: Str?, scene: fn()) {
  on_new_machine(() => {
    set_up("park", readings)
    scene()
  })
}

// ## Readings

pub const seven = "412\n415\n409\n780\n795\n411\n408\n"

pub fn loud(seconds: Size) -> Text { "900\n100\n".repeat(seconds / 2) }

// A loud page, a quiet one and two more loud ones, so that there are pages to move when one goes.
pub fn four_pages() -> Text { loud(256) + "1\n2\n".repeat(128) + loud(400) }

// This has a gap inside a page, and one that covers a page.
pub fn with_gaps() -> Text {
  loud(100) + "NA\n0\n" + loud(100) + "NA\n".repeat(400) + loud(200)
}

// ## Queries

pub fn every_zoom(folder: Str = "park") -> List<Text> {
  ["read", "overview 256", "total", "status", "check", "gaps"].map(query => "{folder} {query}")
}

pub const every_count: List<Text> = [
  "park read",
  "park gaps",
  "park overview 256 --count",
  "park total --count",
  "park check",
]

pub fn answers(queries: [Text]) -> List<CommandResult> { queries.map(query => run_command(query)) }

// ## What a command says

pub fn prints(stdout: Str) -> CommandResult { CommandResult { stdout } }

pub fn touched(counts: Str) -> CommandResult {
  CommandResult { stderr: "levels: pages: {counts}\n" }
}

pub fn refused(message: Str) -> CommandResult {
  CommandResult { exit_code: 1, stderr: "levels: {message}\n" }
}

pub fn past_the_end(second: Int) -> CommandResult {
  refused("that goes past the end of the series, which is at second {second}")
}

pub fn ends_at(second: Int) -> CommandResult {
  refused("the series ends at second {second}, not where it was expected to")
}

pub fn not_a_reading(line_number: Int) -> CommandResult {
  refused("line {line_number}: expected a whole number from -2147483648 to 2147483647, or NA")
}

pub fn cut_short(line_number: Int) -> CommandResult {
  refused("line {line_number}: no line ending, so the reading may be cut short")
}

pub const journal_warning =
  "levels: the change is saved, but stays in the journal until the next one: "

pub fn is_damage_report(outcome: CommandResult) -> Bool {
  outcome.exit_code == 4 and outcome.stderr.starts_with("levels: the series is damaged: ")
}

// The query reported damage, after nothing but some whole rows of the right answer.
pub fn stopped_early(outcome: CommandResult, right: Str) -> Bool {
  is_damage_report(outcome)
    and right.starts_with(outcome.stdout)
    and (outcome.stdout == "" or outcome.stdout.ends_with("\n"))
}

// ## The files

pub const file_names: List<Text> = ["head", "pages-8", "pages-16", "pages-32", "pages-64"]

pub type Files = Map<Text, List<u8>>

// Everything in a folder, by name.
pub fn files(folder: Str = "park") -> Files {
  main_host().run_function(() => {
    Map.of(io.list_names("./{folder}"), name => (copy name, io.read("./{folder}/{name}")))
  })
}

pub fn put_files(saved: Files) {
  for name, bytes in saved { write_file("park/{name}", bytes) }
}

pub fn file(name: Str) -> List<u8> {
  read_file_bytes("park/{name}") else panic("a series has every file")
}

// A head without a journal is smaller than any slot.
pub fn has_journal() -> Bool { file("head").size > 256 }

// ## The disk

// Runs a change on a disk that fails once, after this many writes, syncs and renames have worked.
pub fn run_on_failing_disk(command: Str, input: Str, changes_before: Int) -> CommandResult {
  main_host().edit_disk((edit disk) => disk.failing_changes = [changes_before])
  outcome = run_command(command, input: input)
  main_host().edit_disk((edit disk) => disk.failing_changes = [])
  outcome
}

// Makes a change that's saved in the journal, and gets no further.
pub fn leave_in_journal(command: Str, input: Str = "") {
  expect run_on_failing_disk(command, input, just_after_journal).stderr.starts_with(journal_warning)
}
