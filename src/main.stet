// The command that drives the engine. README.md describes it.
import cli
import io
import system
import ./changes { Amount, OutOfRange, Recording }
import ./damage { Damage }
import ./folders { FolderProblem }
import ./haar { Second }
import ./page_store { PageStore }
import ./queries { Row, Width }
import ./series { Refusal, Series, Target }
import ./text { BadReading }
import ./tiles { Tiles }
import ./traffic { Traffic }
import ./volume { Volume }

// These have no other way in, so the claims on their callers cover every command.
claim never uses files except [
  files.read,
  volume.create,
  volume.open,
  Volume.commit,
  Volume.sync_head,
]

// A series' name is looked up once. Its lock and its files are reached only through the folder that
// was found, whatever has that name by then.
claim before io.Folder.open_to_read(_) { not was_looked_up() }
claim before io.Folder.open_to_edit(_) { not was_looked_up() }
claim before io.Folder.open_or_create(_) { not was_looked_up() }

claim never uses files except [
  read_input,
  io.Folder.open_to_read,
  io.Folder.open_to_edit,
  io.Folder.open_or_create,
  io.Folder.lock,
  io.Folder.exists,
  io.Folder.stat,
  io.Folder.read,
  io.Folder.save,
  io.Folder.sync,
  io.Folder.open,
  io.Folder.open_to_write,
  io.File.size,
  io.File.read_exact,
  io.File.resize,
  io.File.write_at,
  io.File.sync,
]

spec fn was_looked_up() -> Bool {
  io.Folder.open_to_read called or io.Folder.open_to_edit called or io.Folder.open_or_create called
}

claim never uses Volume.commit except [Series.apply]
claim never uses PageStore.put except [Tiles.flush_tier]
claim never uses PageStore.vacate except [PageStore.release, PageStore.keep]
claim never uses Volume.drop_last_slot except [PageStore.vacate]
claim never uses Volume.add_slot except [PageStore.keep]
claim never uses PageStore.read_slot except [PageStore.read_page, PageStore.read_listed]
claim never uses Volume.read except [PageStore.read_slot]
claim never uses Volume.write except [PageStore.write_page]

// Keeps a series of readings, one for each second, in a folder.
data Options {
  folder: cli.File,
  pages: Bool,  // say how many pages of coefficients were touched
  command: Command,
}

type Command =
  | create  // start an empty series
  // add readings at the end, one from each line, or NA if it's missing
  | append(file: cli.File?, Append)
  | replace(start: Second, file: cli.File?)  // correct the readings from second START on
  | erase(start: Second, end: Second)  // make the seconds from START up to END missing, for good
  // add AMOUNT, which may be negative, to each reading from START up to END
  | adjust(start: Second, end: Second, amount: Amount)
  | read(Range)  // print the readings
  | total(Range, Columns)  // print their total
  | overview(width: Width, Range, Columns)  // print the total and mean of every WIDTH seconds
  | gaps(Range)  // print the start and end of each run of missing seconds
  | status  // print the series' length, and the space that it takes
  | check  // read everything, and report any damage

data Append {
  at: Second?,       // refuse unless the series ends here, so that a retry is safe
  skip_to: Second?,  // start here, and make the seconds from the series' end up to here missing
}

fn Append.target(self) -> Target {
  if @skip_to is some(start) { :skip_to(@at, start) } else { :the_end(@at) }
}

data Range {
  from: Second = 0,  // the first second, counted from 0
  to: Second?,       // the second after the last (default: the end of the series)
}

data Columns {
  count: Bool,  // end each line with the number of recorded seconds
}

Options is cli.Cli { folder as "FOLDER", command as "COMMAND" }
Append is cli.Cli { at as "--at SECOND", skip_to as "--skip-to SECOND" }
Range is cli.Cli { from as "--from SECOND", to as "--to SECOND" }

fn Range.end(self, levels: Series) -> Second { @to else levels.length() }

// Input is read to its end before the series is opened, so a slow source holds nobody up, and it
// can be a pipe from a query of the same series.
fn read_input(file: cli.File?) -> Recording {
  text.read_recording(io.reader_or_stdin(file?.path()))
}

fn apply(folder: Path, take change: series.Change) -> Traffic {
  var levels = series.open(folder, :to_write)
  if levels.apply(change) is :in_journal(e) {
    tell("the change is saved, but stays in the journal until the next one: {e}")
  }

  levels.traffic()
}

fn query<E>(folder: Path, answer: fn(edit Series) fails E) -> Traffic {
  var levels = series.open(folder, :to_read)
  answer(edit levels)
  levels.traffic()
}

fn print_rows(edit levels: Series, range: Range, width: Width, line: fn(Row) -> Text) {
  // The engine is asked for just the rows that were requested.
  claim before Series.each_row(asked, start, end, seconds, _) {
    start == range.from and end == (range.to else asked.length()) and seconds == width
  }

  io.with_stdout(add => {
    levels.each_row(range.from, range.end(levels), width, row => add(line(row)))
  })
}

fn print_gaps(edit levels: Series, range: Range) {
  claim before Series.each_gap(asked, start, end, _) {
    start == range.from and end == (range.to else asked.length())
  }

  io.with_stdout(add => {
    levels.each_gap(range.from, range.end(levels), gap => add(text.gap_line(gap)))
  })
}

// Unlike `Console.print`, this fails if the line can't be written.
fn print_line(line: Str) { io.with_stdout(add => add("{line}\n")) }

fn print_total(edit levels: Series, range: Range, columns: Columns) {
  claim before Series.total(asked, start, end, _) {
    start == range.from and end == (range.to else asked.length())
  }

  end = range.end(levels)
  total = levels.total(range.from, end)
  print_line(if columns.count { "{total} {levels.count(range.from, end)}" } else { "{total}" })
}

fn print_status(levels: Series) {
  space = levels.space()
  print_line("readings {levels.length()}\npages {space.pages}\nbytes {space.bytes}")
}

fn check(edit levels: Series) {
  levels.verify()
  print_line("ok")
}

fn run(folder: Path, command: Command) -> Traffic {
  // A series is opened to write by the commands that change it, and no other commits.
  spec is_change = command is :append(_, _) | :replace(_, _) | :erase(_, _) | :adjust(_, _, _)
  claim before volume.open(_, access) { (access == :to_write) == is_change }
  claim before Volume.commit(_) { is_change }

  // The engine is asked for just the adjustment that was requested, and only once.
  claim before Series.apply(_, change) {
    if change is :adjust(from, to, by) {
      command is :adjust(start, end, amount) and from == start and to == end and by == amount
    }
  }

  claim Series.apply.calls.size <= 1

  match command {
    :create => {
      volume.create(folder)
      Traffic {}
    }
    :append(file, append) => apply(folder, :write(append.target(), read_input(file)))
    :replace(start, file) => apply(folder, :write(:stretch(start), read_input(file)))
    :erase(start, end) => apply(folder, :erase(start, end))
    :adjust(start, end, amount) => apply(folder, :adjust(start, end, amount))
    :read(range) =>
      query(folder, (edit levels) => print_rows(edit levels, range, 1, text.reading_line))
    :total(range, columns) =>
      query(folder, (edit levels) => print_total(edit levels, range, columns))
    :overview(width, range, columns) => query(folder, (edit levels) => {
      print_rows(edit levels, range, width, row => text.overview_line(row, columns.count))
    })
    :gaps(range) => query(folder, (edit levels) => print_gaps(edit levels, range))
    :status => query(folder, (edit levels) => print_status(levels))
    :check => query(folder, (edit levels) => check(edit levels))
  }
}

fn tell(message: Str) { io.print_error("levels: {message}") }

table Failure | exit_code: u8 {
  refused     | 1
  file_error  | 3
  damaged     | 4
}

fn report(failure: Failure, message: Str) -> u8 {
  io.report(failure.exit_code, "levels: {system.unquoted_line(message)}")
}

fn main() -> u8 {
  options = cli.read<Options>("levels") catch e { return cli.report(e) }
  traffic = run(options.folder.path(), options.command) catch e {
    return match e {
      BadReading(bad) => report(:refused, bad.message())
      FolderProblem(problem) => report(:refused, problem.message)
      OutOfRange(reading) => report(:refused, reading.message())
      Refusal(refusal) => report(:refused, refusal.message())
      io.Error(error) => report(:file_error, "{error}")
      Damage(found) => report(:damaged, "the series is damaged: {found.message()}")
    }
  }

  if options.pages { tell(text.traffic_message(traffic)) }

  0
}
