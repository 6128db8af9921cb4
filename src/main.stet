// The command that drives the engine. README.md describes it.
import cli
import io
import system
import ./damage { Damage }
import ./haar { Reading, Second }
import ./series { Refusal, Row, Series, Target, Width }
import ./text { BadReading }
import ./volume { FolderProblem }

// Keeps a series of readings, one for each second, in a folder.
data Options { folder: cli.File, command: Command }

type Command =
  | create                                   // start an empty series
  | append(file: cli.File?, Append)          // add readings at the end, one from each line
  | replace(start: Second, file: cli.File?)  // correct the readings from second START on
  | read(Range)                              // print the readings
  | total(Range)                             // print their total
  | overview(width: Width, Range)            // print the total and mean of every WIDTH seconds

data Append {
  at: Second?,  // refuse unless the series ends here, so that a retry is safe
}

data Range {
  from: Second = 0,  // the first second, counted from 0
  to: Second?,       // the second after the last (default: the end of the series)
}

Options is cli.Cli { folder as "FOLDER", command as "COMMAND" }
Append is cli.Cli { at as "--at SECOND" }
Range is cli.Cli { from as "--from SECOND", to as "--to SECOND" }

fn Range.end(self, levels: Series) -> Second { @to else levels.length() }

// Input is read to its end before the series is opened, so a slow source holds nobody up, and it
// can be a pipe from a query of the same series.
fn read_input(file: cli.File?) -> List<Reading> {
  text.read_readings(io.reader_or_stdin(file?.path()))
}

fn write(folder: Path, target: Target, take readings: List<Reading>) {
  var levels = series.open(folder, :to_write)
  if levels.write(target, readings) is :in_journal(e) {
    warn("the change is saved, but stays in the journal until the next one: {e}")
  }
}

fn print_rows(folder: Path, range: Range, width: Width, line: fn(Row) -> Text) {
  var levels = series.open(folder, :to_read)
  io.with_stdout(add => {
    levels.each_row(range.from, range.end(levels), width, row => add(line(row)))
  })
}

fn print_total(folder: Path, range: Range) {
  var levels = series.open(folder, :to_read)
  Console.print("{levels.total(range.from, range.end(levels))}")
}

fn run(options: Options) {
  folder = options.folder.path()
  match options.command {
    :create => volume.create(folder)
    :append(file, append) => write(folder, :the_end(append.at), read_input(file))
    :replace(start, file) => write(folder, :stretch(start), read_input(file))
    :read(range) => print_rows(folder, range, 1, text.reading_line)
    :total(range) => print_total(folder, range)
    :overview(width, range) => print_rows(folder, range, width, text.overview_line)
  }
}

fn warn(message: Str) { io.print_error("levels: {message}") }

table Failure | exit_code: u8 {
  refused     | 1
  file_error  | 3
  damaged     | 4
}

fn report(failure: Failure, message: Str) -> u8 {
  io.report(failure.exit_code, "levels: {system.unquoted_line(message)}")
}

fn main() -> u8 {
  options = cli.read<Options>("levels") catch e { return cli.report(e) }
  run(options) catch e {
    return match e {
      BadReading(bad) => report(:refused, bad.message())
      FolderProblem(problem) => report(:refused, problem.message)
      Refusal(refusal) => report(:refused, refusal.message())
      io.Error(error) => report(:file_error, "{error}")
      Damage(found) => report(:damaged, "the series is damaged: {found.message()}")
    }
  }

  0
}
