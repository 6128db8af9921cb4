// Commands act as if one ran after the other, and each works on just one series.
import file_details
import io
import sim
import server/scenarios { CommandResult, check_concurrent, main_host, run_command, start_command }
import ../main { on_new_machine }
import ./helpers {
  Files, answers, every_count, every_zoom, file_names, files, four_pages, prints, put_files, set_up,
  seven, with_series,
}

table Concurrent | command: Str {
  append         | "park append"
  replace        | "park replace 6"
  erase          | "park erase 5 7"
  read           | "park read"
  check          | "park check"
}

const every_command: List<Text> = [
  "create", "append", "append --at 1", "replace 2", "erase 1 5", "adjust 0 6 15", "read", "total",
  "overview 2", "gaps", "status", "check",
]

const other_readings = "1\nNA\n3\n70000\n5\n6\n"

// What a command says and leaves when it has such a folder to itself.
fn run_alone(command: Str, readings: Str?) -> (CommandResult, Files) {
  set_up("alone", readings)
  (run_command("alone {command}", input: "5\n"), files("alone"))
}

fn take_turn(folder: Str) -> io.Lock { main_host().run_function(() => io.lock("./{folder}/")) }

// ## Two commands at once

test "two commands at once act as if one ran after the other" with scenarios {
  (first, second) = (each(Concurrent.all), each(Concurrent.all))
  with_series(
    seven,
    () => check_concurrent(
      first.command,
      second.command,
      reads: every_zoom(),
      first_input: "100000\n",
      second_input: "-5\n",
    ),
  )
}

test "of two commands that create the same series, one does" with scenarios {
  on_new_machine(() => {
    check_concurrent(
      "park create",
      each("park create", "park append"),
      reads: ["park read"],
      second_input: "5\n",
    )
  })
}

test "a skip and any other command at once act as if one ran after the other" with scenarios {
  skip = "park append --skip-to 9"
  other = each(skip, "park append", "park erase 5 9", "park gaps")
  with_series(seven, () => {
    check_concurrent(skip, other, reads: every_count, first_input: "3\n", second_input: "-5\n")
  })
}

// Each of these fits alone, but no two of the largest adjustments do.
test "an adjustment and any other command at once act as if one ran after the other"
    with scenarios {
  adjust = "park adjust 2 7 2000000000"
  other = each([adjust, "park adjust 0 4 -15"] + Concurrent.all.map(other => Text(other.command)))
  with_series(
    seven,
    () => check_concurrent(adjust, other, reads: every_zoom(), second_input: "-5\n"),
  )
}

// ## Who waits

// Pauses `first` before its nth file operation, and starts `second`. Returns whether that ended
// during the pause, or none if `first` had ended already. Both have to succeed in the end.
// A command that waits for nothing takes about 40 ms of simulated time.
fn ends_beside(first: Str, operation: Int, second: Str) -> Bool? {
  (paused, beside) = sim.pause_at_file_operation(
    operation,
    1h,
    () => run_command(first, input: "5\n"),
    _ => {
      process = start_command(second, piped_input: "5\n".bytes)
      (process, process.wait_for_exit(250ms) is not none)
    },
  )

  expect paused.exit_code == 0
  (process, has_ended) = try beside
  expect process.wait_for_exit(1m) == 0
  has_ended
}

test "no query waits for another, wherever that one has got to" with scenarios {
  (first, second) = (each(every_zoom()), each(every_zoom()))
  with_series(seven, () => {
    var operation = 1
    while ends_beside(first, operation, second) is some(has_ended) {
      expect has_ended
      operation += 1
    }

    expect operation > 1
  })
}

test "a change and any other command take turns" with scenarios {
  other = each(Concurrent.all).command
  (first, second) = each((other, "park append"), ("park append", other))
  with_series(seven, () => {
    var outcomes = List<Bool>()
    while ends_beside(first, outcomes.size + 1, second) is some(has_ended) {
      outcomes.push(has_ended)
    }

    // The second can go ahead only until the first has the lock.
    outcomes.dedup()
    expect outcomes == [true, false]
  })
}

test "a command that waits 10 seconds for its turn says so once, and keeps waiting" with scenarios {
  command = each(every_command)
  readings: Str? = if command == "create" { none } else { seven }
  waiting = "levels: waiting for another command that is using this series\n"
  on_new_machine(() => {
    (alone, left) = run_alone(command, readings)
    set_up("park", readings)
    turn = take_turn("park")
    process = start_command("park {command}", piped_input: "5\n".bytes)
    expect process.wait_for_exit(9900ms) is none and process.stderr() == ""
    expect process.wait_for_exit(300ms) is none and process.stderr() == waiting
    expect process.wait_for_exit(2m) is none

    _ = take turn
    expect process.wait_for_exit(1s) == alone.exit_code
    expect process.stdout() == alone.stdout and process.stderr() == waiting + alone.stderr
    expect files() == left
  })
}

// README.md's restore has the folder's turn while it moves one series' files out and another's in.
test "a command that comes in the middle of a restore waits for the restored series"
    with scenarios {
  command = each(every_command)
  moved_out = each(1..=file_names.size)
  on_new_machine(() => {
    (alone, left) = run_alone(command, other_readings)
    set_up("backup", other_readings)
    set_up("park", seven)
    turn = take_turn("park")
    for name in file_names[..moved_out] { scenarios.remove_file("park/{name}") }
    process = start_command("park {command}", piped_input: "5\n".bytes)
    expect process.wait_for_exit(1s) is none

    put_files(files("backup"))
    _ = take turn
    expect process.wait_for_exit(1s) == alone.exit_code
    expect process.stdout() == alone.stdout and files() == left
  })
}

// ## A name that passes to another folder

// Ways for the name `park` to pass from the folder `first` to the folder `second`.
type Swap = rename | link

fn Swap.name_first(self) {
  main_host().run_function(() => match self {
    :rename => io.rename("first", "park")
    :link => file_details.make_symlink("first", "park")
  })
}

fn Swap.name_second(self) {
  main_host().run_function(() => match self {
    :rename => {
      io.rename("park", "first")
      io.rename("second", "park")
    }
    :link => {
      io.remove("park")
      file_details.make_symlink("second", "park")
    }
  })
}

fn Swap.path_of_second(self) -> Text {
  if self is :rename { "park" } else { "second" }
}

test "a backup that takes the folder's name during an adjustment is left alone" with scenarios {
  with_series(four_pages(), () => {
    set_up("backup", seven)
    backed_up = answers(every_zoom("backup"))
    (outcome, swap) = sim.pause_at_file_operation(
      25,
      1m,
      () => run_command("park adjust 1 900 15"),
      _ => main_host().run_function(() => {
        io.rename("park", "old")
        io.rename("backup", "park")
      }),
    )

    expect swap is not none and outcome == CommandResult {}
    expect answers(every_zoom()) == backed_up
    expect run_command("old read --to 2") == prints("900\n115\n")
    expect run_command("old check") == prints("ok\n")
  })
}

test "whenever the name passes to another folder, a command works on just one" with scenarios {
  set_time_limit(120s)
  (command, swap) = (each(every_command), each(Swap.all))
  (first, second): (Str?, Str?) = if command == "create" {
    each((none, other_readings), (seven, none), (none, none))
  } else {
    (seven, other_readings)
  }

  on_new_machine(() => {
    (on_first, on_second) = (run_alone(command, first), run_alone(command, second))
    for operation in 1..Int.max_value() {
      main_host().run_function(() => io.remove_tree("park"))
      set_up("first", first)
      set_up("second", second)
      before = (files("first"), files("second"))
      swap.name_first()
      (outcome, swapped) = sim.pause_at_file_operation(
        operation,
        1m,
        () => run_command("park {command}", input: "5\n"),
        _ => swap.name_second(),
      )

      if swapped is none {
        expect operation > 1
        break
      }

      after = (files("first"), files(swap.path_of_second()))
      expect (outcome == on_first.0 and after == (on_first.1, before.1))
        or (outcome == on_second.0 and after == (before.0, on_second.1))
    }
  })
}

test "a command whose folder loses its name while it waits has that folder's turn, and no other's"
    with scenarios {
  (command, swap) = (each(every_command), each(Swap.all))
  (first, second): (Str?, Str?) = if command == "create" {
    (none, none)
  } else {
    (seven, other_readings)
  }

  on_new_machine(() => {
    on_first = run_alone(command, first)
    set_up("first", first)
    set_up("second", second)
    untouched = files("second")
    (first_turn, _second_turn) = (take_turn("first"), take_turn("second"))
    swap.name_first()
    process = start_command("park {command}", piped_input: "5\n".bytes)
    expect process.wait_for_exit(1s) is none

    swap.name_second()
    expect process.wait_for_exit(1s) is none
    _ = take first_turn
    expect process.wait_for_exit(1s) == on_first.0.exit_code
    expect process.stdout() == on_first.0.stdout
    expect files("first") == on_first.1 and files(swap.path_of_second()) == untouched
  })
}

test "a command whose folder is removed while it waits leaves the next one alone" with scenarios {
  command = each(every_command)
  with_series(if command == "create" { none } else { seven }, () => {
    turn = take_turn("park")
    process = start_command("park {command}", piped_input: "5\n".bytes)
    expect process.wait_for_exit(1s) is none

    set_up("park", other_readings)
    untouched = files()
    _ = take turn
    expect process.wait_for_exit(1s) == 3
    expect process.stdout() == "" and files() == untouched
  })
}
