// A lost file or a changed byte is reported, and never gives a wrong answer.
import server/scenarios { CommandResult, run_command, write_file }
import ../slots { Shelf }
import ./helpers {
  every_count, every_zoom, file, files, four_pages, has_journal, is_damage_report, leave_in_journal,
  loud, prints, refused, seven, stopped_early, with_gaps, with_series,
}

// A steady sound that's long enough for a query to print some rows, and then a page for each shelf.
fn every_shelf() -> Text {
  "5\n".repeat(4608)
    + "1\n2\n".repeat(128)
    + loud(256)
    + "70000\n-70000\n".repeat(128)
    + "2147483647\n-2147483648\n".repeat(128)
}

fn flip_bit(name: Str, at: Int, bit: Int = 0) {
  var bytes = file(name)
  bytes[at] ^= u8(1 << bit)
  write_file("park/{name}", bytes)
}

test "a series that has lost its head isn't taken for an empty folder" with scenarios {
  with_series(seven, () => {
    scenarios.remove_file("park/head")
    expect run_command(each("park check", "park read", "park append"))
      == CommandResult { exit_code: 3, stderr: "levels: \"park/head\": no such file or folder\n" }
  })
}

test "a series with no pages that has lost its head is taken for no series" with scenarios {
  with_series("0\n".repeat(1000), () => {
    scenarios.remove_file("park/head")
    expect run_command("park status") == refused("there's no series in that folder")
    expect run_command("park create") == CommandResult {}
  })
}

// ## Queries

test "a changed byte is reported, and never gives a wrong number" (pick: u16) with scenarios {
  with_series(seven, () => {
    name = each("head", "pages-16", "pages-64")
    expect run_command("park check") == prints("ok\n")
    flip_bit(name, Int(pick) % file(name).size)
    for command in ["park check", "park read", "park replace 0"] {
      outcome = run_command(command, input: "1\n")
      expect is_damage_report(outcome) and outcome.stdout == ""
    }
  })
}

test "a changed byte in any slot of any shelf never gives a wrong number" (pick: u16, bit: u8)
    with scenarios {
  shelf = each(Shelf.all)
  with_series(every_shelf(), () => {
    queries = ["park overview 300", "park total --from 4700 --to 5500"]
    right = queries.map(query => run_command(query).stdout)
    size = file(shelf.file_name).size
    expect size > 0

    for slot in 0..size / shelf.slot_size() {
      at = slot * shelf.slot_size() + Int(pick) % shelf.slot_size()
      flip_bit(shelf.file_name, at, bit % 8)
      expect is_damage_report(run_command("park check"))
      expect stopped_early(run_command("park read"), every_shelf())
      for i, query in queries {
        outcome = run_command(query)
        expect outcome == prints(right[i]) or stopped_early(outcome, right[i])
      }

      flip_bit(shelf.file_name, at, bit % 8)
    }
  })
}

test "a changed byte never changes which seconds are missing" (pick: u16, bit: u8) with scenarios {
  with_series(with_gaps(), () => {
    queries = every_count.filter(command => command != "park check")
    right = queries.map(query => run_command(query).stdout)
    for shelf in Shelf.all {
      for slot in 0..file(shelf.file_name).size / shelf.slot_size() {
        at = slot * shelf.slot_size() + Int(pick) % shelf.slot_size()
        flip_bit(shelf.file_name, at, bit % 8)
        expect is_damage_report(run_command("park check"))
        for i, query in queries {
          outcome = run_command(query)
          expect outcome == prints(right[i]) or stopped_early(outcome, right[i])
        }

        flip_bit(shelf.file_name, at, bit % 8)
      }
    }
  })
}

test "a query prints the rows before the damage, and they're right" with scenarios {
  with_series(every_shelf(), () => {
    flip_bit("pages-8", 100)
    expect run_command("park read") == CommandResult {
      exit_code: 4,
      stdout: "5\n".repeat(4096),
      stderr: "levels: the series is damaged: slot 0 of pages-8 is missing or isn't valid\n",
    }
  })
}

// ## Changes

test "a correction doesn't build on a damaged page" with scenarios {
  shelf = each(Shelf.all)
  with_series(every_shelf(), () => {
    flip_bit(shelf.file_name, 100)
    before = files()
    expect is_damage_report(run_command("park replace 4608", input: "0\n".repeat(1024)))
    expect files() == before
  })
}

test "an adjustment doesn't pass over a damaged page, even one that it wouldn't write"
    with scenarios {
  shelf = each(Shelf.all)
  with_series(every_shelf(), () => {
    flip_bit(shelf.file_name, 100)
    before = files()
    expect is_damage_report(run_command("park adjust 0 5632 15"))
    expect files() == before
  })
}

// ## The head

test "a changed byte in the journal is reported by every command" (pick: u16, bit: u8)
    with scenarios {
  with_series(four_pages(), () => {
    leave_in_journal("park replace 512", "3\n4\n".repeat(128))
    expect has_journal()
    flip_bit("head", Int(pick) % file("head").size, bit % 8)
    before = files()
    for command in every_zoom() + ["park append", "park replace 0"] {
      outcome = run_command(command, input: "1\n")
      expect is_damage_report(outcome) and outcome.stdout == ""
    }

    expect files() == before
  })
}

test "a changed byte in the number of missing seconds is reported" with scenarios {
  with_series(with_gaps(), () => {
    flip_bit("head", file("head").size - each(5..=12))
    for command in every_count + ["park erase 0 1"] {
      outcome = run_command(command)
      expect is_damage_report(outcome) and outcome.stdout == ""
    }
  })
}
