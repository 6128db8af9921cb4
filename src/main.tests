// These tests run the real main on a simulated machine, and so do those in main_tests/, which has a
// file for each rule. The ones here are about the command line.
import server/scenarios { CommandResult, run_command }
import ./main_tests/helpers {
  answers, every_zoom, files, past_the_end, prints, refused, seven, with_series,
}

pub fn on_new_machine(scene: fn()) { scenarios.run(main, autostart: false, scene) }

test "--help lists adjust" with scenarios {
  on_new_machine(() => {
    expect run_command("--help").stdout.contains("adjust START END AMOUNT")
  })
}

test "mistakes in a command" with scenarios {
  with_series("1\n2\n", () => {
    expect run_command("park create") == refused("that folder already has a series")
    expect run_command("prak append", input: "1\n") == refused("there's no series in that folder")
    expect run_command("park read --to 3") == past_the_end(2)
    expect run_command("park read --from 2 --to 1") == refused("the range ends before it starts")
    expect run_command("park read --from -1").exit_code == 2
    expect run_command("park append gone")
      == CommandResult { exit_code: 3, stderr: "levels: \"gone\": no such file or folder\n" }
  })
}

test "a bad amount, or a second above 2^32, is a bad command line" with scenarios {
  with_series("0\n", () => {
    before = files()
    for amount in ["", "1.5", "-1.5", "1e3", "NA", "-", "2147483648", "-2147483648", "1 2"] {
      expect run_command("park adjust 0 1 {amount}".trim()).exit_code == 2
    }

    for range in ["0 4294967297", "4294967297 1", "-1 1"] {
      expect run_command("park adjust {range} 15").exit_code == 2
    }

    expect files() == before
  })
}

test "a series can be created in a folder that's there already" with scenarios {
  with_series(none, () => {
    expect run_command("park create") == CommandResult {}
    expect run_command("park append", input: seven) == CommandResult {}
    expect run_command("park read") == prints(seven)
  })
}

test "a folder is the same one however its path is spelled" with scenarios {
  path = each("park/", "park/.", "./park/./")
  on_new_machine(() => {
    expect run_command("{path} create") == CommandResult {}
    expect run_command("{path} append", input: seven) == CommandResult {}
    expect run_command("{path} read") == prints(seven)
      and answers(every_zoom(path)) == answers(every_zoom())
  })
}
