// What each kind of change does to a series, and when it's refused.
import server/scenarios { CommandResult, run_command, write_file }
import ./helpers {
  answers, ends_at, every_zoom, files, past_the_end, prints, refused, seven, touched, with_gaps,
  with_series,
}

// ## Appending and skipping

test "an append that says where it goes isn't made twice" with scenarios {
  with_series("1\n", () => {
    expect run_command("park append --at 1", input: "2\n") == CommandResult {}
    expect run_command("park append --at 1", input: "2\n") == ends_at(2)
    expect run_command("park read") == prints("1\n2\n")
  })
}

test "a skip isn't made twice" with scenarios {
  with_series("1\n", () => {
    expect run_command("park append --skip-to 3") == CommandResult {}
    expect run_command("park append --skip-to 3") == CommandResult {}
    expect run_command("park append --skip-to 3", input: "2\n") == CommandResult {}
    expect run_command("park append --skip-to 3", input: each("", "2\n")) == ends_at(4)
    expect run_command("park read") == prints("1\nNA\nNA\n2\n")
  })
}

test "--at checks the end before the skip" with scenarios {
  with_series("1\n", () => {
    expect run_command("park append --at 3 --skip-to 3") == ends_at(1)
    expect run_command("park append --at 1 --skip-to 0") == ends_at(1)
    expect run_command("park append --at 1 --skip-to 3") == CommandResult {}
    expect run_command("park append --at 1 --skip-to 3") == ends_at(3)
  })
}

test "missing seconds count toward the limit" with scenarios {
  with_series("", () => {
    too_long = refused("a series can't have more than 4294967296 readings")
    expect run_command("park append --skip-to 4294967295", input: "1\nNA\n") == too_long
    expect run_command("park append --skip-to 4294967296") == CommandResult {}
    expect run_command("park append", input: "NA\n") == too_long
    expect run_command("park status") == prints("readings 4294967296\npages 0\nbytes 0\n")
    expect run_command("park gaps") == prints("0 4294967296\n")

    expect run_command("park replace 4294967295", input: "0\n") == CommandResult {}
    expect run_command("park overview 4294967296 --count") == prints("0 4294967296 0 0.00 1\n")
  })
}

test "a copy by read and append has the same gaps" with scenarios {
  with_series(with_gaps(), () => {
    expect run_command("park append --skip-to 900") == CommandResult {}
    expect run_command("new create") == CommandResult {}
    expect run_command("new append", input: run_command("park read").stdout) == CommandResult {}
    for query in ["read", "gaps", "status"] {
      expect run_command("new {query}") == run_command("park {query}")
    }
  })
}

// ## Correcting

test "a correction shows at every zoom" with scenarios {
  with_series(seven, () => {
    expect run_command("park replace 3", input: "410\n413\n") == CommandResult {}
    expect run_command("park read") == prints("412\n415\n409\n410\n413\n411\n408\n")
    expect run_command("park overview 4") == prints("0 4 1646 411.50\n4 7 1232 410.67\n")
    expect run_command("park total") == prints("2878\n")
  })
}

test "a correction can reach the end, but not pass it" with scenarios {
  with_series("1\n2\n", () => {
    expect run_command("park replace 1", input: "5\n6\n") == past_the_end(2)
    expect run_command("park replace 1", input: "5\n") == CommandResult {}
    expect run_command("park read") == prints("1\n5\n")
  })
}

test "a correction can drop a reading, and fill a missing second" with scenarios {
  with_series(seven, () => {
    before = run_command("park status")
    expect run_command("park replace 3", input: "NA\nNA\n") == CommandResult {}
    expect run_command("park replace 2", input: "NA\n0\n") == CommandResult {}
    expect run_command("park read") == prints("412\n415\nNA\n0\nNA\n411\n408\n")

    // With the last of them filled, nothing is left of the missing seconds' pages.
    expect run_command("park replace 2", input: "409\n780\n795\n") == CommandResult {}
    expect run_command("park read") == prints(seven)
    expect run_command("park status") == before
  })
}

// ## Erasing

test "an erased stretch is missing at every zoom" with scenarios {
  with_series(seven, () => {
    expect run_command("park erase 3 5") == CommandResult {}
    expect run_command("park read") == prints("412\n415\n409\nNA\nNA\n411\n408\n")
    expect run_command("park overview 4 --count") == prints("0 4 1236 412.00 3\n4 7 819 409.50 2\n")
    expect run_command("park total --count") == prints("2055 5\n")
    expect run_command("park erase 5 7") == CommandResult {}
    expect run_command("park gaps") == prints("3 7\n")
  })
}

test "an erasure that's refused, empty or already made changes nothing" with scenarios {
  with_series(seven + "NA\nNA\nNA\n", () => {
    before = files()
    expect run_command("park erase {each("0 11", "11 11")}") == past_the_end(10)
    expect run_command("park erase 5 4") == refused("the range ends before it starts")
    expect run_command("park erase {each("2 2", "10 10", "7 10", "8 9")}") == CommandResult {}
    expect files() == before
  })
}

test "a skip, an erasure and a correction make runs that join up" with scenarios {
  with_series("401\n NA \r\n0\n410\n", () => {
    expect run_command("park append --skip-to 9", input: "300\n305\n-3\n") == CommandResult {}
    expect run_command("park erase 3 5") == CommandResult {}
    expect run_command("park replace 8", input: "290\nNA\n") == CommandResult {}
    expect run_command("park overview 4 --count")
      == prints("0 4 401 200.50 2\n4 8 0 NA 0\n8 12 592 197.33 3\n")
    expect run_command("park gaps --to 7") == prints("1 2\n3 7\n")
    expect run_command("park read") == prints("401\nNA\n0\nNA\nNA\nNA\nNA\nNA\n290\nNA\n305\n-3\n")
  })
}

// ## Adjusting

test "an adjustment shows at every zoom" with scenarios {
  with_series(seven, () => {
    expect run_command("park adjust 1 5 15") == CommandResult {}
    expect run_command("park read") == prints("412\n430\n424\n795\n810\n411\n408\n")
    expect run_command("park adjust 4 7 -500") == CommandResult {}
    expect run_command("park adjust 5 8 3") == past_the_end(7)
    expect run_command("park adjust 0 7 1.5").exit_code == 2
    expect run_command("park overview 3")
      == prints("0 3 1266 422.00\n3 6 1016 338.67\n6 7 -92 -92.00\n")
  })
}

test "adjustments add up, read no input and say which pages they touched" with scenarios {
  with_series(seven, () => {
    expect run_command("park adjust 1 3 -10", input: "wind") == CommandResult {}
    expect run_command(each("park adjust 1 3 -10 --pages", "--pages park adjust 1 3 -10"))
      == touched("4 read, 4 written, 0 released")
    expect run_command("park read --to 4") == prints("412\n395\n389\n780\n")
  })
}

test "an adjustment leaves a missing second missing, and doesn't pass over a zero" with scenarios {
  with_series("401\nNA\n0\n-15\nNA\nNA\n", () => {
    expect run_command("park adjust 0 6 15") == CommandResult {}
    expect run_command("park read") == prints("416\nNA\n15\n0\nNA\nNA\n")
    expect run_command("park total --count") == prints("431 3\n")
    expect run_command("park gaps") == prints("1 2\n4 6\n")
    expect run_command("park check") == prints("ok\n")
  })
}

test "an adjustment that's refused or has nothing to do changes nothing" with scenarios {
  with_series(seven + "NA\nNA\nNA\n", () => {
    before = files()
    for (start, end) in [(0, 11), (11, 11), (12, 11), (5, 4), (0, 1 << 32)] {
      refusal = run_command("park read --from {start} --to {end}")
      expect refusal.exit_code == 1
      for amount in [15, 0] {
        expect run_command("park adjust {start} {end} {amount}") == refusal
      }
    }

    for operands in ["2 2 15", "10 10 15", "0 10 0", "7 10 15"] {
      expect run_command("park adjust {operands}") == CommandResult {}
    }

    expect files() == before
  })
}

test "an adjustment is refused whole if a reading wouldn't fit" with scenarios {
  with_series("0\nNA\n1\n-1\n-2\n", () => {
    (amount, second) = each((2_147_483_647, 2), (-2_147_483_647, 4))
    (before, answered) = (files(), answers(every_zoom()))
    expect run_command("park adjust 0 5 {amount}")
      == refused("the reading at second {second} wouldn't stay between -2147483648 and 2147483647")
    expect files() == before

    expect run_command("park adjust 0 {second} {amount}") == CommandResult {}
    expect run_command("park read --to 1") == prints("{amount}\n")
    expect run_command("park adjust 0 {second} {-amount}") == CommandResult {}
    expect answers(every_zoom()) == answered
  })
}

test "after a refused append and a refused adjustment, one that fits is made" with scenarios {
  with_series("", () => {
    zeros = "0\n".repeat(7)
    write_file("day.txt", "\u{feff}1\n{zeros}3\n{zeros}NA\n2147483640\n")
    expect run_command("park append day.txt") == CommandResult {}
    expect run_command("park overview 8 --count")
      == prints("0 8 1 0.12 8\n8 16 3 0.38 8\n16 18 2147483640 2147483640.00 1\n")

    expect run_command("park append --at 17", input: "5\n") == ends_at(18)
    expect run_command("park adjust 0 18 8")
      == refused("the reading at second 17 wouldn't stay between -2147483648 and 2147483647")
    expect run_command("park adjust 15 18 7") == CommandResult {}
    expect run_command("park total --from 8 --count") == prints("2147483657 9\n")
    expect run_command("park status") == prints("readings 18\npages 21\nbytes 36008\n")
  })
}
