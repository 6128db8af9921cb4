// What `total`, `overview` and `gaps` print.
import server/scenarios { CommandResult, run_command }
import ./helpers { past_the_end, prints, refused, seven, with_series }

test "totals of ranges" with scenarios {
  with_series(seven, () => {
    expect run_command("park total") == prints("3630\n")
    expect run_command("park total --from 3 --to 5") == prints("1575\n")
    expect run_command("park total --from 7") == prints("0\n")
  })
}

test "overviews at any width" with scenarios {
  with_series(seven, () => {
    expect run_command("park overview 3")
      == prints("0 3 1236 412.00\n3 6 1986 662.00\n6 7 408 408.00\n")
    expect run_command("park overview 2 --from 1 --to 4")
      == prints("1 3 824 412.00\n3 4 780 780.00\n")
    expect run_command("park overview 9223372036854775807") == prints("0 7 3630 518.57\n")
    expect run_command("park overview 0").exit_code == 2
  })
}

test "an empty series" with scenarios {
  with_series("", () => {
    expect run_command("park total") == prints("0\n")
    expect run_command(each("park read", "park overview 60")) == prints("")
  })
}

test "--count ends each line with the number of recorded seconds" with scenarios {
  with_series("401\nNA\n0\nNA\nNA\nNA\n-3\n", () => {
    expect run_command("park total --count") == prints("398 3\n")
    expect run_command("park total --count --from 1 --to 3") == prints("0 1\n")
    expect run_command("park total --count --from 3 --to {each(3, 6)}") == prints("0 0\n")
    expect run_command("park overview 3 --count")
      == prints("0 3 401 200.50 2\n3 6 0 NA 0\n6 7 -3 -3.00 1\n")
    expect run_command("park total --count --to 8").exit_code == 1
    expect run_command("park read --count").exit_code == 2
  })
}

test "gaps lists each run of missing seconds, cut at the range" with scenarios {
  with_series("NA\n0\nNA\n", () => {
    expect run_command("park append", input: "NA\nNA\n5\n6\nNA\n") == CommandResult {}
    expect run_command("park gaps") == prints("0 1\n2 5\n7 8\n")
    expect run_command("park gaps --from 3 --to 4") == prints("3 4\n")
    expect run_command("park gaps --from 4") == prints("4 5\n7 8\n")
    expect run_command("park gaps --from {each("5 --to 7", "3 --to 3", "8")}") == prints("")
    expect run_command("park gaps --to 9") == past_the_end(8)
    expect run_command("park gaps --from 3 --to 2") == refused("the range ends before it starts")
  })
}
