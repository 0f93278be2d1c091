// What the command accepts and refuses. report.tests, search.tests and margin.tests have the rest.
import server/scenarios { CommandResult, run_command, write_file }
import ./command { best_of_small, refusal, small, small_report, with_tool }

test "bad input exits with 2" with scenarios {
  with_tool(() => {
    expect run_command("x") == refusal("\"x\": no such file or folder")
    expect run_command("-", input: small.replace("S", "?"))
      == refusal("line 8, column 2: expected a cell that's blank, or has S or G in its middle")
    expect run_command("-", input: small.replace("G", " "))
      == refusal("no cell is marked G, for the goal")
    expect run_command("small --accel {each("0.49", "50.01")}")
      == refusal("--accel must be 0.5 to 50 (see --help)")
    expect run_command("small --range 89") == refusal("--range must be at least 90 (see --help)")
    expect run_command("small --think 0") == refusal("--think must be at least 1 (see --help)")
  })
}

test "a bad search limit exits with 2" with scenarios {
  with_tool(() => {
    expect run_command("small --search={each("3601", "65536", "-1", "1.5", "ALL", "")}")
      == refusal("--search must be a whole number from 0 to 3600, or all (see --help)")
  })
}

test "a bad margin exits with 2" with scenarios {
  with_tool(() => {
    expect run_command("small --search 600 --margin {each("60.01", "655.36", "-0.01")}")
      == refusal("--margin must be 0 to 60 (see --help)")
    expect run_command("small --margin={each("0.505", "1s", "all", "nan", "")}")
      == refusal("--margin has to be a number with at most 2 decimal places (see --help)")
  })
}

test "input over a megabyte is refused, from a file or standard input" with scenarios {
  with_tool(() => {
    padded = small.pad_end(1 << 20, '\n')
    expect run_command("- --accel 20 --think 1", input: padded).stdout == small_report

    too_large = refusal("the input is over a megabyte, which is too large for a maze")
    write_file("large", padded + "\n")
    expect run_command("large") == too_large
    expect run_command("-", input: padded + "\n") == too_large
  })
}

test "a byte-order mark is accepted, and a blank line above the maze isn't" with scenarios {
  with_tool(() => {
    write_file("marked", "\u{feff}" + small)
    expect run_command("marked --accel 20 --think 1").stdout == small_report
    expect run_command("- --accel 20 --think 1", input: "\u{feff}" + small).stdout == small_report
    expect run_command("-", input: "\n" + small)
      == refusal("line 1, column 1: expected a top wall such as o---o---o, of 1 to 16 cells")
  })
}

test "a saved file may have + posts, CRLF, a byte-order mark and trailing space" with scenarios {
  with_tool(() => {
    write_file(
      "saved/maze.txt",
      "\u{feff}" + small.replace("o", "+").replace("\n", " \r\n") + "\r\n",
    )
    expect run_command("saved/maze.txt --brief") == CommandResult { stdout: best_of_small }
  })
}
