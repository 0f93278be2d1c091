// These tests run the real main on a simulated machine.
import server/scenarios { CommandResult, run_command }

const small: Str = embed "../mazes/small.txt"
const sealed: Str = embed "../mazes/sealed.txt"
const small_report: Str = embed "../test/small.out"

fn with_tool(scene: fn()) {
  scenarios.run(main, autostart: false, files: [("small", small), ("sealed", sealed)], scene)
}

// By Newton's laws, the run takes 0.38 s for four cells, 0.11 s to turn and 0.33 s for three.
test "the whole report" with scenarios {
  with_tool(() => {
    expect run_command("small --accel 20 --think 1") == CommandResult { stdout: small_report }
    expect run_command("- --accel 20 --think 1", input: small).stdout == small_report
  })
}

test "an unreachable goal has no timed run, and exits with 1" with scenarios {
  with_tool(() => {
    outcome = run_command("sealed")
    expect outcome.exit_code == 1 and outcome.stdout.contains("C1   gives up\n")
    expect outcome.stdout.ends_with("the walls that were sensed cut it off from the start.\n")
    expect not outcome.stdout.contains("TIMED RUN")
  })
}

test "a robot that's walled in gives up without moving" with scenarios {
  with_tool(() => {
    outcome = run_command("-", input: "o---o---o\n| S | G |\no---o---o\n")
    expect outcome.exit_code == 1 and outcome.stdout.contains("A1   gives up\n")
    expect not outcome.stdout.contains("drives")
  })
}

test "a goal behind the robot takes a turn that isn't timed" with scenarios {
  with_tool(() => {
    outcome = run_command("- --accel 0.5", input: "o---o\n| S |\no   o\n| G |\no---o\n")
    expect outcome.stdout.ends_with(
      "Timed run: 1.20 s for 1 cell and 0 turns, at up to 0.30 m/s.\n"
    )
  })
}

fn refusal(message: Str) -> CommandResult {
  CommandResult { exit_code: 2, stderr: "mouse: {message}\n" }
}

test "bad input exits with 2" with scenarios {
  with_tool(() => {
    expect run_command("x") == refusal("\"x\": no such file or folder")
    expect run_command("-", input: small.replace("S", "?"))
      == refusal("line 8, column 2: expected a cell that's blank, or has S or G in its middle")
    expect run_command("-", input: small.replace("G", " "))
      == refusal("no cell is marked G, for the goal")
    expect run_command("small --accel {each("0.49", "50.01")}")
      == refusal("--accel must be 0.5 to 50 (see --help)")
    expect run_command("small --range 89") == refusal("--range must be at least 90 (see --help)")
    expect run_command("small --think 0") == refusal("--think must be at least 1 (see --help)")
  })
}
