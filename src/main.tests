// These tests run the real main on a simulated machine.
import server/scenarios { CommandResult, run_command, write_file }
import ./grid { Cell, Heading, column_of, row_of }
import ./picture { cell_name }
import ./samples { Build, Recipe, file_of, plain_distances }

const small: Str = embed "../mazes/small.txt"
const sealed: Str = embed "../mazes/sealed.txt"
const detour: Str = embed "../mazes/detour.txt"
const small_report: Str = embed "../test/small.out"

const sure = "Sure: no route in this maze is quicker.\n"

const unreachable =
  "The goal is unreachable: the walls that were sensed cut it off from the start.\n"

const unsure_of_detour = """
  Timed run: 4.93 s for 10 cells and 6 turns, at up to 1.45 m/s.
  Not sure: an unseen route might take 2.77 s. The maze's best is 3.93 s.

  """

fn with_tool(scene: fn()) {
  scenarios.run(main, autostart: false, files: [("small", small), ("sealed", sealed)], scene)
}

// By Newton's laws, the run takes 0.38 s for four cells, 0.11 s to turn and 0.33 s for three.
test "the whole report" with scenarios {
  with_tool(() => {
    expect run_command("small --accel 20 --think 1") == CommandResult { stdout: small_report }
    expect run_command("- --accel 20 --think 1", input: small).stdout == small_report
  })
}

test "an unreachable goal has no timed run, and exits with 1" with scenarios {
  with_tool(() => {
    outcome = run_command("sealed")
    expect outcome.exit_code == 1 and outcome.stdout.contains("C1   gives up\n")
    expect outcome.stdout.ends_with("the walls that were sensed cut it off from the start.\n")
    expect not outcome.stdout.contains("TIMED RUN")
  })
}

test "a robot that's walled in gives up without moving" with scenarios {
  with_tool(() => {
    outcome = run_command("-", input: "o---o---o\n| S | G |\no---o---o\n")
    expect outcome.exit_code == 1 and outcome.stdout.contains("A1   gives up\n")
    expect not outcome.stdout.contains("drives")
  })
}

test "a goal behind the robot takes a turn that isn't timed" with scenarios {
  with_tool(() => {
    outcome = run_command("- --accel 0.5", input: "o---o\n| S |\no   o\n| G |\no---o\n")
    expect outcome.stdout.ends_with(
      "Timed run: 1.20 s for 1 cell and 0 turns, at up to 0.30 m/s.\n" + sure
    )
  })
}

test "the report says when an unseen route might be quicker" with scenarios {
  with_tool(() => {
    expect run_command("-", input: detour).stdout.ends_with(unsure_of_detour)
  })
}

test "--brief prints only the result" with scenarios {
  with_tool(() => {
    expect run_command("small --brief") == CommandResult {
      stdout: "Timed run: 1.83 s for 7 cells and 1 turn, at up to 1.68 m/s.\n" + sure,
    }

    expect run_command("- --brief", input: detour) == CommandResult { stdout: unsure_of_detour }
    expect run_command("sealed --brief") == CommandResult { exit_code: 1, stdout: unreachable }
  })
}

// Drives the legs in a part of the report through the real maze, from its start, and checks the
// cell that each line names. Returns each cell that it leaves and its heading, and where it ends.
fn retrace(maze: mazes.Maze, timeline: Str) -> (List<(Cell, Heading)>, Cell) {
  var at = maze.start, steps = List<(Cell, Heading)>()
  for line in timeline.lines() {
    words = line.words().list()
    is_entry = words.get(1) == "s"
    if is_entry { expect words[2] == cell_name(at) }
    if is_entry and words[3] != "drives" { continue }

    for leg in words[if is_entry { 4 } else { 0 }..] {
      heading = Heading.all["NESW".find(leg[0]) else panic("{leg} isn't a leg")]
      for _ in 0..(leg[1..].to_int() else panic("{leg} isn't a leg")) {
        steps.push((at, heading))
        at = maze.exit(at, heading) else panic("{leg} goes through a wall")
      }
    }
  }

  (steps, at)
}

test "the report tells of drives that the maze allows, and ends as a plain search does" (
  recipe: Recipe,
  build: Build,
) with scenarios {
  maze = recipe.build()
  if maze.goals.has(maze.start) { return }

  Settings { acceleration, range, allowance, .. } = build.settings()
  accel = "{acceleration / 100}.{(acceleration % 100).zero_pad(2)}"
  with_tool(() => {
    outcome =
      run_command("- --accel {accel} --range {range} --think {allowance}", input: file_of(maze))
    sections = outcome.stdout.split_text("\n\n").list()
    expect sections[0].contains(
      "at {accel} m/s², senses {range} mm\nBrain   repairs {allowance} cell"
    )

    (_, end) = retrace(maze, sections[1].trim_prefix("EXPLORATION\n"))
    if not plain_distances(maze.goals, (cell, side) => maze.exit(cell, side)).has(maze.start) {
      expect outcome.exit_code == 1 and sections[4].starts_with("The goal is unreachable")
      return
    }

    (race, finish) = retrace(maze, sections[4].trim_prefix("TIMED RUN\n"))
    expect outcome.exit_code == 0 and end == maze.start and maze.goals.has(finish)
    expect sections[6].contains(" for {race.size} cell")

    drawing = sections[5].lines()
    for (cell, heading) in race[1..] {
      line = drawing[2 * (maze.grid.height - row_of(cell)) - 1]
      expect line[5 + 4 * column_of(cell)] == "^>v<"[Int(heading)]
    }
  })
}

fn refusal(message: Str) -> CommandResult {
  CommandResult { exit_code: 2, stderr: "mouse: {message}\n" }
}

test "bad input exits with 2" with scenarios {
  with_tool(() => {
    expect run_command("x") == refusal("\"x\": no such file or folder")
    expect run_command("-", input: small.replace("S", "?"))
      == refusal("line 8, column 2: expected a cell that's blank, or has S or G in its middle")
    expect run_command("-", input: small.replace("G", " "))
      == refusal("no cell is marked G, for the goal")
    expect run_command("small --accel {each("0.49", "50.01")}")
      == refusal("--accel must be 0.5 to 50 (see --help)")
    expect run_command("small --range 89") == refusal("--range must be at least 90 (see --help)")
    expect run_command("small --think 0") == refusal("--think must be at least 1 (see --help)")
  })
}

test "input over a megabyte is refused, from a file or standard input" with scenarios {
  with_tool(() => {
    padded = small.pad_end(1 << 20, '\n')
    expect run_command("- --accel 20 --think 1", input: padded).stdout == small_report

    too_large = refusal("the input is over a megabyte, which is too large for a maze")
    write_file("large", padded + "\n")
    expect run_command("large") == too_large
    expect run_command("-", input: padded + "\n") == too_large
  })
}

test "a byte-order mark is accepted, and a blank line above the maze isn't" with scenarios {
  with_tool(() => {
    write_file("marked", "\u{feff}" + small)
    expect run_command("marked --accel 20 --think 1").stdout == small_report
    expect run_command("- --accel 20 --think 1", input: "\u{feff}" + small).stdout == small_report
    expect run_command("-", input: "\n" + small)
      == refusal("line 1, column 1: expected a top wall such as o---o---o, of 1 to 16 cells")
  })
}
