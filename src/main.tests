// These tests run the real main on a simulated machine.
import server/scenarios { CommandResult, run_command, write_file }
import ./grid { Cell, Heading, column_of, row_of }
import ./picture { cell_name }
import ./robot { memory_bytes }
import ./samples {
  Hardware, RaceRecipe, ShortLimit, SmallMargin, file_of, has_a_plain_way, limit_of,
}
import ./settings { Margin }

const small: Str = embed "../mazes/small.txt"
const sealed: Str = embed "../mazes/sealed.txt"
const detour: Str = embed "../mazes/detour.txt"
const contest: Str = embed "../mazes/contest.txt"
const late: Str = embed "../mazes/late.txt"
const two_goals: Str = embed "../mazes/two_goals.txt"
const stairs: Str = embed "../mazes/stairs.txt"
const small_report: Str = embed "../test/small.out"
const sealed_report: Str = embed "../test/sealed.out"
const late_report: Str = embed "../test/late.out"
const two_goals_report: Str = embed "../test/two_goals.out"
const stairs_report: Str = embed "../test/stairs.out"
const out_of_time_report: Str = embed "../test/out_of_time.out"
const just_in_time_report: Str = embed "../test/just_in_time.out"

const sure = "Sure: no route in this maze is quicker.\n"

const unreachable =
  "The goal is unreachable: the walls that were sensed cut it off from the start.\n"

const margin_ignored = "mouse: --search all ignores --margin. "
  + "To stop by the margin, give --search a time, such as 3600.\n"

const unsure_of_detour = """
  Timed run: 4.93 s for 10 cells and 6 turns, at up to 1.45 m/s.
  Not sure: an unseen route might take 2.77 s. The maze's best is 3.93 s.

  """

const best_of_detour = "Timed run: 3.93 s for 10 cells and 4 turns, at up to 1.45 m/s.\n" + sure
const best_of_small = "Timed run: 1.83 s for 7 cells and 1 turn, at up to 1.68 m/s.\n" + sure
const best_run_of_contest = "Timed run: 19.19 s for 48 cells and 23 turns, at up to 2.24 m/s.\n"

// Writes a count of hundredths as an option takes it.
fn two_places(count: Int) -> Text { "{count / 100}.{(count % 100).zero_pad(2)}" }

fn with_tool(scene: fn()) {
  scenarios.run(main, autostart: false, files: [("small", small), ("sealed", sealed)], scene)
}

// By Newton's laws, the run takes 0.38 s for four cells, 0.11 s to turn and 0.33 s for three.
test "the whole report" with scenarios {
  with_tool(() => {
    expect run_command("small --accel 20 --think 1") == CommandResult { stdout: small_report }
    expect run_command("- --accel 20 --think 1", input: small).stdout == small_report
    expect run_command("-", input: sealed) == CommandResult { exit_code: 1, stdout: sealed_report }
    expect run_command("sealed") == CommandResult { exit_code: 1, stdout: sealed_report }
    expect run_command("- --search 3600 --margin 1", input: late)
      == CommandResult { stdout: late_report }
  })
}

test "the robot stops in one of two goals, and the report marks both" with scenarios {
  with_tool(() => {
    expect run_command("- --accel 0.5 --range 90 --think 1000000", input: two_goals)
      == CommandResult { stdout: two_goals_report }
  })
}

test "a drive of more than 16 legs goes on in the next line" with scenarios {
  with_tool(() => {
    expect run_command("- --think 1000000", input: stairs)
      == CommandResult { stdout: stairs_report }
  })
}

test "a robot that's walled in gives up without moving" with scenarios {
  with_tool(() => {
    outcome = run_command("-", input: "o---o---o\n| S | G |\no---o---o\n")
    expect outcome.exit_code == 1 and outcome.stdout.contains("A1   gives up\n")
    expect not outcome.stdout.contains("drives")
  })
}

test "a goal behind the robot takes a turn that isn't timed" with scenarios {
  with_tool(() => {
    outcome = run_command("- --accel 0.5", input: "o---o\n| S |\no   o\n| G |\no---o\n")
    expect outcome.stdout.ends_with(
      "Timed run: 1.20 s for 1 cell and 0 turns, at up to 0.30 m/s.\n" + sure
    )
  })
}

test "the report says when an unseen route might be quicker" with scenarios {
  with_tool(() => {
    expect run_command("-", input: detour).stdout.ends_with(unsure_of_detour)
  })
}

test "--brief prints only the result" with scenarios {
  with_tool(() => {
    expect run_command("small --brief") == CommandResult { stdout: best_of_small }

    expect run_command("- --brief", input: detour) == CommandResult { stdout: unsure_of_detour }
    expect run_command("sealed --brief") == CommandResult { exit_code: 1, stdout: unreachable }
  })
}

test "a search finds the quicker route, if there's time" with scenarios {
  with_tool(() => {
    expect run_command("- --search {each(0, 1)} --brief", input: detour)
      == CommandResult { stdout: unsure_of_detour }
    expect run_command("- --search {each("600", "3600", "all")} --brief", input: detour)
      == CommandResult { stdout: best_of_detour }
  })
}

test "an unreachable goal gets no search" with scenarios {
  with_tool(() => {
    expect run_command("sealed --search all") == run_command("sealed")
    expect run_command("sealed --search all --brief")
      == CommandResult { exit_code: 1, stdout: unreachable }
  })
}

// The parts of a report that the tests read. With an unreachable goal, the race's are empty.
data Sections {
  heading: Text,
  exploration: Text,
  race: Text = "",
  race_map: Text = "",
  conclusion: Text,
}

fn sections_of(stdout: Str) -> Sections {
  match stdout.split_text("\n\n").list() {
    [heading, exploration, _map, _totals, race, race_map, conclusion] => Sections {
      heading,
      exploration: exploration.trim_prefix("EXPLORATION\n"),
      race: race.trim_prefix("TIMED RUN\n"),
      race_map,
      conclusion,
    }
    [heading, exploration, _map, _totals, conclusion] => Sections {
      heading,
      exploration: exploration.trim_prefix("EXPLORATION\n"),
      conclusion,
    }
    else => panic("this isn't a report: {stdout}")
  }
}

// Returns the exploration's timeline from where the robot first gets home.
fn search_lines(options: Str, maze: Str) -> List<Text> {
  sections = sections_of(run_command("- {options}", input: maze).stdout)
  lines = sections.exploration.lines().map(line => line.words().list().join(" "))
  home = lines.find_where(line => line.ends_with("is back at the start")) else panic("it got lost")
  copy lines[home..]
}

test "it goes from one look to the next, and then home" with scenarios {
  with_tool(() => {
    expect search_lines("--search all", detour) == [
      "11.26 s F1 is back at the start",
      "11.26 s F1 thinks for 0.38 s, repairing 151 cells",
      "11.64 s F1 drives N3",
      "12.72 s F4 thinks for 0.37 s, repairing 143 cells",
      "13.09 s F4 drives S1 W3 N1",
      "15.51 s C4 thinks for 0.31 s, repairing 120 cells",
      "15.82 s C4 is sure of its route",
      "15.82 s C4 thinks for 0.05 s, repairing 20 cells",
      "15.87 s C4 drives E1 S1 E2 S2",
      "18.89 s F1 is back at the start",
    ]

    expect run_command("- --search all", input: detour).stdout.contains(
      "Visited 15 of 24 cells in 18.89 s.\nPaused 6 times, for 1.21 s in all.\nMade 587 repairs"
    )
  })
}

test "out of time, it finishes its move or breaks off its thought, and goes home" with scenarios {
  with_tool(() => {
    expect run_command("- --search 12", input: detour)
      == CommandResult { stdout: out_of_time_report }
    expect search_lines("--search 12", detour)[2..] == [
      "11.64 s F1 drives N2",
      "12.58 s F3 runs out of search time",
      "12.58 s F3 thinks for 0.05 s, repairing 20 cells",
      "12.63 s F3 drives S2",
      "13.57 s F1 is back at the start",
    ]

    expect search_lines("--search 13", detour)[4] == "13.00 s F4 runs out of search time"
  })
}

test "a robot that's already sure doesn't set out" with scenarios {
  with_tool(() => {
    expect search_lines("--search all", small) == [
      "13.66 s A1 is back at the start",
      "13.66 s A1 thinks for 0.28 s, repairing 112 cells",
      "13.94 s A1 is sure of its route",
    ]
  })
}

test "it searches if it's home a tick before the limit, and not if it's home on it" with scenarios {
  with_tool(() => {
    expect search_lines("--accel 12 --search 8", small) == [
      "7.99 s A1 is back at the start",
      "7.99 s A1 thinks for 0.01 s, repairing 4 cells",
      "8.00 s A1 runs out of search time",
    ]

    expect search_lines("--accel 5 --range 90 --think 1 --search 15", small)
      == ["15.00 s A1 is back at the start"]
  })
}

test "a place that it wanted to see may be walled off" with scenarios {
  maze = """
    o---o---o---o---o---o---o
    |   | G |   |   |     G |
    o---o   o---o---o   o---o
    |       |   |         S |
    o---o---o---o---o---o---o
    """

  with_tool(() => {
    expect run_command("- --search all --range 90 --think 1 --brief", input: maze)
      == CommandResult {
        stdout: "Timed run: 1.77 s for 3 cells and 2 turns, at up to 0.84 m/s.\n" + sure,
      }
  })
}

test "in the contest maze, it's sure and home by 400 s" with scenarios {
  with_tool(() => {
    expect run_command("- --search all --brief", input: contest)
      == CommandResult { stdout: best_run_of_contest + sure }

    lines = search_lines("--search all", contest)
    (time, event) = lines[lines.size - 1].cut(' ')
    expect event == "s A1 is back at the start" and time.to_float() is some(home) and home <= 400
  })
}

test "the first trip and the way home may both run past the search's limit" with scenarios {
  with_tool(() => {
    expect search_lines("--search 30", contest) == ["67.21 s A1 is back at the start"]
    expect search_lines("--search 200", contest).last() == "217.95 s A1 is back at the start"
  })
}

// After the first trip, an unseen route might gain 2.16 s. After one look, it might gain 1.00 s.
test "it sets out only for a gain of more than the margin" with scenarios {
  with_tool(() => {
    expect run_command("- --search 600 --margin {each("2.16", "60")} --brief", input: detour)
      == CommandResult { stdout: unsure_of_detour }
    expect run_command("- --search 600 --margin {each("2.15", "1")} --brief", input: detour)
      == CommandResult { stdout: unsure_of_detour.replace("2.77", "3.93") }
    expect run_command("- --search 600 --margin 0.99 --brief", input: detour)
      == CommandResult { stdout: best_of_detour }
  })
}

test "when the margin ends a search, it goes home without saying that it's sure" with scenarios {
  with_tool(() => {
    expect search_lines("--search 600 --margin 2.16", detour) == [
      "11.26 s F1 is back at the start",
      "11.26 s F1 thinks for 0.31 s, repairing 121 cells",
      "11.57 s F1 finds no gain worth looking for",
    ]

    expect search_lines("--search 600 --margin 2.15", detour)[1..] == [
      "11.26 s F1 thinks for 0.38 s, repairing 151 cells",
      "11.64 s F1 drives N3",
      "12.72 s F4 thinks for 0.29 s, repairing 113 cells",
      "13.01 s F4 finds no gain worth looking for",
      "13.01 s F4 thinks for 0.05 s, repairing 20 cells",
      "13.06 s F4 drives S3",
      "14.14 s F1 is back at the start",
    ]
  })
}

test "in the contest maze, a margin of a second gets it home sooner, with as quick a run"
    with scenarios {
  with_tool(() => {
    expect run_command("- --search 600 --margin 1 --brief", input: contest) == CommandResult {
      stdout: best_run_of_contest
        + "Not sure: an unseen route might take 18.36 s. The maze's best is 19.19 s.\n",
    }

    lines = search_lines("--search 600 --margin 1", contest)
    expect lines.has("178.79 s N10 finds no gain worth looking for")
    expect lines.last() == "195.06 s A1 is back at the start"
    expect search_lines("--search all", contest).last() == "236.43 s A1 is back at the start"
  })
}

// From E4, W4 S3 would be quicker. But it counts only cells, and a way with more turns has as few.
test "a margin that ends the search sooner can get the robot home later" with scenarios {
  with_tool(() => {
    expect search_lines("--search 3600 --margin 1", late)[4..] == [
      "13.93 s E4 finds no gain worth looking for",
      "13.93 s E4 thinks for 0.06 s, repairing 24 cells",
      "13.99 s E4 drives S1 W1 S1 W2 S1 W1",
      "18.18 s A1 is back at the start",
    ]

    expect search_lines(each("--search 3600", "--search all --margin 1"), late)[4..] == [
      "14.02 s E4 drives W4 N1",
      "15.88 s A5 thinks for 0.36 s, repairing 142 cells",
      "16.24 s A5 is sure of its route",
      "16.24 s A5 thinks for 0.06 s, repairing 24 cells",
      "16.30 s A5 drives S4",
      "17.49 s A1 is back at the start",
    ]
  })
}

test "with a margin of 0, a search with no limit finds the best route" with scenarios {
  with_tool(() => {
    expect run_command("- --search all --margin 0 --brief", input: contest)
      == CommandResult { stdout: best_run_of_contest + sure }
    expect run_command("- --search all --margin 0.00 --brief", input: late) == CommandResult {
      stdout: "Timed run: 4.51 s for 11 cells and 5 turns, at up to 1.68 m/s.\n" + sure,
    }
  })
}

test "a margin starts no search, and leaves alone one that's sure or out of time" with scenarios {
  with_tool(() => {
    expect run_command("- --margin 0.5 --brief", input: detour)
      == CommandResult { stdout: unsure_of_detour }
    expect run_command("sealed --search 600 --margin 60 --brief")
      == CommandResult { exit_code: 1, stdout: unreachable }

    (options, margin, maze) = each(
      ("", "0.5", detour),
      ("--search 600", "0", detour),
      ("--search 600", "60", sealed),
      ("--search 600", "60", small),
      ("--search 12", "2.15", detour),
      ("--search 13", "2.15", detour),  // The margin would have ended it a tick later.
    )

    expect run_command("- --margin {margin} {options}", input: maze)
      == run_command("- {options}", input: maze)
  })
}

test "a choice that's finished just as the time runs out still counts" with scenarios {
  with_tool(() => {
    options = "--accel 6 --think 2 --search 10 --margin 60"
    expect search_lines(options, detour).last() == "10.00 s F1 finds no gain worth looking for"
    expect run_command("- {options}", input: detour)
      == CommandResult { stdout: just_in_time_report }
  })
}

test "with no limit, it ends sure whatever the margin, and says that it ignores it" with scenarios {
  with_tool(() => {
    expect run_command("- --search all --margin {each("1", "60")}", input: detour)
      == CommandResult { ..run_command("- --search all", input: detour), stderr: margin_ignored }

    expect run_command("- --search all --margin 2.16 --brief", input: detour)
      == CommandResult { stdout: best_of_detour, stderr: margin_ignored }

    expect run_command("sealed --margin 0.01 --search all --brief")
      == CommandResult { exit_code: 1, stdout: unreachable, stderr: margin_ignored }
  })
}

test "a margin of 0, or a refused maze or option, gets no word of the margin" with scenarios {
  with_tool(() => {
    expect run_command("small --search all --margin 0.00") == run_command("small --search all")
    expect run_command("x --search all --margin 1") == refusal("\"x\": no such file or folder")
    expect run_command("- --search all --margin 1", input: small.replace("G", " "))
      == refusal("no cell is marked G, for the goal")
    expect run_command("- --search all --margin 1", input: small.replace("| S", "  S"))
      == refusal("line 8, column 1: the outer wall has a gap")
    expect run_command("small --search all --margin 1 --think 0")
      == refusal("--think must be at least 1 (see --help)")
  })
}

// Drives the legs in a part of the report through the real maze, from its start, and checks the
// cell that each line names. Returns each cell that it leaves and its heading, and where it ends.
fn retrace(maze: mazes.Maze, timeline: Str) -> (List<(Cell, Heading)>, Cell) {
  var at = maze.start, steps = List<(Cell, Heading)>()
  for line in timeline.lines() {
    words = line.words().list()
    is_entry = words.get(1) == "s"
    if is_entry { expect words[2] == cell_name(at) }
    if is_entry and words[3] != "drives" { continue }

    for leg in words[if is_entry { 4 } else { 0 }..] {
      heading = Heading.all["NESW".find(leg[0]) else panic("{leg} isn't a leg")]
      for _ in 0..(leg[1..].to_int() else panic("{leg} isn't a leg")) {
        steps.push((at, heading))
        at = maze.exit(at, heading) else panic("{leg} goes through a wall")
      }
    }
  }

  (steps, at)
}

// Any maze and robot, with any search and margin.
data Sample { recipe: RaceRecipe, hardware: Hardware, seconds: ShortLimit?, margin: SmallMargin }

// How many of the search's options are given.
type Search = no_search | with_limit | with_margin

fn Sample.run(self, search: Search) -> CommandResult {
  Settings { acceleration, range, allowance, .. } = @hardware.settings()
  var options = "- --accel {two_places(acceleration)} --range {range} --think {allowance}"
  if search is not :no_search { options.add(" --search {limit_of(@seconds)}") }
  if search is :with_margin { options.add(" --margin {two_places(@margin)}") }
  run_command(options, input: file_of(@recipe.maze()))
}

test "the heading gives the maze, the robot and its memory" (sample: Sample) with scenarios {
  grid = sample.recipe.grid
  Settings { acceleration, range, allowance, .. } = sample.hardware.settings()
  with_tool(() => {
    stdout = sample.run(each(Search.all)).stdout
    expect sections_of(stdout).heading.lines() == [
      "Maze    {grid.width} x {grid.height} cells",
      "Body    accelerates at {two_places(acceleration)} m/s², senses {range} mm",
      "Brain   repairs {allowance.with_noun("cell", "cells")} a tick, "
        + "in {memory_bytes} bytes of memory plus its call stack",
    ]

    // Only that line speaks of memory, so the figure never comes without what it leaves out.
    expect stdout.count("bytes") == 1
  })
}

test "the report tells of drives that the maze allows, and ends as a plain search does" (
  sample: Sample,
) with scenarios {
  maze = sample.recipe.maze()
  with_tool(() => {
    outcome = sample.run(each(Search.all))
    sections = sections_of(outcome.stdout)
    (_, end) = retrace(maze, sections.exploration)
    if not has_a_plain_way(maze) {
      expect outcome.exit_code == 1 and sections.race == "" and sections.conclusion == unreachable
      return
    }

    (race, finish) = retrace(maze, sections.race)
    expect outcome.exit_code == 0 and end == maze.start and maze.goals.has(finish)
    expect sections.conclusion.contains(" for {race.size} cell")
  })
}

test "a search ends with one event, and passing through a goal or the start is none" (
  sample: Sample,
) with scenarios {
  if not has_a_plain_way(sample.recipe.maze()) { return }

  search = each(Search.all)
  with_tool(() => {
    timeline = sections_of(sample.run(search).stdout).exploration
    endings = timeline.count("is sure of its route")
      + timeline.count("finds no gain worth looking for")
      + timeline.count("runs out of search time")
    expect timeline.count("reaches the goal") == 1 and endings <= Int(search is not :no_search)
    expect timeline.count("is back at the start") <= 1 + endings
  })
}

test "the arrows on the last map follow the timed run" (sample: Sample) with scenarios {
  maze = sample.recipe.maze()
  if not has_a_plain_way(maze) { return }

  with_tool(() => {
    sections = sections_of(sample.run(each(Search.all)).stdout)
    (race, _) = retrace(maze, sections.race)
    drawing = sections.race_map.lines()
    for (cell, heading) in race[1..] {
      line = drawing[2 * (maze.grid.height - row_of(cell)) - 1]
      expect line[5 + 4 * column_of(cell)] == "^>v<"[Int(heading)]
    }
  })
}

test "a trial says that it ignores the margin just when it does, and says nothing else" (
  recipe: RaceRecipe,
  seconds: ShortLimit?,
  margin: Margin,
  is_brief: Bool,
) with scenarios {
  maze = recipe.maze()
  options = "- --search {limit_of(seconds)}{if is_brief { " --brief" } else { "" }}"
  with_tool(() => {
    plain = run_command(options, input: file_of(maze))
    outcome = run_command("{options} --margin {two_places(margin)}", input: file_of(maze))

    expect plain.stderr == ""
    if seconds is none and margin > 0 {
      expect outcome == CommandResult { ..plain, stderr: margin_ignored }
    } else {
      expect outcome.stderr == "" and outcome.exit_code == plain.exit_code
    }
  })
}

fn refusal(message: Str) -> CommandResult {
  CommandResult { exit_code: 2, stderr: "mouse: {message}\n" }
}

test "bad input exits with 2" with scenarios {
  with_tool(() => {
    expect run_command("x") == refusal("\"x\": no such file or folder")
    expect run_command("-", input: small.replace("S", "?"))
      == refusal("line 8, column 2: expected a cell that's blank, or has S or G in its middle")
    expect run_command("-", input: small.replace("G", " "))
      == refusal("no cell is marked G, for the goal")
    expect run_command("small --accel {each("0.49", "50.01")}")
      == refusal("--accel must be 0.5 to 50 (see --help)")
    expect run_command("small --range 89") == refusal("--range must be at least 90 (see --help)")
    expect run_command("small --think 0") == refusal("--think must be at least 1 (see --help)")
  })
}

test "a bad search limit exits with 2" with scenarios {
  with_tool(() => {
    expect run_command("small --search={each("3601", "65536", "-1", "1.5", "ALL", "")}")
      == refusal("--search must be a whole number from 0 to 3600, or all (see --help)")
  })
}

test "a bad margin exits with 2" with scenarios {
  with_tool(() => {
    expect run_command("small --search 600 --margin {each("60.01", "655.36", "-0.01")}")
      == refusal("--margin must be 0 to 60 (see --help)")
    expect run_command("small --margin={each("0.505", "1s", "all", "nan", "")}")
      == refusal("--margin has to be a number with at most 2 decimal places (see --help)")
  })
}

test "input over a megabyte is refused, from a file or standard input" with scenarios {
  with_tool(() => {
    padded = small.pad_end(1 << 20, '\n')
    expect run_command("- --accel 20 --think 1", input: padded).stdout == small_report

    too_large = refusal("the input is over a megabyte, which is too large for a maze")
    write_file("large", padded + "\n")
    expect run_command("large") == too_large
    expect run_command("-", input: padded + "\n") == too_large
  })
}

test "a byte-order mark is accepted, and a blank line above the maze isn't" with scenarios {
  with_tool(() => {
    write_file("marked", "\u{feff}" + small)
    expect run_command("marked --accel 20 --think 1").stdout == small_report
    expect run_command("- --accel 20 --think 1", input: "\u{feff}" + small).stdout == small_report
    expect run_command("-", input: "\n" + small)
      == refusal("line 1, column 1: expected a top wall such as o---o---o, of 1 to 16 cells")
  })
}

test "a saved file may have + posts, CRLF, a byte-order mark and trailing space" with scenarios {
  with_tool(() => {
    write_file(
      "saved/maze.txt",
      "\u{feff}" + small.replace("o", "+").replace("\n", " \r\n") + "\r\n",
    )
    expect run_command("saved/maze.txt --brief") == CommandResult { stdout: best_of_small }
  })
}
