// What the command prints.
import server/scenarios { CommandResult, run_command }
import ./command {
  best_of_small, detour, late, sealed, sections_of, small, small_report, sure, two_places,
  unreachable, unsure_of_detour, with_tool,
}
import ./grid { column_of, row_of }
import ./samples {
  Hardware, RaceRecipe, ShortLimit, SmallMargin, file_of, has_a_plain_way, limit_of,
}

const two_goals: Str = embed "../mazes/two_goals.txt"
const stairs: Str = embed "../mazes/stairs.txt"
const sealed_report: Str = embed "../test/sealed.out"
const late_report: Str = embed "../test/late.out"
const two_goals_report: Str = embed "../test/two_goals.out"
const stairs_report: Str = embed "../test/stairs.out"

// By Newton's laws, the run takes 0.38 s for four cells, 0.11 s to turn and 0.33 s for three.
test "the whole report" with scenarios {
  with_tool(() => {
    expect run_command("small --accel 20 --think 1") == CommandResult { stdout: small_report }
    expect run_command("- --accel 20 --think 1", input: small).stdout == small_report
    expect run_command("-", input: sealed) == CommandResult { exit_code: 1, stdout: sealed_report }
    expect run_command("sealed") == CommandResult { exit_code: 1, stdout: sealed_report }
    expect run_command("- --search 3600 --margin 1", input: late)
      == CommandResult { stdout: late_report }
  })
}

test "the robot stops in one of two goals, and the report marks both" with scenarios {
  with_tool(() => {
    expect run_command("- --accel 0.5 --range 90 --think 1000000", input: two_goals)
      == CommandResult { stdout: two_goals_report }
  })
}

test "a drive of more than 16 legs goes on in the next line" with scenarios {
  with_tool(() => {
    expect run_command("- --think 1000000", input: stairs)
      == CommandResult { stdout: stairs_report }
  })
}

test "a robot that's walled in gives up without moving" with scenarios {
  with_tool(() => {
    outcome = run_command("-", input: "o---o---o\n| S | G |\no---o---o\n")
    expect outcome.exit_code == 1 and outcome.stdout.contains("A1   gives up\n")
    expect not outcome.stdout.contains("drives")
  })
}

test "a goal behind the robot takes a turn that isn't timed" with scenarios {
  with_tool(() => {
    outcome = run_command("- --accel 0.5", input: "o---o\n| S |\no   o\n| G |\no---o\n")
    expect outcome.stdout.ends_with(
      "Timed run: 1.20 s for 1 cell and 0 turns, at up to 0.30 m/s.\n" + sure
    )
  })
}

test "the report says when an unseen route might be quicker" with scenarios {
  with_tool(() => {
    expect run_command("-", input: detour).stdout.ends_with(unsure_of_detour)
  })
}

test "--brief prints only the result" with scenarios {
  with_tool(() => {
    expect run_command("small --brief") == CommandResult { stdout: best_of_small }

    expect run_command("- --brief", input: detour) == CommandResult { stdout: unsure_of_detour }
    expect run_command("sealed --brief") == CommandResult { exit_code: 1, stdout: unreachable }
  })
}

// Any maze and robot, with any search and margin.
data Sample { recipe: RaceRecipe, hardware: Hardware, seconds: ShortLimit?, margin: SmallMargin }

// How many of the search's options are given.
type Search = no_search | with_limit | with_margin

fn Sample.run(self, search: Search) -> CommandResult {
  Settings { acceleration, range, allowance, .. } = @hardware.settings()
  var options = "- --accel {two_places(acceleration)} --range {range} --think {allowance}"
  if search is not :no_search { options.add(" --search {limit_of(@seconds)}") }
  if search is :with_margin { options.add(" --margin {two_places(@margin)}") }
  run_command(options, input: file_of(@recipe.maze()))
}

test "the heading gives the maze, the robot and its memory" (sample: Sample) with scenarios {
  grid = sample.recipe.grid
  Settings { acceleration, range, allowance, .. } = sample.hardware.settings()
  with_tool(() => {
    stdout = sample.run(each(Search.all)).stdout
    expect sections_of(stdout).heading.lines() == [
      "Maze    {grid.width} x {grid.height} cells",
      "Body    accelerates at {two_places(acceleration)} m/s², senses {range} mm",
      "Brain   repairs {allowance.with_noun("cell", "cells")} a tick, "
        + "in {memory_bytes} bytes of memory plus its call stack",
    ]

    // Only that line speaks of memory, so the figure never comes without what it leaves out.
    expect stdout.count("bytes") == 1
  })
}

// Drives the legs in a part of the report through the real maze, from its start, and checks the
// cell that each line names. Returns each cell that it leaves and its heading, and where it ends.
fn retrace(maze: Maze, timeline: Str) -> (List<(Cell, Heading)>, Cell) {
  var at = maze.start, steps = List<(Cell, Heading)>()
  for line in timeline.lines() {
    words = line.words().list()
    is_entry = words.get(1) == "s"
    if is_entry { expect words[2] == cell_name(at) }
    if is_entry and words[3] != "drives" { continue }

    for leg in words[if is_entry { 4 } else { 0 }..] {
      heading = Heading.all["NESW".find(leg[0]) else panic("{leg} isn't a leg")]
      for _ in 0..(leg[1..].to_int() else panic("{leg} isn't a leg")) {
        steps.push((at, heading))
        at = maze.exit(at, heading) else panic("{leg} goes through a wall")
      }
    }
  }

  (steps, at)
}

test "the report tells of drives that the maze allows, and ends as a plain search does" (
  sample: Sample,
) with scenarios {
  maze = sample.recipe.maze()
  with_tool(() => {
    outcome = sample.run(each(Search.all))
    sections = sections_of(outcome.stdout)
    (_, end) = retrace(maze, sections.exploration)
    if not has_a_plain_way(maze) {
      expect outcome.exit_code == 1 and sections.race == "" and sections.conclusion == unreachable
      return
    }

    (race, finish) = retrace(maze, sections.race)
    expect outcome.exit_code == 0 and end == maze.start and maze.goals.has(finish)
    expect sections.conclusion.contains(" for {race.size} cell")
  })
}

test "a search ends with one event, and passing through a goal or the start is none" (
  sample: Sample,
) with scenarios {
  if not has_a_plain_way(sample.recipe.maze()) { return }

  search = each(Search.all)
  with_tool(() => {
    timeline = sections_of(sample.run(search).stdout).exploration
    endings = timeline.count("is sure of its route")
      + timeline.count("finds no gain worth looking for")
      + timeline.count("runs out of search time")
    expect timeline.count("reaches the goal") == 1 and endings <= Int(search is not :no_search)
    expect timeline.count("is back at the start") <= 1 + endings
  })
}

test "the arrows on the last map follow the timed run" (sample: Sample) with scenarios {
  maze = sample.recipe.maze()
  if not has_a_plain_way(maze) { return }

  with_tool(() => {
    sections = sections_of(sample.run(each(Search.all)).stdout)
    (race, _) = retrace(maze, sections.race)
    drawing = sections.race_map.lines()
    for (cell, heading) in race[1..] {
      line = drawing[2 * (maze.grid.height - row_of(cell)) - 1]
      expect line[5 + 4 * column_of(cell)] == "^>v<"[Int(heading)]
    }
  })
}
