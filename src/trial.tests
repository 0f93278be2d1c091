import ./grid { Grid, Heading, cell_at }
import ./maze as mazes
import ./samples { Build, Recipe, plain_best_time, plain_distances }

test "it gets there and back, unless a plain search finds no way" (recipe: Recipe, build: Build) {
  maze = recipe.build()
  trial = run(maze, build.settings())
  if not plain_distances(maze.goals, (cell, side) => maze.exit(cell, side)).has(maze.start) {
    expect trial.robot.stage() == :gave_up and trial.laps.size == 1
    return
  }

  expect trial.robot.stage() == :finished
  if maze.goals.has(maze.start) { return }  // A maze file can't say this, but a recipe can.
  (out, back) = (trial.laps[0].path, trial.laps[1].path)
  expect out[0] == maze.start and maze.goals.has(back[0])
  expect out.last() == back[0] and back.last() == maze.start
}

// The way north looks shortest until the robot is well along it.
const trap = """
  o---o---o---o
  | G         |
  o---o---o   o
  |       |   |
  o   o---o   o
  |   |       |
  o   o   o---o
  |   |       |
  o   o---o   o
  | S         |
  o---o---o---o
  """

test "a slow planner pauses where a fast one doesn't" {
  maze = mazes.parse(trap)
  fast = run(maze, Settings { acceleration: 5000, range: 90, allowance: 1000 })
  slow = run(maze, Settings { acceleration: 5000, range: 90, allowance: 1 })
  expect fast.laps.all(lap => lap.pauses.is_empty())
  expect slow.laps[0].pauses.any(pause => pause.step > 0)
  expect slow.laps[0].end > fast.laps[0].end
  expect slow.laps[0].pauses.all(pause => pause.repairs == pause.ticks)
}

fn expect_best_known_run(maze: Maze, settings: Settings) {
  trial = run(maze, settings)
  best = plain_best_time(
    maze,
    settings.acceleration,
    (cell, side) => trial.robot.map.known_exit(cell, side),
  )
  expect (best is none) == (trial.robot.stage() is :gave_up)
  if best is none or maze.goals.has(maze.start) { return }

  expect trial.laps.map(lap => lap.stage) == [:seeking, :returning, :racing]
  race = trial.laps[2]
  expect race.set_off.map(start => race.end - start) == best
  expect race.path[0] == maze.start and maze.goals.has(race.path[race.path.size - 1])
  for i in 1..race.path.size {
    expect Heading.all.any(
      side => trial.robot.map.known_exit(race.path[i - 1], side) == race.path[i]
    )
  }

  expect race.pauses.all(pause => pause.start == race.start)
}

test "the timed run is as quick as any through the known passages" (recipe: Recipe, build: Build) {
  expect_best_known_run(recipe.build(), build.settings())
}

test "so it is in a full-size maze, at the extremes of each setting" {
  recipe = Recipe {
    grid: Grid { width: 16, height: 16 },
    seed: 1,
    opened: each(0, 15),
    blocked: 0,
    has_two_goals: false,
  }

  expect_best_known_run(recipe.build(), Settings {
    acceleration: each(50, 5000),
    range: each(90, Int.max_value()),
    allowance: each(1, Int.max_value()),
  })
}
