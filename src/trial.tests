import ./grid { Grid, Heading, cell_at }
import ./maze as mazes
import ./samples { Recipe, cells_of, plain_distances }

// Generated settings are mostly huge or tiny, so these keep to the range where they matter.
data Build { acceleration: Acceleration, range: u8, allowance: u8 }

fn Build.settings(self) -> Settings {
  Settings {
    acceleration: @acceleration,
    range: 90 + 10 * Int(@range),
    allowance: 1 + Int(@allowance),
  }
}

test "it gets there and back, unless a plain search finds no way" (recipe: Recipe, build: Build) {
  maze = recipe.build()
  trial = run(maze, build.settings())
  if not plain_distances(maze.goals, (cell, side) => maze.exit(cell, side)).has(maze.start) {
    expect trial.robot.stage() == :gave_up and trial.laps.size == 1
    return
  }

  expect trial.robot.stage() == :finished
  if maze.goals.has(maze.start) { return }  // A maze file can't say this, but a recipe can.
  (out, back) = (trial.laps[0].path, trial.laps[1].path)
  expect out[0] == maze.start and maze.goals.has(back[0])
  expect out.last() == back[0] and back.last() == maze.start
}

test "walls that it never sensed make no difference" (recipe: Recipe, build: Build) {
  maze = recipe.build()
  trial = run(maze, build.settings())

  var altered = copy maze
  for slot in 0..maze.walls.size {
    match trial.robot.map.at(slot) {
      :unknown => altered.walls[slot] = not maze.walls[slot]
      :open => expect not maze.walls[slot]
      :closed => expect maze.walls[slot]
    }
  }

  expect run(altered, build.settings()).laps == trial.laps
}

// The way north looks shortest until the robot is well along it.
const trap = """
  o---o---o---o
  | G         |
  o---o---o   o
  |       |   |
  o   o---o   o
  |   |       |
  o   o   o---o
  |   |       |
  o   o---o   o
  | S         |
  o---o---o---o
  """

test "a slow planner pauses where a fast one doesn't" {
  maze = mazes.parse(trap)
  fast = run(maze, Settings { acceleration: 5000, range: 90, allowance: 1000 })
  slow = run(maze, Settings { acceleration: 5000, range: 90, allowance: 1 })
  expect fast.laps.all(lap => lap.pauses.is_empty())
  expect slow.laps[0].pauses.any(pause => pause.step > 0)
  expect slow.laps[0].end > fast.laps[0].end
  expect slow.laps[0].pauses.all(pause => pause.repairs == pause.ticks)
}
