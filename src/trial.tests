import ./grid { Grid, Heading, cell_at }
import ./maze as mazes
import ./drive { ticks_to_roll }
import ./samples { Build, Recipe, plain_distances }
import ./units { Acceleration, cell_length, quarter_turn }
import ./wall_map { WallMap }

test "it gets there and back, unless a plain search finds no way" (recipe: Recipe, build: Build) {
  maze = recipe.build()
  trial = run(maze, build.settings())
  if not plain_distances(maze.goals, (cell, side) => maze.exit(cell, side)).has(maze.start) {
    expect trial.robot.stage() == :gave_up and trial.laps.size == 1
    return
  }

  expect trial.robot.stage() == :finished
  if maze.goals.has(maze.start) { return }  // A maze file can't say this, but a recipe can.
  (out, back) = (trial.laps[0].path, trial.laps[1].path)
  expect out[0] == maze.start and maze.goals.has(back[0])
  expect out.last() == back[0] and back.last() == maze.start
}

// The way north looks shortest until the robot is well along it.
const trap = """
  o---o---o---o
  | G         |
  o---o---o   o
  |       |   |
  o   o---o   o
  |   |       |
  o   o   o---o
  |   |       |
  o   o---o   o
  | S         |
  o---o---o---o
  """

test "a slow planner pauses where a fast one doesn't" {
  maze = mazes.parse(trap)
  fast = run(maze, Settings { acceleration: 5000, range: 90, allowance: 1000 })
  slow = run(maze, Settings { acceleration: 5000, range: 90, allowance: 1 })
  expect fast.laps.all(lap => lap.pauses.is_empty())
  expect slow.laps[0].pauses.any(pause => pause.step > 0)
  expect slow.laps[0].end > fast.laps[0].end
  expect slow.laps[0].pauses.all(pause => pause.repairs == pause.ticks)
}

// Dijkstra's search over every cell and heading, with turns and straights as separate moves. The
// robot may face any way before the clock starts.
fn plain_best_time(maze: Maze, map: WallMap, acceleration: Acceleration) -> Int? {
  var queue = Heap<(Int, Cell, Heading)>(), done = Set<(Cell, Heading)>()
  for heading in Heading.all { queue.push((0, maze.start, heading), (a, b) => a.0 < b.0) }
  while queue.pop((a, b) => a.0 < b.0) is some((time, cell, heading)) {
    if maze.goals.has(cell) { return time }
    if done.has((cell, heading)) { continue }
    done.add((cell, heading))

    for (turned, quarters) in [(heading.left, 1), (heading.right, 1), (heading.back, 2)] {
      ticks = ticks_to_roll(u32(quarters * quarter_turn), acceleration)
      queue.push((time + ticks, cell, turned), (a, b) => a.0 < b.0)
    }

    var at = cell, length: u32 = 0
    while map.known_exit(at, heading) is some(next) {
      at = next
      length += cell_length
      queue.push((time + ticks_to_roll(length, acceleration), at, heading), (a, b) => a.0 < b.0)
    }
  }

  none
}

fn expect_best_known_run(maze: Maze, settings: Settings) {
  trial = run(maze, settings)
  best = plain_best_time(maze, trial.robot.map, settings.acceleration)
  expect (best is none) == (trial.robot.stage() is :gave_up)
  if best is none or maze.goals.has(maze.start) { return }

  expect trial.laps.map(lap => lap.stage) == [:seeking, :returning, :racing]
  race = trial.laps[2]
  expect race.set_off.map(start => race.end - start) == best
  expect race.path[0] == maze.start and maze.goals.has(race.path[race.path.size - 1])
  for i in 1..race.path.size {
    expect Heading.all.any(
      side => trial.robot.map.known_exit(race.path[i - 1], side) == race.path[i]
    )
  }

  expect race.pauses.all(pause => pause.start == race.start)
}

test "the timed run is as quick as any through the known passages" (recipe: Recipe, build: Build) {
  expect_best_known_run(recipe.build(), build.settings())
}

test "so it is in a full-size maze, at the extremes of each setting" {
  recipe = Recipe {
    grid: Grid { width: 16, height: 16 },
    seed: 1,
    opened: each(0, 15),
    blocked: 0,
    has_two_goals: false,
  }

  expect_best_known_run(recipe.build(), Settings {
    acceleration: each(50, 5000),
    range: each(90, Int.max_value()),
    allowance: each(1, Int.max_value()),
  })
}
