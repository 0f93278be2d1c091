import ./grid { Grid, Heading, cell_at }
import ./maze as mazes
import ./drive { ticks_to_roll }
import ./units { cell_length }
import ./samples {
  Hardware, RaceRecipe, Recipe, ShortLimit, SmallMargin, has_a_plain_way, limit_of, plain_best_time,
  plain_hoped_time, plain_known_time,
}

test "it finishes, unless a plain search finds no way" (recipe: Recipe, hardware: Hardware) {
  maze = recipe.maze()
  trial = run(maze, hardware.settings())
  if has_a_plain_way(maze) {
    expect trial.robot.stage() == :finished
  } else {
    expect trial.robot.stage() == :gave_up and trial.laps.size == 1
  }

  known = plain_known_time(maze, hardware.acceleration, trial.robot.map)
  expect (known is none) == (trial.robot.stage() is :gave_up)
}

test "the first trip goes to a goal and back" (recipe: RaceRecipe, hardware: Hardware) {
  maze = recipe.maze()
  if not has_a_plain_way(maze) { return }

  trial = run(maze, hardware.settings())
  (out, back) = (trial.laps[0].path, trial.laps[1].path)
  expect out[0] == maze.start and maze.goals.has(back[0])
  expect out.last() == back[0] and back.last() == maze.start
}

// The way north looks shortest until the robot is well along it.
const trap = """
  o---o---o---o
  | G         |
  o---o---o   o
  |       |   |
  o   o---o   o
  |   |       |
  o   o   o---o
  |   |       |
  o   o---o   o
  | S         |
  o---o---o---o
  """

test "a slow planner pauses where a fast one doesn't" {
  maze = mazes.parse(trap)
  fast = run(maze, Settings { acceleration: 5000, range: 90, allowance: 1000 })
  slow = run(maze, Settings { acceleration: 5000, range: 90, allowance: 1 })
  expect fast.laps.all(lap => lap.pauses.is_empty())
  expect slow.laps[0].pauses.any(pause => pause.step > 0)
  expect slow.laps[0].end > fast.laps[0].end
  expect slow.laps[0].pauses.all(pause => pause.repairs == pause.ticks)
}

fn expect_best_known_run(maze: Maze, settings: Settings) {
  trial = run(maze, settings)
  best = plain_known_time(maze, settings.acceleration, trial.robot.map)
  expect (best is none) == (trial.robot.stage() is :gave_up)
  if best is none { return }

  expect trial.laps.map(lap => lap.stage) == [:seeking, :returning, :racing]
  race = trial.laps[2]
  expect race.set_off.map(start => race.end - start) == best
  expect race.path[0] == maze.start and maze.goals.has(race.path[race.path.size - 1])
  for i in 1..race.path.size {
    expect Heading.all.any(
      side => trial.robot.map.known_exit(race.path[i - 1], side) == race.path[i]
    )
  }

  expect race.pauses.all(pause => pause.start == race.start)
}

test "the timed run is as quick as any through the known passages" (
  recipe: RaceRecipe,
  hardware: Hardware,
) {
  expect_best_known_run(recipe.maze(), hardware.settings())
}

test "so it is in a full-size maze, at the extremes of each setting" {
  recipe = Recipe {
    grid: Grid { width: 16, height: 16 },
    seed: 1,
    opened: each(0, 15),
    blocked: 0,
    has_two_goals: false,
  }

  expect_best_known_run(recipe.maze(), Settings {
    acceleration: each(50, 5000),
    range: each(90, Int.max_value()),
    allowance: each(1, Int.max_value()),
  })
}

fn Trial.race_time(self) -> Int {
  race = @laps[@laps.size - 1]
  race.end - (race.set_off else panic("the start isn't a goal"))
}

// How much quicker the timed run would be if every unsensed wall were a gap.
fn Trial.hoped_gain(self, maze: Maze) -> Int {
  hoped = plain_hoped_time(maze, @body.acceleration, @robot.map) else panic("it has raced")
  @race_time() - hoped
}

fn expect_sound_search(maze: Maze, settings: Settings) {
  plain = run(maze, Settings { ..settings, search_limit: :seconds(0), margin: 0 })
  trial = run(maze, settings)
  expect trial.laps.first_items(2) == plain.laps.first_items(2)
  expect trial.robot.stage() == plain.robot.stage()
  if plain.robot.stage() is :gave_up { return }

  deadline = if settings.search_limit is :seconds(count) {
    100 * Int(count)
  } else {
    Int.max_value()
  }

  if plain.laps[1].end >= deadline {
    expect trial.laps == plain.laps and trial.robot.confidence is :unsure
    return
  }

  search = trial.laps[2]
  way_home: List<LapStage> = if search.path.last() == maze.start { [] } else { [:returning] }
  expect trial.laps[2..].map(lap => lap.stage) == [:searching] + way_home + [:racing]
  expect trial.laps[trial.laps.size - 1].path[0] == maze.start

  (map, acceleration, time) = (trial.robot.map, settings.acceleration, trial.race_time())
  expect time == plain_known_time(maze, acceleration, map)
  expect time <= plain.race_time()
  best = plain_best_time(maze, acceleration) else panic("the robot found a route")
  margin = if settings.search_limit is :unlimited { 0 } else { settings.margin }
  match trial.robot.confidence {
    :sure => expect search.end <= deadline and trial.hoped_gain(maze) == 0 and time == best
    :within_margin => {
      expect search.end <= deadline and margin > 0
      expect trial.hoped_gain(maze) <= margin and time - best <= margin
    }
    // It has one straight to finish at most.
    :unsure =>
      expect 0 <= search.end - deadline <= ticks_to_roll(15 * cell_length, acceleration) + 1
  }

  if plain.hoped_gain(maze) <= margin {
    expect search.path == [maze.start] and map == plain.robot.map
  }
}

test "a search keeps the first trip, and ends sure or out of time with no slower a run" (
  recipe: RaceRecipe,
  hardware: Hardware,
  seconds: ShortLimit?,
) {
  maze = recipe.maze()
  expect_sound_search(maze, hardware.settings(limit_of(seconds)))
}

test "so it does in a full-size maze, whenever the time runs out" {
  recipe = Recipe {
    grid: Grid { width: 16, height: 16 },
    seed: each(1, 2, 3),
    opened: 15,
    blocked: 20,
    has_two_goals: false,
  }

  expect_sound_search(recipe.maze(), Settings {
    acceleration: 400,
    range: each(90, Int.max_value()),
    allowance: each(1, Int.max_value()),
    search_limit: each(:seconds(20), :seconds(45), :seconds(70), :unlimited),
  })
}

fn expect_margin_ends_search_no_later(maze: Maze, settings: Settings) {
  expect_sound_search(maze, settings)
  trial = run(maze, settings)
  full = run(maze, Settings { ..settings, margin: 0 })
  if trial.robot.confidence is :within_margin {
    // Until then, it has driven and paused just as it would with no margin.
    (cut, whole) = (trial.laps[2], full.laps[2])
    last = cut.pauses.size - 1
    expect cut.path == whole.path.first_items(cut.path.size) and cut.end <= whole.end
    expect cut.pauses[..last] == whole.pauses[..last]
    expect cut.pauses[last].start == whole.pauses[last].start
  } else {
    expect trial.laps == full.laps and trial.robot.confidence == full.robot.confidence
  }
}

test "a margin ends a search no later, and costs the run no more than itself" (
  recipe: RaceRecipe,
  hardware: Hardware,
  seconds: ShortLimit?,
  margin: SmallMargin,
) {
  maze = recipe.maze()
  expect_margin_ends_search_no_later(maze, hardware.settings(limit_of(seconds), margin))
}

test "so it does in a full-size maze, whichever of the margin and the limit comes first" {
  recipe = Recipe {
    grid: Grid { width: 16, height: 16 },
    seed: each(1, 2, 3),
    opened: 15,
    blocked: 20,
    has_two_goals: false,
  }

  expect_margin_ends_search_no_later(recipe.maze(), Settings {
    acceleration: 400,
    range: 270,
    allowance: 4,
    search_limit: each(:seconds(70), :seconds(3600), :unlimited),
    margin: each(1, 100, 300, 6000),
  })
}
