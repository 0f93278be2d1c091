import ./grid { Grid, Heading, cell_at }
import ./maze as mazes
import ./drive { ticks_to_roll }
import ./units { cell_length }
import ./samples {
  Hardware, Percent, RaceRecipe, Recipe, ShortLimit, SmallMargin, has_a_plain_way, limit_of,
  plain_best_time, plain_hoped_time, plain_known_time,
}

// Returns the first lap of this stage. Only `returning` can come twice.
fn Trial.lap(self, stage: LapStage) -> Lap {
  @laps.first_where(lap => lap.stage == stage) else panic("there's no {stage} lap")
}

fn Trial.first_trip(self) -> [Lap] { @laps.first_items(2) }

fn Trial.race_time(self) -> Int {
  race = @lap(:racing)
  race.end - (race.set_off else panic("the start isn't a goal"))
}

// How much quicker the timed run would be if every unsensed wall were a gap.
fn Trial.hoped_gain(self, maze: Maze) -> Int {
  hoped = plain_hoped_time(maze, @body.acceleration, @robot.map) else panic("it has raced")
  @race_time() - hoped
}

fn full_size_maze(seed: u64, opened: Percent = 15, blocked: Percent = 20) -> Maze {
  Recipe {
    grid: Grid { width: 16, height: 16 },
    seed,
    opened,
    blocked,
    has_two_goals: false,
  }.maze()
}

// The first trip

test "it finishes, unless a plain search finds no way" (recipe: Recipe, hardware: Hardware) {
  maze = recipe.maze()
  trial = run(maze, hardware.settings())
  if has_a_plain_way(maze) {
    expect trial.robot.stage() == :finished
  } else {
    expect trial.robot.stage() == :gave_up and trial.laps.size == 1
  }

  known = plain_known_time(maze, hardware.acceleration, trial.robot.map)
  expect (known is none) == (trial.robot.stage() is :gave_up)
}

test "the first trip goes to a goal and back" (recipe: RaceRecipe, hardware: Hardware) {
  maze = recipe.maze()
  if not has_a_plain_way(maze) { return }

  trial = run(maze, hardware.settings())
  (out, back) = (trial.lap(:seeking).path, trial.lap(:returning).path)
  expect out[0] == maze.start and maze.goals.has(back[0])
  expect out.last() == back[0] and back.last() == maze.start
}

// The way north looks shortest until the robot is well along it.
const trap = """
  o---o---o---o
  | G         |
  o---o---o   o
  |       |   |
  o   o---o   o
  |   |       |
  o   o   o---o
  |   |       |
  o   o---o   o
  | S         |
  o---o---o---o
  """

test "a slow planner pauses where a fast one doesn't" {
  maze = mazes.parse(trap)
  fast = run(maze, Settings { acceleration: 5000, range: 90, allowance: 1000 })
  slow = run(maze, Settings { acceleration: 5000, range: 90, allowance: 1 })
  expect fast.laps.all(lap => lap.pauses.is_empty())
  expect slow.lap(:seeking).pauses.any(pause => pause.step > 0)
  expect slow.lap(:seeking).end > fast.lap(:seeking).end
  expect slow.lap(:seeking).pauses.all(pause => pause.repairs == pause.ticks)
}

// The timed run

fn expect_best_known_run(maze: Maze, settings: Settings) {
  trial = run(maze, settings)
  best = plain_known_time(maze, settings.acceleration, trial.robot.map)
  expect (best is none) == (trial.robot.stage() is :gave_up)
  if best is none { return }

  expect trial.laps.map(lap => lap.stage) == [:seeking, :returning, :racing]
  expect trial.race_time() == best
  race = trial.lap(:racing)
  expect race.path[0] == maze.start and maze.goals.has(race.path[race.path.size - 1])
  for i in 1..race.path.size {
    expect Heading.all.any(
      side => trial.robot.map.known_exit(race.path[i - 1], side) == race.path[i]
    )
  }

  expect race.pauses.all(pause => pause.start == race.start)
}

test "the timed run is as quick as any through the known passages" (
  recipe: RaceRecipe,
  hardware: Hardware,
) {
  expect_best_known_run(recipe.maze(), hardware.settings())
}

test "in a full-size maze, the timed run is the quickest known at the extremes of each setting" {
  expect_best_known_run(full_size_maze(seed: 1, opened: each(0, 15), blocked: 0), Settings {
    acceleration: each(50, 5000),
    range: each(90, Int.max_value()),
    allowance: each(1, Int.max_value()),
  })
}

// The search

// A trial, beside the same one with no search.
data Comparison { maze: Maze, settings: Settings, trial: Trial, unsearched: Trial }

fn Comparison.deadline(self) -> Int {
  if @settings.search_limit is :seconds(count) { 100 * Int(count) } else { Int.max_value() }
}

// This is worked out here, and not by `margin_in_force`, so that it checks that too.
fn Comparison.margin(self) -> Int {
  if @settings.search_limit is :unlimited { 0 } else { @settings.margin }
}

fn expect_sound_search(maze: Maze, settings: Settings) {
  trial = run(maze, settings)
  unsearched = run(maze, Settings { ..settings, search_limit: :seconds(0), margin: 0 })
  both = Comparison { maze, settings, trial, unsearched }
  both.expect_same_first_trip()
  if unsearched.robot.stage() is :gave_up { return }

  if unsearched.lap(:returning).end >= both.deadline() {
    both.expect_no_search()
  } else {
    both.expect_laps_in_order()
    both.expect_deadline_kept()
    both.expect_no_slower_race()
    both.expect_margin_kept()
  }
}

fn Comparison.expect_same_first_trip(self) {
  expect @trial.first_trip() == @unsearched.first_trip()
  expect @trial.robot.stage() == @unsearched.robot.stage()
}

fn Comparison.expect_no_search(self) {
  expect @trial.laps == @unsearched.laps and @trial.robot.confidence is :unsure
}

fn Comparison.expect_laps_in_order(self) {
  is_home = @trial.lap(:searching).path.last() == @maze.start
  way_home: List<LapStage> = if is_home { [] } else { [:returning] }
  expect @trial.laps.map(lap => lap.stage)
    == [:seeking, :returning, :searching] + way_home + [:racing]
  expect @trial.lap(:racing).path[0] == @maze.start
}

fn Comparison.expect_deadline_kept(self) {
  overrun = @trial.lap(:searching).end - @deadline()
  if @trial.robot.confidence is :unsure {
    // It has one straight to finish at most.
    expect 0 <= overrun <= ticks_to_roll(15 * cell_length, @settings.acceleration) + 1
  } else {
    expect overrun <= 0
  }
}

fn Comparison.expect_no_slower_race(self) {
  expect @trial.race_time() == plain_known_time(@maze, @settings.acceleration, @trial.robot.map)
  expect @trial.race_time() <= @unsearched.race_time()
}

// It leaves no more to gain than it says, and stays at home if there's too little from the first.
fn Comparison.expect_margin_kept(self) {
  best = plain_best_time(@maze, @settings.acceleration) else panic("the robot found a route")
  (hoped_gain, real_gain) = (@trial.hoped_gain(@maze), @trial.race_time() - best)
  match @trial.robot.confidence {
    :sure => expect hoped_gain == 0 and real_gain == 0
    :within_margin => expect @margin() > 0 and hoped_gain <= @margin() and real_gain <= @margin()
    :unsure => {}
  }

  if @unsearched.hoped_gain(@maze) <= @margin() {
    expect @trial.lap(:searching).path == [@maze.start]
    expect @trial.robot.map == @unsearched.robot.map
  }
}

test "a search keeps the first trip, and ends sure or out of time with no slower a run" (
  recipe: RaceRecipe,
  hardware: Hardware,
  seconds: ShortLimit?,
) {
  expect_sound_search(recipe.maze(), hardware.settings(limit_of(seconds)))
}

test "in a full-size maze, a search leaves no slower a run, whenever the time runs out" {
  expect_sound_search(full_size_maze(seed: each(1, 2, 3)), Settings {
    acceleration: 400,
    range: each(90, Int.max_value()),
    allowance: each(1, Int.max_value()),
    search_limit: each(:seconds(20), :seconds(45), :seconds(70), :unlimited),
  })
}

// The margin

fn expect_margin_ends_search_no_later(maze: Maze, settings: Settings) {
  expect_sound_search(maze, settings)
  trial = run(maze, settings)
  full = run(maze, Settings { ..settings, margin: 0 })
  if trial.robot.confidence is :within_margin {
    // Until then, it has driven and paused just as it would with no margin.
    (cut, whole) = (trial.lap(:searching), full.lap(:searching))
    last = cut.pauses.size - 1
    expect cut.path == whole.path.first_items(cut.path.size) and cut.end <= whole.end
    expect cut.pauses[..last] == whole.pauses[..last]
    expect cut.pauses[last].start == whole.pauses[last].start
  } else {
    expect trial.laps == full.laps and trial.robot.confidence == full.robot.confidence
  }
}

test "a margin ends a search no later, and costs the run no more than itself" (
  recipe: RaceRecipe,
  hardware: Hardware,
  seconds: ShortLimit?,
  margin: SmallMargin,
) {
  expect_margin_ends_search_no_later(recipe.maze(), hardware.settings(limit_of(seconds), margin))
}

test "in a full-size maze, a margin ends a search no later, whether or not the limit comes first" {
  expect_margin_ends_search_no_later(full_size_maze(seed: each(1, 2, 3)), Settings {
    acceleration: 400,
    range: 270,
    allowance: 4,
    search_limit: each(:seconds(70), :seconds(3600), :unlimited),
    margin: each(1, 100, 300, 6000),
  })
}
