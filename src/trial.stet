// Runs the body and the controller on one clock, and keeps a record of what an onlooker would see.
import ./body { Body, SensorRange }
import ./grid { Cell, Heading, Slot }
import ./maze { Maze }
import ./robot { Allowance, Robot, Stage, Step }
import ./units { Acceleration }
import ./wall_map { WallMap }

pub data Settings { acceleration: Acceleration, range: SensorRange, allowance: Allowance }

// A stop for thought. `step` is the place in its lap's path.
pub data Pause { start: Int, ticks: Int = 0, repairs: Int = 0, step: Size }

// One stage of the trial. Times are in ticks since the robot was switched on.
pub data Lap {
  stage: Stage,
  start: Int,
  end: Int,
  path: List<Cell>,
  pauses: List<Pause> = [],
  repairs: Int = 0,
  set_off: Int? = none,  // When it first rolled forward, which starts the timed run's stopwatch.
  top_speed: Int = 0,
}

pub data Trial { laps: List<Lap>, robot: Robot }

pub fn run(maze: Maze, settings: Settings) -> Trial {
  // The robot's map is never wrong.
  claim is_true_map(result.robot.map, maze)

  // It calls the goal unreachable only when that's true.
  claim if result.robot.stage() is :gave_up { maze.has_no_solution() }

  var robot =
    Robot.new(maze.grid, maze.start, maze.goals, settings.acceleration, settings.allowance)
  var body = Body.new(maze.start, settings.acceleration, settings.range)
  var laps = List<Lap>(), now = 0

  loop {
    body.sense(maze, sighting => robot.see(sighting))

    step = robot.tick()
    stage = robot.stage()
    if stage is :finished | :gave_up {
      prove every steps: List<Heading> {
        if maze.end_of(maze.start, steps) is some(end) {
          robot.map.possible_end(maze.start, steps) == end
        }
      } by {
        real_steps_are_possible(robot.map, maze, maze.start, steps)
      }

      return Trial { laps, robot }
    }

    if laps.last()?.stage != stage {
      laps.push(Lap { stage, start: now, end: now, path: [body.cell] })
    }

    body.roll(maze, step.wheels) catch crash { panic("the robot crashed: {crash.message}") }
    laps[laps.size - 1].record(step, body.cell)
    now += 1
  }
}

// Adds a tick, which ended with the body in this cell.
fn Lap.record(edit self, step: Step, cell: Cell) {
  if @path.last() != cell { @path.push(cell) }
  if step.is_paused {
    is_new = @pauses.last().map(pause => pause.start + pause.ticks) != @end
    if is_new { @pauses.push(Pause { start: @end, step: @path.size - 1 }) }
    edit pause = @pauses[@pauses.size - 1]
    pause.ticks += 1
    pause.repairs += step.repairs
  }

  speed = (step.wheels.left + step.wheels.right) / 2
  if speed > 0 and @set_off is none { @set_off = @end }
  @top_speed = max(@top_speed, speed)
  @repairs += step.repairs
  @end += 1
}

// Everything that the map knows is so in the maze.
pub spec fn is_true_map(map: WallMap, maze: Maze) -> Bool {
  map.grid == maze.grid and every slot: Slot {
    map.at(slot) is :unknown or (map.at(slot) is :closed) == maze.walls[slot]
  }
}

// A passage that the robot knows to be open has no wall in the real maze.
pub proof fn known_exits_are_real(map: WallMap, maze: Maze, cell: Cell, heading: Heading) {
  require is_true_map(map, maze)
  claim if map.known_exit(cell, heading) is some(next) { maze.exit(cell, heading) == next }
}

proof fn real_steps_are_possible(map: WallMap, maze: Maze, from: Cell, steps: [Heading]) {
  require is_true_map(map, maze)
  claim if maze.end_of(from, steps) is some(end) { map.possible_end(from, steps) == end }

  if steps.first() is some(heading) and maze.exit(from, heading) is some(next) {
    real_steps_are_possible(map, maze, next, steps[1..])
  }
}
