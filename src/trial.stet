// Runs the body and the controller on one clock, and keeps a record of what an onlooker would see.
import ./body { Body, SensorRange }
import ./grid { Cell }
import ./maze { Maze }
import ./robot { Allowance, Robot, Stage, Step }
import ./units { Acceleration }

pub data Settings { acceleration: Acceleration, range: SensorRange, allowance: Allowance }

// A stop for thought. `step` is the place in its lap's path.
pub data Pause { start: Int, ticks: Int = 0, repairs: Int = 0, step: Size }

// One stage of the trial. Times are in ticks since the robot was switched on.
pub data Lap {
  stage: Stage,
  start: Int,
  end: Int,
  path: List<Cell>,
  pauses: List<Pause> = [],
  repairs: Int = 0,
  set_off: Int? = none,  // When it first rolled forward, which starts the timed run's stopwatch.
  top_speed: Int = 0,
}

pub data Trial { laps: List<Lap>, robot: Robot }

pub fn run(maze: Maze, settings: Settings) -> Trial {
  var robot =
    Robot.new(maze.grid, maze.start, maze.goals, settings.acceleration, settings.allowance)
  var body = Body.new(maze.start, settings.acceleration, settings.range)
  var laps = List<Lap>(), now = 0

  loop {
    body.sense(maze, sighting => robot.see(sighting))
    step = robot.tick()
    stage = robot.stage()
    if stage is :finished | :gave_up { return Trial { laps, robot } }

    if laps.last()?.stage != stage {
      laps.push(Lap { stage, start: now, end: now, path: [body.cell] })
    }

    body.roll(maze, step.wheels) catch crash { panic("the robot crashed: {crash.message}") }
    laps[laps.size - 1].record(step, body.cell)
    now += 1
  }
}

// Adds a tick, which ended with the body in this cell.
fn Lap.record(edit self, step: Step, cell: Cell) {
  if @path.last() != cell { @path.push(cell) }
  if step.is_paused {
    is_new = @pauses.last().map(pause => pause.start + pause.ticks) != @end
    if is_new { @pauses.push(Pause { start: @end, step: @path.size - 1 }) }
    edit pause = @pauses[@pauses.size - 1]
    pause.ticks += 1
    pause.repairs += step.repairs
  }

  speed = (step.wheels.left + step.wheels.right) / 2
  if speed > 0 and @set_off is none { @set_off = @end }
  @top_speed = max(@top_speed, speed)
  @repairs += step.repairs
  @end += 1
}
