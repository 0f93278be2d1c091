// Runs a trial to its end, and keeps a record of what an onlooker would see.
import ./body { Body }
import ./grid { Cell }
import ./maze { Maze }
import ./rig { Rig, ends_rightly, is_true_map }
import ./robot { Robot, Stage, Step }
import ./settings { Settings }
import ./verdict { has_the_best_route, real_gain_is_within_margin }

// A stop for thought. `step` is the place in its lap's path.
pub data Pause { start: Int, ticks: Int = 0, repairs: Int = 0, step: Size }

// The robot's stages, as an onlooker sees them: all of a search is one.
pub type LapStage = seeking | returning | searching | racing

// One stage of the trial. Times are in ticks since the robot was switched on.
pub data Lap {
  stage: LapStage,
  start: Int,
  end: Int,
  path: List<Cell>,
  pauses: List<Pause> = [],
  repairs: Int = 0,
  set_off: Int? = none,  // When it first rolled forward, which starts the timed run's stopwatch.
  top_speed: Int = 0,
}

pub data Trial { laps: List<Lap>, robot: Robot, body: Body }

pub fn run(maze: Maze, settings: Settings) -> Trial {
  // Every trial ends. Only the onlooker's 64-bit tallies aren't proved to be safe from overflow.
  claim terminates
  claim never panics except [Lap.record]

  // It's run with the robot that was asked for, but a search with no limit has no margin.
  claim result.body.acceleration == settings.acceleration
    and result.body.range == settings.range
    and result.robot.allowance == settings.allowance
    and result.robot.search_limit == settings.search_limit
    and result.robot.margin == if settings.search_limit is :unlimited { 0 } else { settings.margin }

  // The robot's map is never wrong.
  claim is_true_map(result.robot.map, maze)

  // It calls the goal unreachable only when that's true.
  claim if result.robot.stage() is :gave_up { maze.has_no_solution() }

  // Otherwise it finishes the timed run, and stops in the middle of a goal.
  claim result.robot.stage() == if maze.has_no_solution() { Stage.gave_up } else { Stage.finished }
  claim if result.robot.stage() is :finished { result.body.is_parked_in(maze.goals) }

  // It's sure only when no route in the maze is quicker, and with no limit it always ends sure.
  claim if result.robot.confidence is :sure {
    has_the_best_route(result.robot.map, maze, settings.acceleration, margin: 0)
  }

  claim if settings.search_limit is :unlimited and not maze.has_no_solution() {
    result.robot.confidence is :sure
  }

  // The margin ends a search only when no route in the maze is quicker by more than that, and a
  // margin of 0 never does.
  claim if result.robot.confidence is :within_margin {
    settings.margin > 0
      and has_the_best_route(result.robot.map, maze, settings.acceleration, settings.margin)
  }

  var rig = Rig.new(maze, settings), laps = List<Lap>()
  loop {
    spec work = rig.robot.work_left()
    spec thinking = work.3
    spec steering = work.4

    decreases (
      work.0,
      work.1,
      work.2,
      thinking.0,
      thinking.1,
      thinking.2,
      steering.0,
      steering.1,
      steering.2,
      work.5,
    )

    from = rig.body.cell
    step = rig.tick() catch crash { panic("the robot crashed: {crash.message}") }
    stage = lap_stage(rig.robot.stage()) else {
      proof ends_rightly(rig)

      // What the map shows holds in the maze, whether the robot is sure or within the margin.
      proof real_gain_is_within_margin(rig.robot.map, maze, settings.acceleration, margin: 0)
      proof real_gain_is_within_margin(rig.robot.map, maze, settings.acceleration, settings.margin)
      return Trial { laps, robot: rig.robot, body: rig.body }
    }

    if laps.last()?.stage != stage {
      now = laps.last()?.end else 0
      laps.push(Lap { stage, start: now, end: now, path: [from] })
    }

    laps[laps.size - 1].record(step, rig.body.cell)
  }
}

table lap_stage(stage: Stage) -> LapStage? {
  :seeking                         => :seeking
  :returning                       => :returning
  :timing or :choosing or :looking => :searching
  :racing                          => :racing
  :finished or :gave_up            => none
}

// Adds a tick, which ended with the body in this cell.
fn Lap.record(edit self, step: Step, cell: Cell) {
  if @path.last() != cell { @path.push(cell) }
  if step.is_paused {
    is_new = @pauses.last().map(pause => pause.start + pause.ticks) != @end
    if is_new { @pauses.push(Pause { start: @end, step: @path.size - 1 }) }
    edit pause = @pauses[@pauses.size - 1]
    pause.ticks += 1
    pause.repairs += step.repairs
  }

  speed = (step.wheels.left + step.wheels.right) / 2
  if speed > 0 and @set_off is none { @set_off = @end }
  @top_speed = max(@top_speed, speed)
  @repairs += step.repairs
  @end += 1
}
