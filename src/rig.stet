// The body and the controller, wired together in a maze and run on one clock.
part proofs/rig

import ./body { Body, Crash }
import ./grid { Cell, Heading, Slot, Walk, a_step_goes_along }
import ./maze { Maze }
import ./pilot { Pilot, turn_length }
import ./robot { Robot, Step }
import ./route { can_finish, more_gaps_are_no_slower }
import ./settings { Settings }
import ./units { quarter_turn }
import ./wall_map { WallMap }
import ./wiring { Sighting, Wheels }

pub type Rig {
  pub readonly maze: Maze,
  pub readonly body: Body,
  pub readonly robot: Robot,
  sightings: List<Sighting> = [],  // Refilled on each tick, and kept only to reuse its memory.
}
  // The robot's map is never wrong.
  claim is_true_map(@robot.map, @maze)

  // The drive's room, within which it can always brake, is just what the body has left to go.
  claim is_on_course(@body, @robot.pilot, @robot.pilot.drive.room, @maze)
  claim @body.wheels == @robot.pilot.wheels()
  claim @body.acceleration == @robot.pilot.drive.acceleration

  // All of that way is known to be open.
  claim @robot.map.is_clear(@body.cell, @robot.pilot.stop, @body.heading)

  claim @robot.start == @maze.start and @robot.goals == @maze.goals
  claim every method { @maze == old @maze and @settings() == (old self).settings() }

pub spec fn Rig.settings(self) -> Settings {
  Settings {
    acceleration: @body.acceleration,
    range: @body.range,
    allowance: @robot.allowance,
    search_limit: @robot.search_limit,
    margin: @robot.margin,
  }
}

pub fn Rig.new(maze: Maze, settings: Settings) -> Rig {
  claim result.maze == maze
  claim result.settings() == Settings { ..settings, margin: settings.margin_in_force() }
  claim result.body.cell == maze.start and result.robot.stage() is :seeking
  claim every slot: Slot { result.robot.map.at(slot) is :unknown }

  Rig {
    maze,
    body: Body.new(maze.start, settings.acceleration, settings.range),
    robot: Robot.new(maze.grid, maze.start, maze.goals, settings),
  }
}

pub fn Rig.tick(edit self) -> Step fails Crash {
  // The body never hits a wall, skids, swerves or turns off center.
  claim succeeds
  claim never panics

  // The body only moves through passages that the robot knows are open.
  claim @robot.map.is_clear(old @body.cell, @body.cell, old @body.heading)

  // It always gets nearer to the end of the trial.
  claim terminates
  claim @robot.is_over() or @robot.work_left() < (old @robot).work_left()

  // The map learns only of walls and gaps that a beam falls on.
  claim learns_by_sight(old @robot.map, @robot.map, old @body, @maze)

  // It forgets no passage, so more exploring never leaves its quickest known route slower.
  claim every time: Int {
    if can_finish(old @robot.map, @maze.start, @maze.goals, @body.acceleration, time) {
      can_finish(@robot.map, @maze.start, @maze.goals, @body.acceleration, time)
    }
  } by {
    more_gaps_are_no_slower(
      old @robot.map,
      @robot.map,
      @maze.start,
      @maze.goals,
      @body.acceleration,
    )
  }

  // The controller gets one turn, and one allowance, for each tick of the clock.
  claim Robot.tick.calls.size <= 1
  claim succeeds and @robot.cells_changed_since(old @robot) <= result.repairs <= @robot.allowance

  // The step that's reported is the one that the body took.
  claim succeeds and result.wheels == @body.wheels

  read_sensors(@body, @maze, edit @sightings, edit @robot)

  // A robot at rest has just seen what's ahead, so it isn't left waiting for its sensors.
  prove not @robot.needs_a_sighting()
  step = @robot.tick()
  proof steering_keeps_course(@body, old @robot.pilot, @robot.pilot, @robot.map, @maze)
  obey(edit @body, @robot.pilot, @maze, step.wheels)
  step
}

// Tells the robot what the beams fall on.
fn read_sensors(body: Body, maze: Maze, edit sightings: List<Sighting>, edit robot: Robot) {
  proved require is_true_map(robot.map, maze)
  claim is_true_map(robot.map, maze)
  claim learns_by_sight(old robot.map, robot.map, body, maze)
  claim robot.work_left() <= (old robot).work_left() and robot.stage() == (old robot).stage()
  claim robot.plan() == (old robot).plan()
  claim every slot: Slot {
    if (old robot.map).at(slot) is :open { robot.map.at(slot) is :open }
  }

  // From the middle of a cell, even the shortest beam shows whether the way ahead is open.
  claim if robot.is_exploring() and body.offset == 0 and body.turned == 0 {
    robot.map.knows(body.cell, body.heading)
  }

  claim robot.start == old robot.start
    and robot.goals == old robot.goals
    and robot.allowance == old robot.allowance
    and robot.search_limit == old robot.search_limit
    and robot.margin == old robot.margin
    and robot.pilot == old robot.pilot

  body.sense(maze, edit sightings)
  for at, sighting in sightings {
    invariant if at > 0 and robot.is_exploring() and body.offset == 0 and body.turned == 0 {
      robot.map.knows(body.cell, body.heading)
    }

    robot.see(sighting)
  }
}

// Moves the body as the pilot asks.
fn obey(edit body: Body, pilot: Pilot, maze: Maze, wheels: Wheels) fails Crash {
  proved require wheels == pilot.wheels()
  proved require (wheels.left - body.wheels.left).abs() <= body.acceleration
  proved require (wheels.right - body.wheels.right).abs() <= body.acceleration
  proved require is_on_course(body, pilot, Int(pilot.drive.room) + pilot.drive.speed, maze)
  claim succeeds and is_on_course(body, pilot, pilot.drive.room, maze)
  claim body.wheels == wheels
    and body.acceleration == old body.acceleration
    and body.range == old body.range

  body.roll(maze, wheels)
}

// Whether rolling the wheels this far, in the pilot's present motion, leaves the body in the middle
// of the pilot's stop and facing its heading, with no wall on the way.
pub spec fn is_on_course(body: Body, pilot: Pilot, distance: Int, maze: Maze) -> Bool {
  if pilot.motion is :straight {
    return body.heading == pilot.heading and body.is_short_of(maze, pilot.stop, distance)
  }

  turned = pilot.motion.left * body.turned
  body.cell == pilot.stop
    and body.offset == 0
    and 0 <= turned < quarter_turn
    and turn_length(body.heading, pilot.heading, pilot.motion) == turned + distance
}

// Whether every change to the map is of a wall or gap that a beam falls on.
pub spec fn learns_by_sight(before: WallMap, after: WallMap, body: Body, maze: Maze) -> Bool {
  every slot: Slot {
    after.at(slot) == before.at(slot) or any cell: Cell {
      any side: Heading {
        maze.grid.edge(cell, side)?.slot == slot and body.can_see(maze, cell, side)
      }
    }
  }
}

// Everything that the map knows is so in the maze.
pub spec fn is_true_map(map: WallMap, maze: Maze) -> Bool {
  map.grid == maze.grid and every slot: Slot {
    map.at(slot) is :unknown or (map.at(slot) is :closed) == maze.walls[slot]
  }
}
