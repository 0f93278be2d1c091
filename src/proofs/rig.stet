// Why what the robot believes, of its map and its place, is true in the maze.
part of rig

proof fn steering_keeps_course(body: Body, before: Pilot, after: Pilot, map: WallMap, maze: Maze) {
  require is_true_map(map, maze), after.follows(before, map)
  require is_on_course(body, before, before.drive.room, maze)
  claim is_on_course(body, after, Int(after.drive.room) + after.drive.speed, maze)

  // A new stop is one cell further on, through a gap that's really there.
  known_exits_are_real(map, maze, before.stop, before.heading)
  a_step_goes_along(maze.grid, before.stop, before.heading)
}

// A passage that the robot knows to be open has no wall in the real maze.
pub proof fn known_exits_are_real(map: WallMap, maze: Maze, cell: Cell, heading: Heading) {
  require is_true_map(map, maze)
  claim if map.known_exit(cell, heading) is some(next) { maze.exit(cell, heading) == next }
}

pub proof fn ends_rightly(rig: Rig) {
  claim if rig.robot.stage() is :gave_up { rig.maze.has_no_solution() }
  claim if rig.robot.stage() is :finished {
    not rig.maze.has_no_solution() and rig.body.is_parked_in(rig.maze.goals)
  }

  prove every walk: Walk {
    if rig.maze.end_of(rig.maze.start, walk.steps) is some(end) {
      rig.robot.map.possible_end(rig.maze.start, walk.steps) == end
    }
  } by {
    real_steps_are_possible(rig.robot.map, rig.maze, rig.maze.start, walk.steps)
  }

  prove every walk: Walk {
    if rig.robot.map.known_end(rig.maze.start, walk.steps) is some(end) {
      rig.maze.end_of(rig.maze.start, walk.steps) == end
    }
  } by {
    known_steps_are_real(rig.robot.map, rig.maze, rig.maze.start, walk.steps)
  }
}

proof fn real_steps_are_possible(map: WallMap, maze: Maze, from: Cell, steps: [Heading]) {
  require is_true_map(map, maze)
  claim if maze.end_of(from, steps) is some(end) { map.possible_end(from, steps) == end }

  if steps.first() is some(heading) and maze.exit(from, heading) is some(next) {
    real_steps_are_possible(map, maze, next, steps[1..])
  }
}

proof fn known_steps_are_real(map: WallMap, maze: Maze, from: Cell, steps: [Heading]) {
  require is_true_map(map, maze)
  claim if map.known_end(from, steps) is some(end) { maze.end_of(from, steps) == end }

  if steps.first() is some(heading) and map.known_exit(from, heading) is some(next) {
    known_steps_are_real(map, maze, next, steps[1..])
  }
}
