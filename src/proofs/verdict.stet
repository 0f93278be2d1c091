// Why no route in the maze gains more than a true map says that one might.
part of verdict

pub proof fn real_gain_is_within_margin(
  map: WallMap,
  maze: Maze,
  acceleration: Acceleration,
  margin: Int,
) {
  require is_true_map(map, maze)
  claim if shows_the_quickest(map, maze.start, maze.goals, acceleration, margin) {
    has_the_best_route(map, maze, acceleration, margin)
  }

  prove every run: Run {
    if is_real_route(run.legs, maze, maze.start) {
      is_route(run.legs, map.hopeful(), maze.start, maze.goals)
    }
  } by {
    real_routes_are_hoped_for(map, maze, maze.start, run.legs)
  }
}

proof fn real_routes_are_hoped_for(map: WallMap, maze: Maze, from: Cell, legs: [Leg]) {
  require is_true_map(map, maze), is_real_route(legs, maze, from)
  claim is_route(legs, map.hopeful(), from, maze.goals)

  if legs.first() is some(leg) {
    real_routes_are_hoped_for(map, maze, leg.end(from), legs[1..])
  }
}
