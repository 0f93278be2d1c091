// Whether a quicker route may lie where the robot hasn't looked. This is for the builder, and is
// worked out after the trial, so it costs the robot nothing.
import ./drive { ticks_to_roll }
import ./grid { max_slots }
import ./maze { Maze }
import ./route { Route }
import ./units { Acceleration, quarter_turn }
import ./wall_map { WallMap }

// The times are those of timed runs: with unsensed walls taken as gaps, and in the real maze.
pub type Verdict = sure | unsure(hoped: Int, best: Int)

// The map has to show a way from the start to a goal.
pub fn judge(maze: Maze, map: WallMap, acceleration: Acceleration) -> Verdict {
  hoped = quickest_run(maze, map.hopeful(), acceleration)
  if quickest_run(maze, map, acceleration) <= hoped { return :sure }
  :unsure(hoped, quickest_run(maze, whole_map(maze), acceleration))
}

// A plan begins each leg with a turn, but the stopwatch doesn't count the first.
fn quickest_run(maze: Maze, map: WallMap, acceleration: Acceleration) -> Int {
  var route = Route.new(maze.goals, acceleration)
  while route.repair_one(map) {}
  route.ticks[maze.start] - ticks_to_roll(quarter_turn, acceleration)
}

fn whole_map(maze: Maze) -> WallMap {
  var map = WallMap.new(maze.grid)
  for slot in 0..max_slots { _ = map.record(slot, maze.walls[slot]) }
  map
}
