// Whether a quicker route may lie where the robot hasn't looked. This is for the builder, and is
// worked out after the trial, so it costs the robot nothing.
part proofs/verdict

import ./drive { ticks_to_roll }
import ./grid { Cell, cells_ahead, max_slots }
import ./maze { Maze }
import ./rig { is_true_map }
import ./route {
  Leg, RoutePlanner, Run, a_known_way_has_a_time, can_finish, is_route, run_time,
  shows_the_quickest, tables_tell_the_gain, times_are_exact,
}
import ./units { Acceleration, quarter_turn }
import ./wall_map { WallMap }

// The times are those of timed runs: with unsensed walls taken as gaps, and in the real maze.
pub type Verdict = sure | unsure(hoped: Int, best: Int)

// Whether some legs lead from a cell to a goal in the real maze.
pub spec fn is_real_route(legs: [Leg], maze: Maze, from: Cell) -> Bool {
  leg = legs.first() else return maze.goals.has(from)
  maze.is_clear(from, leg.end(from), leg.heading)
    and cells_ahead(from, leg.end(from), leg.heading) == leg.cells
    and is_real_route(legs[1..], maze, leg.end(from))
}

// Whether no route in the real maze is quicker than one that the map knows, by more than the
// margin.
pub spec fn has_the_best_route(
  map: WallMap,
  maze: Maze,
  acceleration: Acceleration,
  margin: Int,
) -> Bool {
  every run: Run {
    if is_real_route(run.legs, maze, maze.start) {
      can_finish(
        map,
        maze.start,
        maze.goals,
        acceleration,
        run_time(run.legs, acceleration) + margin,
      )
    }
  }
}

// The map has to show a way from the start to a goal.
pub fn judge(maze: Maze, map: WallMap, acceleration: Acceleration) -> Verdict {
  claim if map.leads_to(maze.start, maze.goals) {
    (result is :sure) == shows_the_quickest(map, maze.start, maze.goals, acceleration, margin: 0)
  }

  claim if map.leads_to(maze.start, maze.goals) and is_true_map(map, maze) and result is :sure {
    has_the_best_route(map, maze, acceleration, margin: 0)
  }

  known = plan(maze, map, acceleration)
  hoped = plan(maze, map.hopeful(), acceleration)
  proof if map.leads_to(maze.start, maze.goals) {
    a_known_way_has_a_time(known, map, maze.goals, maze.start)
    times_are_exact(known, map, maze.goals, maze.start)
    tables_tell_the_gain(hoped, map, maze.goals, maze.start, known.ticks[maze.start], margin: 0)
    if is_true_map(map, maze) {
      real_gain_is_within_margin(map, maze, acceleration, margin: 0)
    }
  }

  if known.ticks[maze.start] <= hoped.ticks[maze.start] { return :sure }
  best = plan(maze, whole_map(maze), acceleration)
  :unsure(timed_run(hoped, maze.start), timed_run(best, maze.start))
}

fn plan(maze: Maze, map: WallMap, acceleration: Acceleration) -> RoutePlanner {
  claim result.is_sound(map, maze.goals) and result.is_settled()
  claim result.acceleration == acceleration

  var planner = RoutePlanner.new(maze.goals, acceleration)
  while planner.repair_one(map) {}
  planner
}

// A plan begins each leg with a turn, but the stopwatch doesn't count the first.
fn timed_run(planner: RoutePlanner, start: Cell) -> Int {
  planner.ticks[start] - ticks_to_roll(quarter_turn, planner.acceleration)
}

fn whole_map(maze: Maze) -> WallMap {
  var map = WallMap.new(maze.grid)
  for slot in 0..max_slots { _ = map.record(slot, maze.walls[slot]) }
  map
}
