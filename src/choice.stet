// Where to look next, if anywhere.
//
// It plans the quickest run with unsensed walls taken as gaps. If that beats the quickest known
// run by more than the margin, it follows the route a cell at a time, and picks the unsensed wall
// that's farthest from the robot. The robot is likely to see the others on its way there, and so
// needs fewer of these plans.
part proofs/choice

import ./cell_set { CellSet }
import ./cell_table { changed_cells, unreached }
import ./grid { Cell, Heading, a_step_goes_along, ahead_is_along, column_of, row_of }
import ./route {
  Leg, RoutePlanner, a_best_leg_is_found, a_goal_takes_no_time, a_leg_adds_its_time, can_finish,
  shows_the_quickest, tables_tell_the_gain,
}
import ./settings { Margin }
import ./units { Acceleration }
import ./wall_map { WallMap, a_step_keeps_the_way, a_target_leads_to_itself }
import ./wiring { Sighting }

// A trip to see one wall, which is on a route that might be quicker.
pub data Look { cell: Cell, side: Heading, route_cells: CellSet, is_blocked: Bool = false }

// Call this before the sighting goes on the map. A quickest route seldom runs beside itself, so a
// new wall between two of its cells nearly always blocks it. If not, it's just chosen again.
pub fn Look.note(edit self, map: WallMap, sighting: Sighting) {
  edge = map.grid.edge(sighting.cell, sighting.side) else return
  is_new_wall = sighting.is_wall and map.at(edge.slot) is :unknown
  if is_new_wall and @route_cells.has(sighting.cell) and @route_cells.has(edge.to) {
    @is_blocked = true
  }
}

pub fn Look.is_over(self, map: WallMap) -> Bool { @is_blocked or map.knows(@cell, @side) }

pub type Choice {
  pub readonly planner: RoutePlanner,  // It plans on the hopeful map.
  pub readonly start: Cell,
  pub readonly margin: Margin,
  time_to_beat: u16,
  robot_cell: Cell,
  at: Cell,         // How far the route has been followed.
  leg: Leg,         // What's left of the straight that `at` is on.
  passed: CellSet,  // The route's cells, as far as `at`.
  farthest: (Cell, Heading)? = none,
}

// The time to beat is that of the quickest known route, and the work so far is right.
pub spec fn Choice.is_sound(self, map: WallMap, goals: CellSet) -> Bool {
  @planner.is_sound(map.hopeful(), goals)
    and can_finish(map, @start, goals, @planner.acceleration, @time_to_beat)
    and not can_finish(map, @start, goals, @planner.acceleration, @time_to_beat - 1)
    and (@is_at_start() or @is_on_route(map, goals))
}

// `time_to_beat` is the start's number in a finished plan through known passages.
pub fn Choice.new(
  start: Cell,
  goals: CellSet,
  acceleration: Acceleration,
  time_to_beat: u16,
  margin: Margin,
  robot_cell: Cell,
) -> Choice {
  claim every map: WallMap {
    if can_finish(map, start, goals, acceleration, time_to_beat)
        and not can_finish(map, start, goals, acceleration, time_to_beat - 1) {
      result.is_sound(map, goals)
    }
  }

  Choice {
    planner: RoutePlanner.new(goals, acceleration),
    start,
    margin,
    time_to_beat,
    robot_cell,
    at: start,
    leg: Leg { heading: :north, cells: 0 },
    passed: CellSet.of(start),
  }
}

// How many ticks the hoped-for route would save, once it has been planned.
pub fn Choice.gain(self) -> Int { Int(@time_to_beat) - @planner.ticks[@start] }

pub fn Choice.is_settled(self) -> Bool {
  is_followed = @leg.cells == 0 and @planner.ticks[@at] == 0
  @planner.is_settled() and (@gain() <= @margin or is_followed)
}

// Once it has settled, none means that there's no more to gain than the margin.
pub fn Choice.look(self) -> Look? {
  (cell, side) = try @farthest
  Look { cell, side, route_cells: @passed }
}

// Does one cell's work. Returns false if there was nothing to do. The map has to stay the same from
// one call to the next.
pub fn Choice.repair_one(edit self, map: WallMap) -> Bool {
  claim changed_cells(old @planner.ticks, @planner.ticks) <= Int(result)
  claim @start == old @start and @margin == old @margin
  claim @planner.acceleration == old @planner.acceleration

  // It settles in the end, and then stays as it is.
  claim result == not (old self).is_settled()
  claim result or self == old self
  claim every goals: CellSet {
    if result and (old self).is_sound(map, goals) {
      @is_sound(map, goals) and @work_left() < (old self).work_left()
    }
  }

  if @is_settled() { return false }
  if not @planner.repair_one(map.hopeful()) { @follow(map) }
  true
}

// Goes one cell further along the route.
fn Choice.follow(edit self, map: WallMap) {
  proved require @planner.is_settled(), not @is_settled()
  claim @planner == old @planner
    and @start == old @start
    and @margin == old @margin
    and @time_to_beat == old @time_to_beat
  claim every goals: CellSet {
    if (old self).is_sound(map, goals) {
      @is_on_route(map, goals) and @work_left() < (old self).work_left()
    }
  }

  hopeful = map.hopeful()
  prove every goals: CellSet {
    if @is_sound(map, goals) {
      @is_on_route(map, goals) and (@leg.cells > 0 or @planner.best_leg(hopeful, @at) is not none)
    }
  } by {
    the_route_goes_on(self, map, goals)
  }

  if @leg.cells == 0 { @leg = @planner.best_leg(hopeful, @at) else return }
  prove every goals: CellSet {
    if (old self).is_sound(map, goals) { @is_on_route(map, goals) }
  } by {
    a_leg_adds_its_time(map, @at, @leg, goals, @planner.acceleration, @planner.ticks[@leg.end(@at)])
  }

  spec before = self
  next = hopeful.known_exit(@at, @leg.heading) else return
  if not map.knows(@at, @leg.heading) and @is_farthest(@at) { @farthest = (@at, @leg.heading) }
  @at = next
  @leg.cells -= 1
  @passed.add(next)
  prove every goals: CellSet {
    if before.is_on_route(map, goals) {
      @is_on_route(map, goals) and @work_left() < before.work_left()
    }
  } by {
    a_step_stays_on_route(before, self, map, goals)
  }
}

fn Choice.is_farthest(self, cell: Cell) -> Bool {
  (other, _) = @farthest else return true
  cells_apart(@robot_cell, cell) > cells_apart(@robot_cell, other)
}

fn cells_apart(one: Cell, other: Cell) -> Int {
  (column_of(one) - column_of(other)).abs() + (row_of(one) - row_of(other)).abs()
}
