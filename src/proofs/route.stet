// Why the route planner settles, and why its times are the best when it has.
part of route

// Every time in the table is that of some leg, and what's left after it, or more.
spec fn RoutePlanner.is_supported(self, map: WallMap) -> Bool {
  every cell: Cell {
    if 0 < @ticks[cell] < unreached {
      any end: Cell {
        any heading: Heading {
          map.is_clear(end, cell, heading)
            and end != cell
            and @time_by(end, cell, heading) <= @ticks[cell]
        }
      }
    }
  }
}

// The time from `cell` to a goal, if the first leg stops at `end`. The heading is from the end.
spec fn RoutePlanner.time_by(self, end: Cell, cell: Cell, heading: Heading) -> Int {
  @ticks[end] + leg_time(cells_ahead(end, cell, heading), @acceleration)
}

// Each leg that a sweep has got to was offered, or else passes a cell that's as quick as its end.
spec fn RoutePlanner.is_swept(self, map: WallMap) -> Bool {
  every end: Cell {
    every heading: Heading {
      every cell: Cell {
        if map.is_clear(end, cell, heading)
            and 1 <= cells_ahead(end, cell, heading) <= @swept_cells(end, heading) {
          @has_tried(end, cell, heading)
        }
      }
    }
  }
}

spec fn RoutePlanner.has_tried(self, end: Cell, cell: Cell, heading: Heading) -> Bool {
  @ticks[cell] <= @time_by(end, cell, heading) or any nearer: Cell {
    lane(nearer, heading) == lane(end, heading)
      and @ticks[nearer] <= @ticks[end]
      and along(end, heading) < along(nearer, heading) <= along(cell, heading)
  }
}

spec fn RoutePlanner.swept_cells(self, end: Cell, heading: Heading) -> Int {
  if @improved.has(end) { return 0 }
  if @sweep is some(sweep) and end == @latest and Int(heading) >= Int(sweep.heading) {
    return if heading == sweep.heading { sweep.cells } else { 0 }
  }

  max_side
}

spec fn RoutePlanner.is_in_order(self, map: WallMap) -> Bool {
  @is_supported(map)
    and @is_swept(map)
    and if @sweep is some(sweep) {
      map.is_clear(@latest, sweep.at, sweep.heading)
        and sweep.cells == cells_ahead(@latest, sweep.at, sweep.heading)
    }
}

spec fn RoutePlanner.resumed(self, sweep: Sweep) -> RoutePlanner { RoutePlanner { ..self, sweep } }

// Each repair makes this less. It improves a time, or begins a sweep, or takes one further.
pub spec fn RoutePlanner.work_left(self) -> (Int, Int, Int) {
  claim result.0 >= 0 and result.1 >= 0 and result.2 >= 0

  to_sweep = if @sweep is some(sweep) {
    (Heading.all.size - Int(sweep.heading)) * max_side - along(sweep.at, sweep.heading)
  } else {
    0
  }

  (total(@ticks), count_cells(cell => @improved.has(cell)), to_sweep)
}

proof fn starting_keeps_order(before: RoutePlanner, after: RoutePlanner, map: WallMap) {
  require before.is_in_order(map),
    before.sweep is none,
    after.sweep == Sweep.new(after.latest, :north)
  require after.ticks == before.ticks, after.acceleration == before.acceleration
  require every cell: Cell {
    cell == after.latest or after.improved.has(cell) == before.improved.has(cell)
  }

  claim after.is_in_order(map)
}

proof fn turning_keeps_order(planner: RoutePlanner, sweep: Sweep, map: WallMap) {
  require planner.resumed(sweep).is_in_order(map)
  require not (map.known_exit(sweep.at, sweep.heading) is some(next)
    and planner.ticks[next] > planner.ticks[planner.latest])
  claim if sweep.heading is :west {
    RoutePlanner { ..planner, sweep: none }.is_in_order(map)
  } else {
    planner.resumed(Sweep.new(planner.latest, sweep.heading.right)).is_in_order(map)
  }

  a_step_goes_along(map.grid, sweep.at, sweep.heading)
  prove every cell: Cell {
    if map.is_clear(planner.latest, cell, sweep.heading)
        and cells_ahead(planner.latest, cell, sweep.heading) > sweep.cells {
      planner.has_tried(planner.latest, cell, sweep.heading)
    }
  }
}

proof fn offering_keeps_order(
  before: RoutePlanner,
  sweep: Sweep,
  after: RoutePlanner,
  next: Cell,
  map: WallMap,
) {
  require before.resumed(sweep).is_in_order(map), map.known_exit(sweep.at, sweep.heading) == next
  require after.latest == before.latest, after.acceleration == before.acceleration
  require after.sweep is some(moved)
    and moved.at == next
    and moved.heading == sweep.heading
    and moved.cells == sweep.cells + 1
  require after.ticks[next] == min(
    Int(before.ticks[next]),
    before.ticks[before.latest] + leg_time(sweep.cells + 1, before.acceleration),
  )
  require every cell: Cell { cell == next or after.ticks[cell] == before.ticks[cell] }
  require every cell: Cell {
    after.improved.has(cell)
      == (before.improved.has(cell) or after.ticks[cell] < before.ticks[cell])
  }

  claim after.is_in_order(map)

  a_step_goes_along(map.grid, sweep.at, sweep.heading)
  prove map.is_clear(after.latest, next, sweep.heading)
  prove after.is_supported(map)
  prove after.is_swept(map)
}

// No route through known passages is quicker than a settled table says.
pub proof fn no_route_is_quicker(
  planner: RoutePlanner,
  map: WallMap,
  goals: CellSet,
  from: Cell,
  legs: [Leg],
) {
  require planner.is_sound(map, goals), planner.is_settled(), is_route(legs, map, from, goals)
  claim planner.ticks[from] <= legs.sum(leg => leg_time(leg.cells, planner.acceleration))

  if legs.first() is some(leg) {
    no_route_is_quicker(planner, map, goals, leg.end(from), legs[1..])
    straights_go_both_ways(map, from, leg.end(from), leg.heading)
    no_leg_is_quicker(planner, map, leg.end(from), from, leg.heading.back)
  }
}

// Wherever a settled table has a time, `best_leg` finds a leg that achieves it.
pub proof fn a_best_leg_is_found(planner: RoutePlanner, map: WallMap, goals: CellSet, from: Cell) {
  require planner.is_sound(map, goals), planner.is_settled()
  require not goals.has(from), planner.ticks[from] != unreached
  claim planner.best_leg(map, from) is not none

  prove every end: Cell {
    every heading: Heading {
      if map.is_clear(end, from, heading)
          and end != from
          and planner.time_by(end, from, heading) <= planner.ticks[from] {
        planner.is_best_end(map, from, end, heading.back)
      }
    }
  } by {
    straights_go_both_ways(map, end, from, heading)
    no_leg_is_quicker(planner, map, end, from, heading)
  }
}

// A sweep may stop at a cell that's as quick as its own, since that cell has a shorter leg to the
// rest.
proof fn no_leg_is_quicker(
  planner: RoutePlanner,
  map: WallMap,
  end: Cell,
  cell: Cell,
  heading: Heading,
) {
  require planner.is_swept(map), planner.is_settled(), map.is_clear(end, cell, heading)
  claim planner.ticks[cell] <= planner.time_by(end, cell, heading)
  decreases cells_ahead(end, cell, heading)

  prove every nearer: Cell {
    if lane(nearer, heading) == lane(end, heading)
        and planner.ticks[nearer] <= planner.ticks[end]
        and along(end, heading) < along(nearer, heading) <= along(cell, heading) {
      planner.ticks[cell] <= planner.time_by(end, cell, heading)
    }
  } by {
    no_leg_is_quicker(planner, map, nearer, cell, heading)
    longer_takes_longer(
      cells_ahead(nearer, cell, heading),
      cells_ahead(end, cell, heading),
      planner.acceleration,
    )
  }
}

proof fn longer_takes_longer(shorter: Int, longer: Int, acceleration: Acceleration) {
  require shorter <= longer
  claim leg_time(shorter, acceleration) <= leg_time(longer, acceleration)
}

// No turn and single step takes longer, even at the lowest acceleration.
const slowest_step = 255

// Sixteen bits are enough, so a settled table has a time for every cell with a known way to a goal.
pub proof fn a_known_way_has_a_time(
  planner: RoutePlanner,
  map: WallMap,
  goals: CellSet,
  from: Cell,
) {
  require planner.is_sound(map, goals), planner.is_settled(), map.leads_to(from, goals)
  claim planner.ticks[from] != unreached

  prove every walk: Walk {
    if map.known_end(from, walk.steps) is some(end) and goals.has(end) {
      planner.ticks[from] != unreached
    }
  } by {
    times_are_short(planner, map, from, walk.steps, planner.ticks[from])
  }
}

// On the way to a goal, the time falls by one slow step at most, so it takes many cells to get
// high.
proof fn times_are_short(
  planner: RoutePlanner,
  map: WallMap,
  from: Cell,
  steps: [Heading],
  level: Int,
) {
  require planner.is_swept(map), planner.is_settled(), level <= planner.ticks[from]
  require map.known_end(from, steps) is some(end) and planner.ticks[end] == 0
  claim level <= slowest_step * cells_below(planner.ticks, level)
  decreases steps.size

  if steps.first() is some(heading) and map.known_exit(from, heading) is some(next) {
    // A single step is a leg too, so it bounds the difference between neighbors.
    no_leg_is_quicker(planner, map, next, from, heading.back)
    one_step_is_quick(planner.acceleration)
    times_are_short(planner, map, next, steps[1..], min(level, planner.ticks[next]))
    if planner.ticks[next] < level { more_are_below(planner.ticks, next, level) }
  }
}

proof fn one_step_is_quick(acceleration: Acceleration) {
  claim leg_time(1, acceleration) <= slowest_step
}
