// The plan for the timed run: the quickest way to a goal, through passages known to be open.
//
// The robot stops to turn, so a route is a series of legs, each a quarter turn and then a straight
// from rest to rest. A leg's time depends only on its length, so one number a cell is enough.
part proofs/route, proofs/gain

import ./cell_set { CellSet }
import ./cell_table {
  CellTable, blank_table, cells_below, changed_cells, more_are_below, total, total_falls, unreached,
}
import ./counting { count_cells, fewer_cells }
import ./drive { ticks_to_roll }
import ./grid {
  Cell, Heading, Walk, a_step_goes_along, ahead, ahead_is_along, along, cells_ahead, lane, max_side,
}
import ./units { Acceleration, cell_length, quarter_turn }
import ./wall_map { WallMap, straights_go_both_ways }
import ./wiring { Sighting }

pub data Leg { heading: Heading, cells: u8 }

pub spec fn Leg.end(self, from: Cell) -> Cell { ahead(from, @heading, @cells) }

// Whether every passage on the leg is known to be open.
pub spec fn Leg.is_clear(self, map: WallMap, from: Cell) -> Bool {
  map.is_clear(from, @end(from), @heading) and cells_ahead(from, @end(from), @heading) == @cells
}

// How far the planner has got in trying the legs that end at a cell. It looks along each heading in
// turn, clockwise from north, and can break off after any cell.
type Sweep { at: Cell, heading: Heading, cells: u8 }

fn Sweep.new(at: Cell, heading: Heading) -> Sweep { Sweep { at, heading, cells: 0 } }

pub type RoutePlanner {
  pub readonly acceleration: Acceleration,
  pub readonly ticks: CellTable,  // The best time found so far, from rest in each cell to a goal.
  improved: CellSet,              // These have to be swept.
  latest: Cell = 0,               // The cell that's being swept, or was last.
  sweep: Sweep? = none,
}

// Whatever is wrong with the times is waiting for repair.
pub spec fn RoutePlanner.is_sound(self, map: WallMap, goals: CellSet) -> Bool {
  @is_in_order(map) and every cell: Cell { goals.has(cell) == (@ticks[cell] == 0) }
}

pub fn RoutePlanner.new(goals: CellSet, acceleration: Acceleration) -> RoutePlanner {
  claim every map: WallMap { result.is_sound(map, goals) }

  RoutePlanner { acceleration, ticks: blank_table(goals), improved: goals }
}

pub fn RoutePlanner.is_settled(self) -> Bool { @sweep is none and @improved.is_empty() }

// Tries to improve one cell's time. Returns false if there was nothing to do. The map has to stay
// the same from one call to the next.
pub fn RoutePlanner.repair_one(edit self, map: WallMap) -> Bool {
  claim changed_cells(old @ticks, @ticks) <= Int(result)
  claim every cell: Cell { (@ticks[cell] == 0) == (old @ticks[cell] == 0) }
  claim if (old self).is_in_order(map) { @is_in_order(map) }

  // It settles in the end, and then stays as it is.
  claim result == not (old self).is_settled()
  claim if result { @work_left() < (old self).work_left() } else { self == old self }

  if @sweep is none {
    @latest = @improved.next_from(@latest) else return false
    @improved.remove(@latest)
    proof fewer_cells(cell => @improved.has(cell), cell => (old @improved).has(cell), @latest)
    proof if (old self).is_in_order(map) {
      starting_keeps_order(old self, @resumed(Sweep.new(@latest, :north)), map)
    }
  }

  var sweep = @sweep.take() else Sweep.new(@latest, :north)
  loop {
    invariant if (old self).is_in_order(map) { @resumed(sweep).is_in_order(map) }
    invariant @resumed(sweep).work_left() <= (old self).work_left()
    decreases Int(Heading.west) - Int(sweep.heading)

    proof a_step_goes_along(map.grid, sweep.at, sweep.heading)

    // A cell that's already as quick has a shorter leg to everything beyond it.
    if map.known_exit(sweep.at, sweep.heading) is some(next) and @ticks[next] > @ticks[@latest] {
      spec before = self
      @sweep = Sweep { ..sweep, at: next, cells: sweep.cells + 1 }
      @offer(next, @ticks[@latest] + @leg_ticks(sweep.cells + 1))
      proof total_falls(before.ticks, @ticks, next)
      proof if (old self).is_in_order(map) { offering_keeps_order(before, sweep, self, next, map) }
      return true
    }

    proof if (old self).is_in_order(map) { turning_keeps_order(self, sweep, map) }
    if sweep.heading is :west { return true }
    sweep = Sweep.new(@latest, sweep.heading.right)
  }
}

// Returns the first leg of the quickest route from a cell, or none if that's a goal or has no
// route.
pub fn RoutePlanner.best_leg(self, map: WallMap, from: Cell) -> Leg? {
  claim if result is some(leg) {
    @is_best(leg, map, from)
  } else {
    every end: Cell {
      every heading: Heading { not @is_best_end(map, from, end, heading) }
    }
  }

  for heading in Heading.all {
    var at = from, cells: u8 = 0
    while map.known_exit(at, heading) is some(next) {
      invariant map.is_clear(from, at, heading) and cells == cells_ahead(from, at, heading)
      invariant every end: Cell {
        if along(end, heading) <= along(at, heading) { not @is_best_end(map, from, end, heading) }
      }

      proof a_step_goes_along(map.grid, at, heading)
      proof ahead_is_along(from, next, heading)
      at = next
      cells += 1
      if @ticks[at] + @leg_ticks(cells) == @ticks[from] { return Leg { heading, cells } }
    }
  }

  none
}

// Whether a leg is known to be open, and takes just the time that the table falls by along it.
pub spec fn RoutePlanner.is_best(self, leg: Leg, map: WallMap, from: Cell) -> Bool {
  leg.is_clear(map, from)
    and leg.cells > 0
    and @ticks[leg.end(from)] + leg_time(leg.cells, @acceleration) == @ticks[from]
}

// The same, for a leg that's given by its end.
pub spec fn RoutePlanner.is_best_end(
  self,
  map: WallMap,
  from: Cell,
  end: Cell,
  heading: Heading,
) -> Bool {
  map.is_clear(from, end, heading)
    and end != from
    and @ticks[end] + leg_time(cells_ahead(from, end, heading), @acceleration) == @ticks[from]
}

// Whether some legs, all known to be open, lead from a cell to a goal.
pub spec fn is_route(legs: [Leg], map: WallMap, from: Cell, goals: CellSet) -> Bool {
  leg = legs.first() else return goals.has(from)
  leg.is_clear(map, from) and is_route(legs[1..], map, leg.end(from), goals)
}

// Some legs, of any number.
pub spec data Run { legs: List<Leg> }

pub spec fn run_time(legs: [Leg], acceleration: Acceleration) -> Int {
  legs.sum(leg => leg_time(leg.cells, acceleration))
}

// Whether some route through known passages takes no longer than this.
pub spec fn can_finish(
  map: WallMap,
  from: Cell,
  goals: CellSet,
  acceleration: Acceleration,
  time: Int,
) -> Bool {
  opaque

  any run: Run {
    is_route(run.legs, map, from, goals) and run_time(run.legs, acceleration) <= time
  }
}

// Whether no route would be quicker by more than the margin, even if every unsensed wall were a
// gap. With a margin of 0, that's what it is to be sure.
pub spec fn shows_the_quickest(
  map: WallMap,
  from: Cell,
  goals: CellSet,
  acceleration: Acceleration,
  margin: Int,
) -> Bool {
  opaque

  every run: Run {
    if is_route(run.legs, map.hopeful(), from, goals) {
      can_finish(map, from, goals, acceleration, run_time(run.legs, acceleration) + margin)
    }
  }
}

fn RoutePlanner.offer(edit self, cell: Cell, ticks: Int) {
  if ticks < @ticks[cell] {
    @ticks[cell] = u16(ticks)
    @improved.add(cell)
  }
}

// The time for a quarter turn and then a straight, each from rest to rest.
pub spec fn leg_time(cells: Int, acceleration: Acceleration) -> Int {
  opaque

  claim result >= 1

  ticks_to_roll(quarter_turn, acceleration)
    + ticks_to_roll(u32(cells.clamp(1, 255) * cell_length), acceleration)
}

fn RoutePlanner.leg_ticks(self, cells: u8) -> Int {
  claim result == leg_time(cells, @acceleration)

  ticks_to_roll(quarter_turn, @acceleration)
    + ticks_to_roll(u32(cells) * cell_length, @acceleration)
}
