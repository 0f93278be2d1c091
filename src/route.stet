// The plan for the timed run: the quickest way to a goal, through passages known to be open.
//
// The robot stops to turn, so a route is a series of legs, each a quarter turn and then a straight
// from rest to rest. A leg's time depends only on its length, so one number a cell is enough.
import ./cell_set { CellSet }
import ./cell_table { CellTable, blank_table, changed_cells, unreached }
import ./drive { ticks_to_roll }
import ./grid { Cell, Heading }
import ./units { Acceleration, cell_length, quarter_turn }
import ./wall_map { WallMap }

pub data Leg { heading: Heading, cells: u8 }

// How far the planner has got in trying the legs that end at a cell. It looks along each heading in
// turn, clockwise from north, and can break off after any cell.
type Sweep { at: Cell, heading: Heading, cells: u8 }

fn Sweep.new(at: Cell, heading: Heading) -> Sweep { Sweep { at, heading, cells: 0 } }

pub type Route {
  acceleration: Acceleration,
  pub readonly ticks: CellTable,  // The best time found so far, from rest in each cell to a goal.
  improved: CellSet,              // These have to be swept.
  latest: Cell = 0,               // The cell that's being swept, or was last.
  sweep: Sweep? = none,
}

pub fn Route.new(goals: CellSet, acceleration: Acceleration) -> Route {
  Route { acceleration, ticks: blank_table(goals), improved: goals }
}

pub fn Route.is_settled(self) -> Bool { @sweep is none and @improved.is_empty() }

// Tries to improve one cell's time. Returns false if there was nothing to do. The map has to stay
// the same from one call to the next.
pub fn Route.repair_one(edit self, map: WallMap) -> Bool {
  claim changed_cells(old @ticks, @ticks) <= Int(result)

  if @sweep is none {
    @latest = @improved.next_from(@latest) else return false
    @improved.remove(@latest)
  }

  var sweep = @sweep.take() else Sweep.new(@latest, :north)
  loop {
    // A cell that's already as quick has a shorter leg to everything beyond it.
    if map.known_exit(sweep.at, sweep.heading) is some(next) and @ticks[next] > @ticks[@latest] {
      @sweep = Sweep { ..sweep, at: next, cells: sweep.cells + 1 }
      @offer(next, @ticks[@latest] + @leg_ticks(sweep.cells + 1))
      return true
    }

    if sweep.heading is :west { return true }
    sweep = Sweep.new(@latest, sweep.heading.right)
  }
}

// Returns the first leg of the quickest route from a cell, or none if that's a goal or has no
// route.
pub fn Route.best_leg(self, map: WallMap, from: Cell) -> Leg? {
  for heading in Heading.all {
    var at = from, cells: u8 = 0
    while map.known_exit(at, heading) is some(next) {
      at = next
      cells += 1
      if @ticks[at] + @leg_ticks(cells) == @ticks[from] { return Leg { heading, cells } }
    }
  }

  none
}

fn Route.offer(edit self, cell: Cell, ticks: Int) {
  if ticks < @ticks[cell] {
    @ticks[cell] = u16(ticks)
    @improved.add(cell)
  }
}

fn Route.leg_ticks(self, cells: u8) -> Int {
  ticks_to_roll(quarter_turn, @acceleration)
    + ticks_to_roll(u32(cells) * cell_length, @acceleration)
}
