// The robot's body in the real maze. It does what its wheels are told and knows nothing of the
// plan, so it's a separate check on the controller: it fails on any command that would crash it.
import ./cell_set { CellSet }
import ./grid { Cell, Heading, a_step_goes_along, along, cells_ahead, max_side }
import ./maze { Maze }
import ./units { Acceleration, cell_length, millimeter, quarter_turn }
import ./wiring { Sighting, Wheels }

const half_cell = cell_length / 2

// In millimeters from the robot's middle. With less, it couldn't see the walls of its own cell.
pub type SensorRange = Int where it >= half_cell / millimeter

pub table Crash     | message: Str {
  skidded           | "a wheel changed speed too quickly"
  swerved           | "it neither drove straight ahead nor turned on the spot"
  hit_wall          | "it ran into a wall"
  turned_off_center | "it turned too near a wall"
}

pub type Body {
  pub readonly acceleration: Acceleration,
  pub readonly range: SensorRange,
  pub readonly cell: Cell,
  pub readonly heading: Heading = :north,
  pub readonly wheels: Wheels = Wheels {},
  pub readonly offset: Int = 0,  // How far it's ahead of the middle of its cell.
  pub readonly turned: Int = 0,  // How far the left wheel has rolled in a turn that's not finished.
}

pub fn Body.new(cell: Cell, acceleration: Acceleration, range: SensorRange) -> Body {
  Body { acceleration, range, cell }
}

// Whether it can drive straight to the middle of `stop`, and that's exactly this far.
pub spec fn Body.is_short_of(self, maze: Maze, stop: Cell, distance: Int) -> Bool {
  @turned == 0
    and -half_cell < @offset <= half_cell
    and maze.is_clear(@cell, stop, @heading)
    and distance == cells_ahead(@cell, stop, @heading) * cell_length - @offset
}

// Whether it's standing still in the middle of one of these cells.
pub spec fn Body.is_parked_in(self, cells: CellSet) -> Bool {
  cells.has(@cell) and @offset == 0 and @wheels == Wheels {}
}

// Whether a beam falls on one side of a cell.
pub spec fn Body.can_see(self, maze: Maze, cell: Cell, side: Heading) -> Bool {
  distance = cells_ahead(@cell, cell, side) * cell_length
    + half_cell
    - if side == @heading { @offset } else { 0 }
  @turned == 0
    and side != @heading.back
    and maze.is_clear(@cell, cell, side)
    and distance <= @range * millimeter
}

// Reads the beams to the front, left and right. Each reports the gaps that it passes and the wall
// that stops it, as far as its range. They're no use in the middle of a turn.
pub fn Body.sense(self, maze: Maze, edit sightings: List<Sighting>) {
  claim every sighting in sightings { @can_report(maze, sighting) }

  // From the middle of a cell, even the shortest beam shows whether the way ahead is open.
  claim if @turned == 0 and @offset == 0 { @begins_ahead(sightings) }

  sightings.clear()
  if @turned != 0 { return }

  for side in [@heading, @heading.left, @heading.right] {
    var cell = @cell, distance = if side == @heading { half_cell - @offset } else { half_cell }
    while distance.ceil_div(millimeter) <= @range {
      invariant maze.is_clear(@cell, cell, side)
      invariant distance
        == cells_ahead(@cell, cell, side) * cell_length
          + half_cell
          - if side == @heading { @offset } else { 0 }
      invariant every sighting in sightings { @can_report(maze, sighting) }
      invariant @offset != 0
        or @begins_ahead(sightings)
        or (sightings.is_empty() and cell == @cell and side == @heading)
      decreases max_side - along(cell, side)

      proof a_step_goes_along(maze.grid, cell, side)
      exit = maze.exit(cell, side)
      sightings.push(Sighting { cell, side, is_wall: exit is none })
      cell = exit else break
      distance += cell_length
    }
  }
}

pub spec fn Body.can_report(self, maze: Maze, sighting: Sighting) -> Bool {
  @can_see(maze, sighting.cell, sighting.side)
    and sighting.is_wall == (maze.exit(sighting.cell, sighting.side) is none)
}

pub spec fn Body.begins_ahead(self, sightings: [Sighting]) -> Bool {
  sightings.first() is some(first) and first.cell == @cell and first.side == @heading
}

// Moves for one tick.
pub fn Body.roll(edit self, maze: Maze, wheels: Wheels) fails Crash {
  change = max((wheels.left - @wheels.left).abs(), (wheels.right - @wheels.right).abs())
  if change > @acceleration { fail :skidded }
  @wheels = wheels

  if wheels == Wheels {} { return }
  if wheels.left == -wheels.right {
    @turn(wheels.left)
  } else if wheels.left == wheels.right and wheels.left > 0 and @turned == 0 {
    @advance(maze, wheels.left)
  } else {
    fail :swerved
  }
}

// There's no margin: passing the middle of a cell with a wall ahead counts as hitting it.
fn Body.advance(edit self, maze: Maze, distance: Int) fails Crash {
  claim self == Body { ..old self, cell: @cell, offset: @offset }
  claim every stop: Cell {
    spec room = cells_ahead(old @cell, stop, @heading) * cell_length - old @offset
    if (old self).is_short_of(maze, stop, room) and 0 <= distance <= room {
      succeeds and @is_short_of(maze, stop, room - distance)
    }
  }

  @offset += distance
  while @offset > 0 {
    invariant @offset + cells_ahead(old @cell, @cell, @heading) * cell_length
      == old @offset + distance
    invariant @offset > -half_cell or @offset == old @offset + distance
    invariant maze.is_clear(old @cell, @cell, @heading)

    next = maze.exit(@cell, @heading) else fail :hit_wall
    if @offset <= half_cell { break }
    @cell = next
    @offset -= cell_length
  }
}

fn Body.turn(edit self, clockwise: Int) fails Crash {
  claim self == Body { ..old self, heading: @heading, turned: @turned }
  claim succeeds == (@offset == 0)
  spec total = old @turned + clockwise
  claim if succeeds {
    @turned == total % quarter_turn
      and Int(@heading) == (Int(old @heading) + total / quarter_turn).floor_mod(4)
  }

  if @offset != 0 { fail :turned_off_center }
  @turned += clockwise
  spec var quarters = 0
  while @turned.abs() >= quarter_turn {
    invariant @turned + quarters * quarter_turn == total
    invariant if total >= 0 { @turned >= 0 } else { @turned <= 0 }

    spec quarters += @turned.sign()
    @heading = if @turned > 0 { @heading.right } else { @heading.left }
    @turned -= @turned.sign() * quarter_turn
  }
}
