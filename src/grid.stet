// Cells, headings and the places where a wall can stand.

// The classic contest size, and the largest whose distance map fits in the robot's kilobyte.
pub const max_side = 16
pub const max_cells = max_side * max_side
pub const max_slots = 2 * max_cells

pub type Side = u8 where 1 <= it <= max_side

// A cell is numbered `row * max_side + column`, from the south-west corner.
pub type Cell = u8

// A place for a wall. Each cell has two, on its north and east, and shares them with its neighbors.
pub type Slot = Int where 0 <= it < max_slots

pub table Heading | right: Heading | back: Heading | left: Heading {
  north           | :east          | :south        | :west
  east            | :south         | :west         | :north
  south           | :west          | :north        | :east
  west            | :north         | :east         | :south
}

pub fn cell_at(column: Int, row: Int) -> Cell {
  require 0 <= column < max_side, 0 <= row < max_side

  u8(row * max_side + column)
}

pub fn column_of(cell: Cell) -> Int { Int(cell) % max_side }
pub fn row_of(cell: Cell) -> Int { Int(cell) / max_side }

// Some steps, of any number.
pub spec data Walk { steps: List<Heading> }

pub data Grid { width: Side, height: Side }

// The boundary between two cells: the cell on its far side, and the place for its wall.
pub data Edge { to: Cell, slot: Slot }

// Returns none at the outer wall, and for a cell that's outside it.
pub fn Grid.edge(self, cell: Cell, heading: Heading) -> Edge? {
  column = column_of(cell)
  row = row_of(cell)
  if column >= @width or row >= @height { return none }

  match heading {
    :north if row + 1 < @height => Edge { to: cell + max_side, slot: 2 * Int(cell) }
    :east if column + 1 < @width => Edge { to: cell + 1, slot: 2 * Int(cell) + 1 }
    :south if row > 0 => Edge { to: cell - max_side, slot: 2 * (Int(cell) - max_side) }
    :west if column > 0 => Edge { to: cell - 1, slot: 2 * (Int(cell) - 1) + 1 }
    else => none
  }
}

pub spec fn Grid.has(self, column: Int, row: Int) -> Bool {
  0 <= column < @width and 0 <= row < @height
}

// Every claim about a route is in terms of edges, so a missing one would pass for a wall.
pub proof fn edges_join_neighbors(grid: Grid, column: Int, row: Int, heading: Heading) {
  require grid.has(column, row)

  spec next_column = column + Int(heading is :east) - Int(heading is :west)
  spec next_row = row + Int(heading is :north) - Int(heading is :south)
  claim if grid.edge(cell_at(column, row), heading) is some(edge) {
    grid.has(next_column, next_row) and edge.to == cell_at(next_column, next_row)
  } else {
    not grid.has(next_column, next_row)
  }
}

// Two neighbors mean the same wall when they look at each other.
pub proof fn edges_are_shared(grid: Grid, cell: Cell, heading: Heading) {
  claim if grid.edge(cell, heading) is some(edge) {
    edge.to != cell and grid.edge(edge.to, heading.back) == Edge { to: cell, slot: edge.slot }
  }
}

// How far a cell is in the direction of a heading. It goes up by one with each step that way.
pub spec fn along(cell: Cell, heading: Heading) -> Int {
  opaque

  claim 0 <= result < max_side

  match heading {
    :north => row_of(cell)
    :east => column_of(cell)
    :south => max_side - 1 - row_of(cell)
    :west => max_side - 1 - column_of(cell)
  }
}

// The row or column that a cell is in, when traveling by this heading.
pub spec fn lane(cell: Cell, heading: Heading) -> Int {
  opaque

  if heading is :north | :south { column_of(cell) } else { row_of(cell) }
}

pub spec fn cells_ahead(from: Cell, to: Cell, heading: Heading) -> Int {
  along(to, heading) - along(from, heading)
}

// The cell that's this many steps ahead, if the grid goes that far.
pub spec fn ahead(cell: Cell, heading: Heading, cells: Int) -> Cell {
  opaque

  u8.wrap(
    cell
      + cells * match heading {
        :north => max_side
        :east => 1
        :south => -max_side
        :west => -1
      }
  )
}

// Whether `to` is straight ahead of `from`, or is the same cell, and every cell on the way has an
// exit.
pub spec fn is_straight(
  from: Cell,
  to: Cell,
  heading: Heading,
  has_exit: fn(Cell) -> Bool,
) -> Bool {
  lane(from, heading) == lane(to, heading)
    and cells_ahead(from, to, heading) >= 0
    and every cell: Cell {
      if lane(cell, heading) == lane(from, heading)
          and along(from, heading) <= along(cell, heading) < along(to, heading) {
        has_exit(cell)
      }
    }
}

pub proof fn a_step_goes_along(grid: Grid, cell: Cell, heading: Heading) {
  claim if grid.edge(cell, heading) is some(edge) {
    lane(edge.to, heading) == lane(cell, heading) and cells_ahead(cell, edge.to, heading) == 1
  }
}

pub proof fn ahead_is_along(from: Cell, to: Cell, heading: Heading) {
  require lane(from, heading) == lane(to, heading)
  claim ahead(from, heading, cells_ahead(from, to, heading)) == to
}

pub proof fn places_are_distinct(one: Cell, other: Cell, heading: Heading) {
  about along(one, heading), along(other, heading)
  claim if lane(one, heading) == lane(other, heading)
      and along(one, heading) == along(other, heading) {
    one == other
  }
}
