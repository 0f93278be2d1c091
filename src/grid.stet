// Cells, headings and the places where a wall can stand.

// The classic contest size, and the largest whose distance map fits in the robot's kilobyte.
pub const max_side = 16
pub const max_cells = max_side * max_side
pub const max_slots = 2 * max_cells

pub type Side = u8 where 1 <= it <= max_side

// A cell is numbered `row * max_side + column`, from the south-west corner.
pub type Cell = u8

// A place for a wall. Each cell has two, on its north and east, and shares them with its neighbors.
pub type Slot = Int where 0 <= it < max_slots

pub table Heading | right: Heading | back: Heading | left: Heading {
  north           | :east          | :south        | :west
  east            | :south         | :west         | :north
  south           | :west          | :north        | :east
  west            | :north         | :east         | :south
}

pub fn cell_at(column: Int, row: Int) -> Cell {
  require 0 <= column < max_side, 0 <= row < max_side

  u8(row * max_side + column)
}

pub fn column_of(cell: Cell) -> Int { Int(cell) % max_side }
pub fn row_of(cell: Cell) -> Int { Int(cell) / max_side }

pub data Grid { width: Side, height: Side }

// The boundary between two cells: the cell on its far side, and the place for its wall.
pub data Edge { to: Cell, slot: Slot }

// Returns none at the outer wall, and for a cell that's outside it.
pub fn Grid.edge(self, cell: Cell, heading: Heading) -> Edge? {
  column = column_of(cell)
  row = row_of(cell)
  if column >= @width or row >= @height { return none }

  match heading {
    :north if row + 1 < @height => Edge { to: cell + max_side, slot: 2 * Int(cell) }
    :east if column + 1 < @width => Edge { to: cell + 1, slot: 2 * Int(cell) + 1 }
    :south if row > 0 => Edge { to: cell - max_side, slot: 2 * (Int(cell) - max_side) }
    :west if column > 0 => Edge { to: cell - 1, slot: 2 * (Int(cell) - 1) + 1 }
    else => none
  }
}

// Two neighbors mean the same wall when they look at each other.
pub proof fn edges_are_shared(grid: Grid, cell: Cell, heading: Heading) {
  claim if grid.edge(cell, heading) is some(edge) {
    edge.to != cell and grid.edge(edge.to, heading.back) == Edge { to: cell, slot: edge.slot }
  }
}
