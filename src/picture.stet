// Draws the robot's map in the style of a maze file, with dots for the walls that it hasn't seen.
import ./grid { Cell, Heading, cell_at, column_of, row_of }
import ./wall_map { Wall, WallMap }

// Cells are named as on a chessboard, from A1 in the south-west.
pub fn cell_name(cell: Cell) -> Text { "{column_letter(column_of(cell))}{row_of(cell) + 1}" }

// `mark` gives the character for the middle of each cell.
pub fn draw(map: WallMap, mark: fn(Cell) -> Char) -> Text {
  width = Int(map.grid.width)
  var picture = "   o{"---o".repeat(width)}\n"
  for row in reverse 0..Int(map.grid.height) {
    var cells = "{"{row + 1}".pad_start(2)} |", posts = "   o"
    for column in 0..width {
      cell = cell_at(column, row)
      cells.add(" {mark(cell)} {upright(wall_beside(map, cell, :east))}")
      posts.add("{level(wall_beside(map, cell, :south))}o")
    }

    picture.add("{cells}\n{posts}\n")
  }

  picture.add("  ")
  for column in 0..width { picture.add("   {column_letter(column)}") }
  picture + "\n"
}

fn column_letter(column: Int) -> Char { Char(u8('A' + column)) }

fn wall_beside(map: WallMap, cell: Cell, side: Heading) -> Wall {
  if map.grid.edge(cell, side) is some(edge) { map.at(edge.slot) } else { :closed }
}

table upright(wall: Wall) -> Str {
  :unknown => "."
  :open    => " "
  :closed  => "|"
}

table level(wall: Wall) -> Str {
  :unknown => " . "
  :open    => "   "
  :closed  => "---"
}
