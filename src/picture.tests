import ./grid { Grid }

test "cells are named as on a chessboard" {
  expect cell_name(cell_at(0, 0)) == "A1" and cell_name(cell_at(15, 9)) == "P10"
}

test "draws walls, gaps and what's unknown" {
  var map = WallMap.new(Grid { width: 3, height: 2 })
  for (slot, is_wall) in [(0, true), (1, false), (2, false), (3, true)] {
    _ = map.record(slot, is_wall)
  }

  expect draw(map, cell => if cell == cell_at(0, 0) { 'S' } else { ' ' }) == """
       o---o---o---o
     2 |   .   .   |
       o---o   o . o
     1 | S     |   |
       o---o---o---o
         A   B   C

    """
}
