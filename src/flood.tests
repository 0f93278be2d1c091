import random
import ./grid { Grid, cell_at }
import ./samples { Recipe, cells_of, plain_distances }

// Returns how many cells that took.
fn Flood.settle(edit self, map: WallMap) -> Int {
  var repairs = 0
  while @repair_one(map) { repairs += 1 }
  repairs
}

fn add_wall(edit flood: Flood, edit map: WallMap, cell: Cell, heading: Heading) {
  flood.record(edit map, Sighting { cell, side: heading, is_wall: true })
}

test "walls that arrive in mid-repair end in a plain search's distances" (
  recipe: Recipe,
  pace: u8,
) {
  maze = recipe.maze()
  var map = WallMap.new(maze.grid), flood = Flood.new(maze.goals), rng = random.new(recipe.seed)
  var cells = cells_of(maze.grid)
  rng.shuffle(edit cells)
  for cell in cells {
    for heading in Heading.all {
      if maze.exit(cell, heading) is none { add_wall(edit flood, edit map, cell, heading) }
    }

    for _ in 0..rng.below(Int(pace) + 1) { _ = flood.repair_one(map) }
  }

  _ = flood.settle(map)
  expect flood.is_settled()
  expected = plain_distances(maze)
  for cell in cells {
    expect flood.distance(cell).map(steps => Int(steps)) == expected.get(cell)
  }
}

fn flooded_from_corner() -> (Flood, WallMap) {
  map = WallMap.new(Grid { width: 16, height: 16 })
  var flood = Flood.new(CellSet.of(cell_at(0, 0)))
  _ = flood.settle(map)
  (flood, map)
}

test "a wall that changes no distance takes one repair" {
  var (flood, map) = flooded_from_corner()
  add_wall(edit flood, edit map, cell_at(5, 5), :north)
  expect not flood.is_settled()
  expect flood.settle(map) == 1
}

test "sealing off the target drains each cell once" {
  var (flood, map) = flooded_from_corner()
  for heading in Heading.all { add_wall(edit flood, edit map, cell_at(0, 0), heading) }
  expect flood.settle(map) == 255
  expect flood.distance(cell_at(15, 15)) is none
}

test "the way down is straight on if it can be" {
  (flood, map) = flooded_from_corner()
  expect Heading.all.map(facing => flood.way_down(map, cell_at(3, 3), facing))
    == [:west, :south, :south, :west]
  expect flood.way_down(map, cell_at(0, 0), :north) is none
}

test "a repair changes one distance at most, even in an open room" {
  map = WallMap.new(Grid { width: 5, height: 5 })
  var flood = Flood.new(CellSet.of(cell_at(2, 2)))
  while not flood.is_settled() {
    before = flood.distances
    expect flood.repair_one(map)
    expect cells_of(map.grid).count(cell => flood.distances[cell] != before[cell]) <= 1
  }
}
