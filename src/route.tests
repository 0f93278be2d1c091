import ./maze as mazes

// The stairs take 6 steps with 4 turns, and the way round takes 8 with 2.
const stairs_or_round = """
  o---o---o---o---o
  |               |
  o   o---o---o   o
  |   |   |     G |
  o   o---o   o---o
  |   |       |   |
  o   o   o---o---o
  |   |   |       |
  o   o   o---o---o
  | S     |       |
  o---o---o---o---o
  """

// Plans with every wall known but for one slot, and returns the legs from the start.
fn legs(text: Str, unknown: Int? = none) -> List<(Heading, u8)> {
  maze = mazes.parse(text)
  var map = WallMap.new(maze.grid), planner = RoutePlanner.new(maze.goals, 400)
  for slot, is_wall in maze.walls {
    if slot != unknown { _ = map.record(slot, is_wall) }
  }

  while planner.repair_one(map) {}
  expect planner.is_settled()

  var at = maze.start, found = List<(Heading, u8)>()
  while planner.best_leg(map, at) is some(leg) {
    found.push((leg.heading, leg.cells))
    for _ in 0..leg.cells {
      at = maze.exit(at, leg.heading) else panic("it ran into a wall")
    }
  }

  found
}

test "long straights beat a shorter zigzag" {
  expect legs(stairs_or_round) == [(:north, 4), (:east, 3), (:south, 1)]
}

test "a passage that hasn't been seen isn't used" {
  expect legs(stairs_or_round, unknown: 0)
    == [(:east, 1), (:north, 2), (:east, 1), (:north, 1), (:east, 1)]
}

test "the slowest possible route's time fits in the table" {
  planner = RoutePlanner.new(CellSet.new(), 50)
  for cells in 1..16 {
    expect planner.leg_ticks(u8(cells)) * 255 / cells < unreached
  }
}
