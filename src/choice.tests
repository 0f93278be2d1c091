import random
import ./drive { ticks_to_roll }
import ./grid { Grid, cell_at }
import ./samples { Percent, RaceRecipe, plain_hoped_time, plain_hoped_time_along, plain_known_time }
import ./units { quarter_turn }

// Returns how many repairs that took.
fn Choice.settle(edit self, map: WallMap) -> Int {
  var repairs = 0
  while @repair_one(map) { repairs += 1 }
  repairs
}

test "it picks an unsensed wall on a quickest hoped-for route, just when that's worth it" (
  recipe: RaceRecipe,
  acceleration: Acceleration,
  unsensed: Percent,
) {
  maze = recipe.maze()
  var map = WallMap.new(maze.grid), rng = random.new(recipe.seed)
  for slot, is_wall in maze.walls {
    if rng.below(if is_wall { 100 } else { 1000 }) >= unsensed { _ = map.record(slot, is_wall) }
  }

  known = plain_known_time(maze, acceleration, map) else return
  time_to_beat = u16(known + ticks_to_roll(quarter_turn, acceleration))
  hoped = plain_hoped_time(maze, acceleration, map) else panic("the known route is hoped for too")
  gain = known - hoped
  margin = Margin.of(each(0, gain - 1, gain, gain + 1)) else return
  var choice = Choice.new(maze.start, maze.goals, acceleration, time_to_beat, margin, robot_cell: 0)
  _ = choice.settle(map)

  expect choice.gain() == gain and (choice.look() is none) == (gain <= margin)
  look = choice.look() else return
  expect not look.is_over(map) and look.route_cells.has(look.cell)
  expect map.possible_exit(look.cell, look.side).map(next => look.route_cells.has(next)) == true
  expect hoped == plain_hoped_time_along(look.route_cells, maze, acceleration, map)
}

// The route is the five cells of the bottom row, and nothing has been sensed.
fn bottom_row(robot_cell: Cell, margin: Margin = 0) -> (Choice, WallMap) {
  choice = Choice.new(0, CellSet.of(cell_at(4, 0)), 400, time_to_beat: 1000, margin, robot_cell)
  (choice, WallMap.new(Grid { width: 5, height: 2 }))
}

test "it picks the wall that's farthest from the robot" {
  (column, farthest) = each((0, 3), (4, 0))
  var (choice, map) = bottom_row(robot_cell: cell_at(column, 1))
  _ = choice.settle(map)
  expect choice.look().map(look => (look.cell, look.side)) == (cell_at(farthest, 0), :east)
}

test "following the route takes a repair for each cell" {
  var (choice, map) = bottom_row(robot_cell: 0)
  while not choice.planner.is_settled() { expect choice.repair_one(map) }
  expect choice.settle(map) == 4
}

// Its turn takes 24 ticks and its straight 85, so the bottom row would gain 891.
test "a gain just over the margin gets the same look as with no margin" {
  var (plain, map) = bottom_row(robot_cell: 0)
  var (choice, _) = bottom_row(robot_cell: 0, margin: 890)
  expect choice.settle(map) == plain.settle(map)
  expect choice.look() is not none and choice.look() == plain.look()
}

test "a route that would gain just the margin isn't followed" {
  var (choice, map) = bottom_row(robot_cell: 0, margin: 891)
  while not choice.planner.is_settled() { expect choice.repair_one(map) }
  expect choice.settle(map) == 0 and choice.look() is none
}

test "a look is over when its wall is sensed, or its route is blocked" {
  (column, side, is_wall, is_over) = each(
    (3, Heading.east, false, true),
    (1, Heading.east, true, true),
    (1, Heading.east, false, false),
    (1, Heading.north, true, false),
  )

  var (choice, map) = bottom_row(robot_cell: 0)
  _ = choice.settle(map)
  var look = choice.look() else panic("the bottom row is unsensed")
  look.note(map, Sighting { cell: cell_at(column, 0), side, is_wall })
  if map.grid.edge(cell_at(column, 0), side) is some(edge) { _ = map.record(edge.slot, is_wall) }
  expect look.is_over(map) == is_over
}
