import ./drive { Drive }
import ./grid { cell_at }
import ./maze as mazes

const hall = """
  o---o---o
  |     G |
  o   o   o
  |   |   |
  o   o   o
  | S     |
  o---o---o
  """

fn Body.sightings(self, maze: Maze) -> List<(Cell, Heading, Bool)> {
  var seen = List<Sighting>()
  @sense(maze, edit seen)
  seen.map(sighting => (sighting.cell, sighting.side, sighting.is_wall))
}

// Rolls each wheel the distance, forward if its sign is 1 and backward if it's -1.
fn Body.move(edit self, maze: Maze, distance: u32, left: Int, right: Int) {
  var drive = Drive.new(@acceleration)
  drive.allow(distance)
  while not drive.is_at_rest() {
    drive.tick()
    @roll(maze, Wheels { left: left * drive.speed, right: right * drive.speed })
  }
}

test "the beams reach as far as their range, and stop at a wall" {
  maze = mazes.parse(hall)
  start = maze.start
  near = [(start, Heading.north, false), (start, Heading.west, true), (start, Heading.east, false)]
  expect Body.new(start, 100, each(90, 269)).sightings(maze) == near
  expect Body.new(start, 100, 270).sightings(maze).size == 5
  expect Body.new(start, 100, Int.max_value()).sightings(maze) == [
    (start, :north, false),
    (cell_at(0, 1), :north, false),
    (cell_at(0, 2), :north, true),
    (start, :west, true),
    (start, :east, false),
    (cell_at(1, 0), :east, true),
  ]
}

test "a cell's side walls are seen on entering it, and its far wall once that's in range" {
  maze = mazes.parse(hall)
  var body = Body.new(maze.start, 100, 100)
  body.move(maze, half_cell + 1, 1, 1)
  cell = cell_at(0, 1)
  expect body.sightings(maze) == [(cell, :west, true), (cell, :east, true)]
  body.move(maze, 80 * millimeter - 2, 1, 1)
  expect body.sightings(maze).size == 2
  body.move(maze, 1, 1, 1)
  expect body.sightings(maze).has((cell, :north, false))
}

test "drives and turns" {
  maze = mazes.parse(hall)
  var body = Body.new(maze.start, 100, 90)
  body.move(maze, 2 * cell_length, 1, 1)
  body.move(maze, 3 * quarter_turn - 1, -1, 1)
  expect body.sightings(maze).is_empty()
  body.move(maze, 1, -1, 1)
  body.move(maze, cell_length, 1, 1)
  expect body.cell == cell_at(1, 2) and body.heading == :east
}

test "each kind of crash is caught" {
  maze = mazes.parse(hall)
  var body = Body.new(maze.start, 100, 90)
  expect body.roll(maze, Wheels { left: 101, right: 101 }) fails :skidded
  expect body.roll(maze, Wheels { left: 1, right: 2 }) fails :swerved
  expect body.roll(maze, Wheels { left: -1, right: -1 }) fails :swerved

  body = Body.new(maze.start, 100, 90)
  expect body.move(maze, 2 * cell_length + 1, 1, 1) fails :hit_wall

  body = Body.new(maze.start, 100, 90)
  body.move(maze, 1, 1, 1)
  expect body.move(maze, 1, 1, -1) fails :turned_off_center

  body = Body.new(maze.start, 100, 90)
  body.move(maze, 1, 1, -1)
  expect body.move(maze, 1, 1, 1) fails :swerved
}
