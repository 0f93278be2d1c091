import ./grid { cell_at, column_of, max_slots, row_of }
import ./robot { Stage }
import ./samples { Hardware, Recipe, ShortLimit, limit_of }
import ./units { cell_length, millimeter, quarter_turn }

// Follows the robot by its wheels alone, and works out which walls its beams fall on. It uses
// neither the Body nor the robot's map. Positions are from the maze's south-west corner.
type Surveyor { x: Int, y: Int, turned: Int = 0, lit: Set<Slot> = Set() }

fn Surveyor.new(start: Cell) -> Surveyor {
  Surveyor { x: middle_of(column_of(start)), y: middle_of(row_of(start)) }
}

fn middle_of(column_or_row: Int) -> Int { column_or_row * cell_length + cell_length / 2 }

table direction(heading: Heading) -> (Int, Int) {
  :north => (0, 1)
  :east  => (1, 0)
  :south => (0, -1)
  :west  => (-1, 0)
}

fn Surveyor.heading(self, quarters_right: Int) -> Heading {
  Heading.all[(@turned.floor_div(quarter_turn) + quarters_right).floor_mod(4)]
}

fn Surveyor.follow(edit self, step: Step) {
  (east, north) = direction(@heading(0))
  forward = (step.wheels.left + step.wheels.right) / 2
  @x += east * forward
  @y += north * forward
  @turned += (step.wheels.left - step.wheels.right) / 2
}

// On the line between two cells, it's still in the one that it's leaving.
fn Surveyor.cell(self) -> Cell {
  (east, north) = direction(@heading(0))
  cell_at((2 * @x - east) / (2 * cell_length), (2 * @y - north) / (2 * cell_length))
}

fn Surveyor.cast_beams(edit self, maze: Maze, range: Int) {
  if @turned % quarter_turn != 0 { return }

  for quarters_right in -1..=1 {
    side = @heading(quarters_right)
    (east, north) = direction(side)
    var cell = @cell()
    while maze.grid.edge(cell, side) is some(edge) {
      to_middle = east * (middle_of(column_of(cell)) - @x) + north * (middle_of(row_of(cell)) - @y)
      if to_middle + cell_length / 2 > range * millimeter { break }
      @lit.add(edge.slot)
      if maze.walls[edge.slot] { break }
      cell = edge.to
    }
  }
}

// All that the robot does in a trial, and the walls that its beams fall on while it explores.
data Survey { steps: List<(Step, Stage)>, lit: Set<Slot> }

fn survey(maze: Maze, settings: Settings) -> Survey {
  var rig = Rig.new(maze, settings), surveyor = Surveyor.new(maze.start)
  var steps = List<(Step, Stage)>()
  while not rig.robot.is_over() {
    if rig.robot.stage() is not :racing { surveyor.cast_beams(maze, settings.range) }
    step = rig.tick()
    surveyor.follow(step)
    steps.push((step, rig.robot.stage()))

    // A map that learned of a wall before a beam got there would fail here.
    expect known_count(rig.robot.map) == surveyor.lit.size
    expect surveyor.cell() == rig.body.cell
  }

  for slot in surveyor.lit {
    expect rig.robot.map.at(slot) == if maze.walls[slot] { :closed } else { :open }
  }

  Survey { steps, lit: surveyor.lit }
}

fn known_count(map: WallMap) -> Int {
  var count = 0
  for slot in 0..max_slots { count += Int(map.at(slot) is not :unknown) }
  count
}

test "it knows just the walls that a beam has reached, and the rest make no difference" (
  recipe: Recipe,
  hardware: Hardware,
  seconds: ShortLimit?,
) {
  set_time_limit(120s)
  maze = recipe.maze()
  settings = hardware.settings(each(:seconds(0), limit_of(seconds)))
  surveyed = survey(maze, settings)

  var altered = copy maze
  for slot in 0..max_slots {
    if not surveyed.lit.has(slot) { altered.walls[slot] = not maze.walls[slot] }
  }

  expect survey(altered, settings) == surveyed
}
