// Mazes and plain models that the tests share.
import random
import ./cell_set { CellSet }
import ./drive { ticks_to_roll }
import ./grid { Cell, Grid, Heading, cell_at, max_cells, max_slots }
import ./maze { Maze }
import ./search_limit { SearchLimit, Seconds }
import ./settings { Margin, Settings }
import ./units { Acceleration, cell_length, quarter_turn }
import ./wall_map { WallMap }

pub type Percent = Int where 0 <= it <= 100

// A recipe for a maze. It begins as a tree of passages, in which every cell can be reached, and
// then has some of its walls knocked out and some of its passages blocked.
pub data Recipe { grid: Grid, seed: u64, opened: Percent, blocked: Percent, has_two_goals: Bool }

// In a maze with no more cells than goals, the start is a goal too. The robot copes, but there's no
// race to time, and a maze file can't say it. These are all the other recipes.
pub type RaceRecipe = Recipe where Int(it.grid.width) * it.grid.height > it.goal_count()

pub fn Recipe.goal_count(self) -> Size {
  if @has_two_goals { 2 } else { 1 }
}

pub fn Recipe.maze(self) -> Maze {
  var rng = random.new(@seed), walls = [true; max_slots]
  var path: List<Cell> = [cell_at(0, 0)], seen = Set.of(path)
  while path.last() is some(cell) {
    ways = Heading.all.filter_map(heading => @grid.edge(cell, heading))
    if rng.choice(ways.filter(edge => not seen.has(edge.to))) is some(edge) {
      walls[edge.slot] = false
      seen.add(edge.to)
      path.push(edge.to)
    } else {
      _ = path.pop()
    }
  }

  // Blocking is kept rare, since each blocked passage cuts the tree in two.
  for edit is_wall in walls {
    is_wall = if is_wall { rng.below(100) >= @opened } else { rng.below(1000) < @blocked }
  }

  var cells = cells_of(@grid), goals = CellSet.new()
  rng.shuffle(edit cells)
  for cell in cells.last_items(@goal_count()) { goals.add(cell) }
  Maze { grid: @grid, walls, start: cells[0], goals }
}

// Writes a maze file, for the maze of a RaceRecipe.
pub fn file_of(maze: Maze) -> Text {
  var text = "o{"---o".repeat(maze.grid.width)}\n"
  for row in reverse 0..Int(maze.grid.height) {
    var cells = "|", posts = "o"
    for column in 0..Int(maze.grid.width) {
      cell = cell_at(column, row)
      cells.add(
        if cell == maze.start { " S " } else if maze.goals.has(cell) { " G " } else { "   " }
      )
      cells.add(if maze.exit(cell, :east) is none { "|" } else { " " })
      posts.add(if maze.exit(cell, :south) is none { "---o" } else { "   o" })
    }

    text.add("{cells}\n{posts}\n")
  }

  text
}

// A small maze is searched in seconds, so a limit that matters is short.
pub type ShortLimit = Seconds where it <= 60

pub fn limit_of(seconds: ShortLimit?) -> SearchLimit {
  if seconds is some(count) { :seconds(count) } else { :unlimited }
}

// A small maze has only a few seconds to gain, so a margin that matters is small.
pub type SmallMargin = Margin where it <= 300

// A robot's motors, sensors and processor. Generated numbers are mostly huge or tiny, so these keep
// to the range where they matter.
pub data Hardware { acceleration: Acceleration, range: u8, allowance: u8 }

pub fn Hardware.settings(
  self,
  search_limit: SearchLimit = :seconds(0),
  margin: Margin = 0,
) -> Settings {
  Settings {
    acceleration: @acceleration,
    range: 90 + 10 * Int(@range),
    allowance: 1 + Int(@allowance),
    search_limit,
    margin,
  }
}

pub fn cells_of(grid: Grid) -> List<Cell> {
  var cells = List<Cell>()
  for row in 0..Int(grid.height) {
    for column in 0..Int(grid.width) { cells.push(cell_at(column, row)) }
  }

  cells
}

// A breadth-first search of the real maze, from its goals.
pub fn plain_distances(maze: Maze) -> Map<Cell, Int> {
  var distances = Map<Cell, Int>(), queue = Deque<(Cell, Int)>()
  for cell in 0..max_cells {
    if maze.goals.has(u8(cell)) { queue.push_back((u8(cell), 0)) }
  }

  while queue.pop_front() is some((cell, distance)) {
    if distances.has(cell) { continue }
    distances[cell] = distance
    for heading in Heading.all {
      if maze.exit(cell, heading) is some(next) { queue.push_back((next, distance + 1)) }
    }
  }

  distances
}

pub fn has_a_plain_way(maze: Maze) -> Bool { plain_distances(maze).has(maze.start) }

// Dijkstra's search over every cell and heading, with turns and straights as separate moves. The
// robot may face any way before the clock starts.
fn plain_time(maze: Maze, acceleration: Acceleration, exit: fn(Cell, Heading) -> Cell?) -> Int? {
  var queue = Heap<(Int, Cell, Heading)>(), done = Set<(Cell, Heading)>()
  for heading in Heading.all { queue.push((0, maze.start, heading), (a, b) => a.0 < b.0) }
  while queue.pop((a, b) => a.0 < b.0) is some((time, cell, heading)) {
    if maze.goals.has(cell) { return time }
    if done.has((cell, heading)) { continue }
    done.add((cell, heading))

    for (turned, quarters) in [(heading.left, 1), (heading.right, 1), (heading.back, 2)] {
      ticks = ticks_to_roll(u32(quarters * quarter_turn), acceleration)
      queue.push((time + ticks, cell, turned), (a, b) => a.0 < b.0)
    }

    var at = cell, length: u32 = 0
    while exit(at, heading) is some(next) {
      at = next
      length += cell_length
      queue.push((time + ticks_to_roll(length, acceleration), at, heading), (a, b) => a.0 < b.0)
    }
  }

  none
}

// The quickest timed run in the real maze.
pub fn plain_best_time(maze: Maze, acceleration: Acceleration) -> Int? {
  plain_time(maze, acceleration, (cell, side) => maze.exit(cell, side))
}

// The quickest through passages that the map knows.
pub fn plain_known_time(maze: Maze, acceleration: Acceleration, map: WallMap) -> Int? {
  plain_time(maze, acceleration, (cell, side) => map.known_exit(cell, side))
}

// The quickest if every wall that the map doesn't have is a gap.
pub fn plain_hoped_time(maze: Maze, acceleration: Acceleration, map: WallMap) -> Int? {
  plain_time(maze, acceleration, (cell, side) => map.possible_exit(cell, side))
}

// The same, but by way of these cells alone.
pub fn plain_hoped_time_along(
  cells: CellSet,
  maze: Maze,
  acceleration: Acceleration,
  map: WallMap,
) -> Int? {
  plain_time(maze, acceleration, (cell, side) => {
    if cells.has(cell) { map.possible_exit(cell, side) } else { none }
  })
}
