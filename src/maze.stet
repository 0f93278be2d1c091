// The real maze, and the usual micromouse text format for it. North is up:
//
//   o---o---o
//   | G     |
//   o---o   o
//   | S     |
//   o---o---o

import ./cell_set { CellSet }
import ./grid { Cell, Grid, Heading, Side, Walk, cell_at, is_straight, max_slots }

pub data Maze { grid: Grid, walls: [Bool; max_slots], start: Cell, goals: CellSet }

// Returns the cell that a step leads to, or none if a wall is in the way.
pub fn Maze.exit(self, cell: Cell, heading: Heading) -> Cell? {
  edge = try @grid.edge(cell, heading)
  if @walls[edge.slot] { none } else { edge.to }
}

// Whether there's a straight run from one cell to another, with no wall in it.
pub spec fn Maze.is_clear(self, from: Cell, to: Cell, heading: Heading) -> Bool {
  is_straight(from, to, heading, cell => @exit(cell, heading) is not none)
}

// Where some steps end, unless one of them meets a wall.
pub spec fn Maze.end_of(self, from: Cell, steps: [Heading]) -> Cell? {
  heading = steps.first() else return from
  @end_of(try @exit(from, heading), steps[1..])
}

pub spec fn Maze.has_no_solution(self) -> Bool {
  every walk: Walk {
    not (@end_of(@start, walk.steps) is some(end) and @goals.has(end))
  }
}

pub table Problem | message: Str {
  bad_width       | "expected a top wall such as o---o---o, of 1 to 16 cells"
  bad_height      | "expected 1 to 16 rows of cells, each with a line of posts above and below"
  bad_length      | "this line isn't as long as the first"
  bad_post        | "expected a post, which is 'o' or '+'"
  bad_wall        | "expected a wall or a gap"
  open_outer_wall | "the outer wall has a gap"
  bad_mark        | "expected a cell that's blank, or has S or G in its middle"
  second_start    | "there's already a start"
  no_start        | "no cell is marked S, for the start"
  no_goal         | "no cell is marked G, for the goal"
}

// The place is a line and a column, counted from 1. A problem with the whole maze has none.
pub data BadMaze { problem: Problem, place: (Int, Int)? = none }

BadMaze is Shown {
  fn text(self) -> Text {
    (line, column) = @place else return @problem.message
    "line {line}, column {column}: {@problem.message}"
  }
}

// A byte for each character, so that an index is a column. Any that isn't ASCII becomes a '?'.
type Line = List<u8>

pub fn parse(text: Str) -> Maze fails BadMaze {
  lines = lines_of(text)
  grid = measure(lines)
  (width, height) = (Int(grid.width), Int(grid.height))
  for y, line in lines {
    // Space may follow the east wall, or be a gap in it.
    if not (line.trim_end().size <= 4 * width + 1 <= line.size) { fail bad(:bad_length, y, 0) }
  }

  var walls = [false; max_slots], start: Cell? = none, goals = CellSet.new()
  for row in reverse 0..height {
    for column in 0..width {
      cell = cell_at(column, row)
      (y, x) = (2 * (height - 1 - row) + 1, 4 * column + 2)  // The middle of the cell.
      check_posts(lines, y, x)
      for heading in Heading.all {
        is_wall = read_wall(lines, y, x, heading, is_outer: grid.edge(cell, heading) is none)
        if grid.edge(cell, heading) is some(edge) { walls[edge.slot] = is_wall }
      }

      match lines[y][x - 1..x + 2] {
        [' ', ' ', ' '] => {}
        [' ', 'G', ' '] => goals.add(cell)
        [' ', 'S', ' '] if start is none => start = cell
        [' ', 'S', ' '] => fail bad(:second_start, y, x)
        else => fail bad(:bad_mark, y, x - 1)
      }
    }
  }

  if goals.is_empty() { fail BadMaze { problem: :no_goal } }
  Maze { grid, walls, start: start else fail BadMaze { problem: :no_start }, goals }
}

// Returns the lines up to the last that isn't blank.
fn lines_of(text: Str) -> List<Line> {
  var lines = text.lines()
  while lines.last()?.is_blank() == true { _ = lines.pop() }
  lines.map(line => line.char_list()
    .map(char => if Int(char) < 128 { u8(Int(char)) } else { u8('?') }))
}

fn measure(lines: [Line]) -> Grid fails BadMaze {
  claim if succeeds { lines.size == 2 * result.height + 1 }

  top = lines.first()?.trim_end() else fail bad(:bad_width, 0, 0)
  if top.size % 4 != 1 { fail bad(:bad_width, 0, 0) }
  width = Side.of(top.size / 4) else fail bad(:bad_width, 0, 0)
  if lines.size % 2 != 1 { fail BadMaze { problem: :bad_height } }
  height = Side.of(lines.size / 2) else fail BadMaze { problem: :bad_height }
  Grid { width, height }
}

// Checks the four corners of the cell whose middle is at byte x of line y.
fn check_posts(lines: [Line], y: Int, x: Int) fails BadMaze {
  for (line, at) in [(y - 1, x - 2), (y - 1, x + 2), (y + 1, x - 2), (y + 1, x + 2)] {
    if lines[line][at] is not 'o' | '+' { fail bad(:bad_post, line, at) }
  }
}

// Returns whether a wall is drawn on one side of the cell whose middle is at byte x of line y.
fn read_wall(lines: [Line], y: Int, x: Int, side: Heading, is_outer: Bool) -> Bool fails BadMaze {
  (line, at, wall) = match side {
    :north => (y - 1, x - 1, "---")
    :east => (y, x + 2, "|")
    :south => (y + 1, x - 1, "---")
    :west => (y, x - 2, "|")
  }

  drawn = lines[line][at..at + wall.size]
  if drawn == wall.bytes { return true }
  if drawn.any(byte => byte != ' ') { fail bad(:bad_wall, line, at) }
  if is_outer { fail bad(:open_outer_wall, line, at) }
  false
}

fn bad(problem: Problem, y: Size, x: Size) -> BadMaze { BadMaze { problem, place: (y + 1, x + 1) } }
