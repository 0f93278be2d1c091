import ./samples { RaceRecipe, cells_of, file_of }

const bend = "o---o---o\n| G     |\no---o   o\n| S     |\no---o---o\n"

test "reads the walls, the start and the goal" {
  maze = parse(bend)
  expect maze.grid == Grid { width: 2, height: 2 }
  expect maze.start == cell_at(0, 0) and maze.goals.next_from(0) == cell_at(0, 1)
  expect Heading.all.map(heading => maze.exit(cell_at(0, 0), heading))
    == [none, cell_at(1, 0), none, none]
  expect Heading.all.map(heading => maze.exit(cell_at(1, 1), heading))
    == [none, none, cell_at(1, 0), cell_at(0, 1)]
}

test "any maze that's written out reads back the same" (recipe: RaceRecipe) {
  maze = recipe.maze()
  parsed = parse(file_of(maze))
  expect parsed.grid == maze.grid and parsed.start == maze.start and parsed.goals == maze.goals
  for cell in cells_of(maze.grid) {
    for side in Heading.all { expect parsed.exit(cell, side) == maze.exit(cell, side) }
  }
}

test "posts may be plus signs, and space at the ends of lines is ignored" {
  expect parse(bend.replace("o", "+").replace("\n", " \r\n") + "\n\n") == parse(bend)
}

test "a mistake is reported with its place" {
  expect parse("") fails BadMaze { problem: :bad_width, place: (1, 1) }
  expect parse("o---o--") fails BadMaze { problem: :bad_width, place: (1, 1) }
  expect parse("o---o") fails BadMaze { problem: :bad_height, place: none }
  expect parse(bend + "|       |") fails BadMaze { problem: :bad_height, place: none }
  expect parse(bend.replace("S     |", "S")) fails BadMaze { problem: :bad_length, place: (4, 1) }
  expect parse(bend.replace("o   o", "o   x")) fails BadMaze { problem: :bad_post, place: (3, 9) }
  expect parse(bend.replace("o   o", "o - o")) fails BadMaze { problem: :bad_wall, place: (3, 6) }
  expect parse(bend.replace("| S", "  S")) fails BadMaze {
    problem: :open_outer_wall,
    place: (4, 1),
  }

  expect parse(bend.replace(" G ", "G  ")) fails BadMaze { problem: :bad_mark, place: (2, 2) }
  expect parse(bend.replace("G", "S")) fails BadMaze { problem: :second_start, place: (4, 3) }
  expect parse(bend.replace("S", " ")) fails BadMaze { problem: :no_start, place: none }
  expect parse(bend.replace("G", " ")) fails BadMaze { problem: :no_goal, place: none }
}

test "a line of the right length isn't blamed for its length" {
  expect parse(bend.replace("S     |", "S      ")) fails BadMaze {
    problem: :open_outer_wall,
    place: (4, 9),
  }

  expect parse(bend.replace("G", "é")) fails BadMaze { problem: :bad_mark, place: (2, 2) }
}

fn empty_room(width: Size, height: Size) -> Text {
  outer = "o{"---o".repeat(width)}\n"
  row = "|{"    ".repeat(width - 1)}   |\no{"   o".repeat(width)}\n"
  "{outer}{row.repeat(height - 1)}| S   G{"    ".repeat(width - 2)} |\n{outer}"
}

test "16 cells a side is the most" {
  expect parse(empty_room(16, 16)).grid == Grid { width: 16, height: 16 }
  expect parse(empty_room(17, 16)) fails BadMaze { problem: :bad_width, .. }
  expect parse(empty_room(16, 17)) fails BadMaze { problem: :bad_height, .. }
}

test "a wrong character is reported at the post, wall or cell that it's in" {
  (y, x) = (each(0..5), each(0..9))
  is_outer = y is 0 | 4 or x is 0 | 8
  wrong = each("?", "é", "─", "🐭", "\t", " ")
  if wrong == " " and not is_outer { return }

  // The top wall sets the width, so without its last post the whole of it is at fault.
  column = if (y, x) == (0, 8) and wrong.is_blank() { 1 } else { x - x % 4 + min(x % 4, 1) + 1 }
  at = 10 * y + x
  _ = parse("{bend[..at]}{wrong}{bend[at + 1..]}") catch e {
    expect e.place == (y + 1, column) and e.problem != :bad_length
    return
  }

  panic("the maze was accepted")
}

test "a stray character anywhere is refused" {
  at = each(0..bend.size)
  expect parse("{bend[..at]}{each("?", "é")}{bend[at + 1..]}") fails BadMaze { .. }
}

test "a maze that's cut short is refused" {
  expect parse(bend[..each(0..bend.size - 1)]) fails BadMaze { .. }
}
