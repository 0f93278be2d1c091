test "a corner has two neighbors" {
  grid = Grid { width: 3, height: 2 }
  expect Heading.all.filter_map(heading => grid.edge(cell_at(0, 0), heading)?.to)
    == [cell_at(0, 1), cell_at(1, 0)]
  expect Heading.all.filter_map(heading => grid.edge(cell_at(2, 1), heading)?.to)
    == [cell_at(2, 0), cell_at(1, 1)]
}

test "every inner wall has a slot of its own" (grid: Grid) {
  var slots = Set<Int>()
  for cell in 0..max_cells {
    for heading in Heading.all {
      if grid.edge(u8(cell), heading) is some(edge) { slots.add(edge.slot) }
    }
  }

  (width, height) = (Int(grid.width), Int(grid.height))
  expect slots.size == (width - 1) * height + width * (height - 1)
}
