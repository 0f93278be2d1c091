test "matches a plain set" (added: List<Cell>, removed: List<Cell>, start: Cell) {
  var cells = CellSet.new()
  for cell in added { cells.add(cell) }
  for cell in removed { cells.remove(cell) }

  members = added.filter(cell => not removed.has(cell))
  for cell in 0..max_cells { expect cells.has(u8(cell)) == members.has(u8(cell)) }
  expect cells.is_empty() == members.is_empty()
  expect cells.next_from(start) == (members.filter(cell => cell >= start).min() else members.min())
}
