// Counting cells, for proofs.
import ./grid { Cell, max_cells }

pub spec fn count_cells(test: fn(Cell) -> Bool) -> Int {
  claim 0 <= result <= max_cells

  range_list(0, max_cells).count(at => test(u8.wrap(at)))
}

pub proof fn fewer_cells(some_cells: fn(Cell) -> Bool, more_cells: fn(Cell) -> Bool, extra: Cell) {
  require every cell: Cell {
    if some_cells(cell) { more_cells(cell) }
  }

  claim count_cells(some_cells) + Int(more_cells(extra) and not some_cells(extra))
    <= count_cells(more_cells)

  fewer(max_cells, at => some_cells(u8.wrap(at)), at => more_cells(u8.wrap(at)), extra)
}

pub proof fn fewer(end: Int, some_of: fn(Int) -> Bool, more_of: fn(Int) -> Bool, extra: Int) {
  require every at in 0..end {
    if some_of(at) { more_of(at) }
  }

  claim range_list(0, end).count(some_of)
      + Int(0 <= extra < end and more_of(extra) and not some_of(extra))
    <= range_list(0, end).count(more_of)
  decreases max(end, 0)

  if end > 0 { fewer(end - 1, some_of, more_of, extra) }
}
