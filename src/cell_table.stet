// A number for each cell, which is how both planners keep their plan. A target has 0.
import ./cell_set { CellSet }
import ./counting { count_cells, fewer_cells }
import ./grid { Cell, max_cells }

pub type CellTable = [u16; max_cells]

// The number of a cell that the plan hasn't reached.
pub const unreached: u16 = 0xffff

// The table that every plan starts from.
pub fn blank_table(targets: CellSet) -> CellTable {
  claim every cell: Cell {
    result[cell] == if targets.has(cell) { 0 } else { unreached }
  }

  var numbers = [unreached; max_cells]
  for cell in 0..max_cells {
    if targets.has(u8(cell)) { numbers[cell] = 0 }
  }

  numbers
}

pub spec fn changed_cells(before: CellTable, after: CellTable) -> Int {
  range_list(0, max_cells).count(cell => before[cell] != after[cell])
}

pub proof fn changes_add_up(first: CellTable, second: CellTable, third: CellTable) {
  claim changed_cells(first, third) <= changed_cells(first, second) + changed_cells(second, third)
}

pub proof fn one_change(before: CellTable, after: CellTable, cell: Cell) {
  require every other: Cell { other == cell or after[other] == before[other] }
  claim changed_cells(before, after) <= 1
}

pub spec fn cells_below(numbers: CellTable, level: Int) -> Int {
  claim 0 <= result <= max_cells

  count_cells(cell => numbers[cell] < level)
}

pub proof fn more_are_below(numbers: CellTable, cell: Cell, level: Int) {
  require numbers[cell] < level
  claim cells_below(numbers, numbers[cell]) < cells_below(numbers, level)

  fewer_cells(other => numbers[other] < numbers[cell], other => numbers[other] < level, cell)
}

pub spec fn total(numbers: CellTable) -> Int {
  claim result >= 0

  numbers.sum()
}

pub proof fn total_falls(before: CellTable, after: CellTable, cell: Cell) {
  require every other: Cell { other == cell or after[other] == before[other] }
  claim total(after) - after[cell] == total(before) - before[cell]
}
