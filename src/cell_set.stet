// A set of cells, at one bit each.
import ./grid { Cell, max_cells }

const word_count = max_cells / 64

pub type CellSet { words: [u64; word_count] }

pub fn CellSet.new() -> CellSet {
  claim every cell: Cell { not result.has(cell) }

  CellSet { words: [0; word_count] }
}

pub fn CellSet.of(cell: Cell) -> CellSet {
  claim every other: Cell { result.has(other) == (other == cell) }

  var cells = CellSet.new()
  cells.add(cell)
  cells
}

pub fn CellSet.has(self, cell: Cell) -> Bool { (@words[cell / 64] >> (cell % 64)) & 1 == 1 }

pub fn CellSet.add(edit self, cell: Cell) {
  claim every other: Cell { @has(other) == (other == cell or (old self).has(other)) }

  @words[cell / 64] |= u64(1) << (cell % 64)
}

pub fn CellSet.remove(edit self, cell: Cell) {
  claim every other: Cell { @has(other) == (other != cell and (old self).has(other)) }

  @words[cell / 64] &= ~(u64(1) << (cell % 64))
}

pub fn CellSet.is_empty(self) -> Bool {
  claim if result {
    every cell: Cell { not @has(cell) }
  }

  @words.all(word => word == 0)
}

// Returns the first member from `start` on, going round to cell 0 after the last. A caller that
// starts from its previous answer takes the members in turn, so that none is kept waiting.
pub fn CellSet.next_from(self, start: Cell) -> Cell? {
  claim if result is some(cell) { @has(cell) and not @is_empty() } else { @is_empty() }

  first = Int(start) / 64
  rest = @words[first] >> (start % 64)
  proof lowest_bit_is_set(@words[first], start % 64)
  if rest != 0 { return u8(Int(start) + rest.trailing_zeros()) }

  for ahead in 1..=word_count {
    at = (first + ahead) % word_count
    if @words[at] != 0 { return u8(at * 64 + @words[at].trailing_zeros()) }
  }

  none
}

proof fn lowest_bit_is_set(word: u64, skipped: u8) {
  require skipped < 64
  claim if word >> skipped != 0 {
    skipped + (word >> skipped).trailing_zeros() < 64
      and (word >> (skipped + (word >> skipped).trailing_zeros())) & 1 == 1
  } by bits
}
