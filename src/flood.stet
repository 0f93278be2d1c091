// A flood-fill map of how many steps each cell is from a target, which is repaired a cell at a
// time.
//
// A wall that hasn't been seen counts as open, so a new wall can only make distances longer. The
// usual repair raises a cell to one more than its lowest neighbor, but then a dead end climbs two
// steps a pass, and a sealed one never stops. So this repair has two stages. It first drains every
// cell that has lost its way down, and then floods the dry cells again from their shore.
import ./cell_set { CellSet }
import ./cell_table { CellTable, blank_table, changed_cells, one_change, unreached }
import ./grid { Cell, Heading }
import ./wall_map { WallMap }

// The distance of a cell that the flood hasn't reached.
const dry = unreached

pub type Flood {
  pub readonly distances: CellTable,
  doubted: CellSet,    // These may have lost their way down.
  spreading: CellSet,  // These may be too far above or below a neighbor.
  latest: Cell = 0,    // The cell that was repaired last.
}

// The flood covers the targets, and wherever a dry cell has a wet neighbor, one of them is
// spreading.
pub spec fn Flood.is_sound(self, map: WallMap, targets: CellSet) -> Bool {
  @covers(targets) and @has_no_gaps(map)
}

spec fn Flood.covers(self, targets: CellSet) -> Bool {
  every cell: Cell {
    if targets.has(cell) { @distances[cell] == 0 }
  }
}

spec fn Flood.has_no_gaps(self, map: WallMap) -> Bool {
  every cell: Cell {
    every heading: Heading {
      if @distances[cell] == dry and map.possible_exit(cell, heading) is some(next) {
        @distances[next] == dry or @spreading.has(next) or @spreading.has(cell)
      }
    }
  }
}

pub fn Flood.new(targets: CellSet) -> Flood {
  claim every map: WallMap { result.is_sound(map, targets) }

  Flood { distances: blank_table(targets), doubted: CellSet.new(), spreading: targets }
}

// Until the flood has settled, its distances may be wrong.
pub fn Flood.is_settled(self) -> Bool { @doubted.is_empty() and @spreading.is_empty() }

// Returns none if the flood doesn't reach the cell.
pub fn Flood.distance(self, cell: Cell) -> u16? {
  if @distances[cell] == dry { none } else { @distances[cell] }
}

// Call this when a wall is found between two cells. Only the higher can have been relying on it.
pub fn Flood.note_wall(edit self, one: Cell, other: Cell) {
  claim @distances == old @distances and @spreading == old @spreading

  if @distances[other] < @distances[one] < dry { @doubted.add(one) }
  if @distances[one] < @distances[other] < dry { @doubted.add(other) }
}

// Repairs one cell, by looking at its four neighbors. Returns false if there was nothing to do.
pub fn Flood.repair_one(edit self, map: WallMap) -> Bool {
  claim every targets: CellSet {
    if (old self).is_sound(map, targets) { @is_sound(map, targets) }
  }

  claim changed_cells(old @distances, @distances) <= Int(result)

  if @doubted.next_from(@latest) is some(cell) {
    @latest = cell
    @review(map, cell)
    proof one_change(old @distances, @distances, cell)
  } else if @spreading.next_from(@latest) is some(cell) {
    @latest = cell
    @spread(map, cell)
    proof one_change(old @distances, @distances, cell)
  } else {
    return false
  }

  true
}

// Returns a heading toward a lower neighbor, with as little turning from `facing` as possible.
pub fn Flood.way_down(self, map: WallMap, cell: Cell, facing: Heading) -> Heading? {
  for heading in [facing, facing.right, facing.left, facing.back] {
    if map.possible_exit(cell, heading) is some(next) and @distances[next] < @distances[cell] {
      return heading
    }
  }

  none
}

// A cell that's still dry when the flood has settled has no way to a target.
pub proof fn dry_is_cut_off(flood: Flood, map: WallMap, targets: CellSet, cell: Cell) {
  require flood.is_sound(map, targets), flood.is_settled(), flood.distance(cell) is none
  claim map.cuts_off(cell, targets)

  prove every steps: List<Heading> {
    if map.possible_end(cell, steps) is some(end) { flood.distances[end] == dry }
  } by {
    stays_dry(flood, map, cell, steps)
  }
}

proof fn stays_dry(flood: Flood, map: WallMap, cell: Cell, steps: [Heading]) {
  require flood.has_no_gaps(map), flood.is_settled(), flood.distances[cell] == dry
  claim if map.possible_end(cell, steps) is some(end) { flood.distances[end] == dry }

  if steps.first() is some(heading) and map.possible_exit(cell, heading) is some(next) {
    stays_dry(flood, map, next, steps[1..])
  }
}

// Drains the cell if it has no way down. Its higher neighbors are then in doubt too, and any
// neighbor that stays wet may be the one to fill it again.
fn Flood.review(edit self, map: WallMap, cell: Cell) {
  claim every other: Cell { other == cell or @distances[other] == old @distances[other] }
  claim if (old self).has_no_gaps(map) { @has_no_gaps(map) }
  claim every other: Cell {
    if old @distances[other] == 0 { @distances[other] == 0 }
  }

  @doubted.remove(cell)
  distance = @distances[cell]
  if distance == 0 or @way_down(map, cell, :north) is not none { return }

  @distances[cell] = dry
  @spreading.remove(cell)
  for heading in Heading.all {
    next = map.possible_exit(cell, heading) else continue
    if @distances[next] == dry { continue }
    if @distances[next] > distance { @doubted.add(next) }
    @spreading.add(next)
  }
}

// Lowers the cell to one more than its lowest neighbor. Any neighbor that it could lower in turn
// has to wait for a repair of its own, since the allowance counts cells.
fn Flood.spread(edit self, map: WallMap, cell: Cell) {
  claim every other: Cell { other == cell or @distances[other] == old @distances[other] }
  claim if (old self).has_no_gaps(map) { @has_no_gaps(map) }
  claim every other: Cell {
    if old @distances[other] == 0 { @distances[other] == 0 }
  }

  prove every other: Cell {
    every heading: Heading {
      if map.possible_exit(other, heading) == cell {
        map.possible_exit(cell, heading.back) == other
      }
    }
  }

  @spreading.remove(cell)
  for heading in Heading.all {
    next = map.possible_exit(cell, heading) else continue
    if @distances[next] == dry - 1 { panic("a distance is far longer than any route in the maze") }
    if @is_too_high(cell, next) { @distances[cell] = @distances[next] + 1 }
  }

  if @distances[cell] == dry - 1 { panic("a distance is far longer than any route in the maze") }
  for heading in Heading.all {
    next = map.possible_exit(cell, heading) else continue
    if @is_too_high(next, cell) { @spreading.add(next) }
  }
}

fn Flood.is_too_high(self, cell: Cell, neighbor: Cell) -> Bool {
  @distances[cell] > Int(@distances[neighbor]) + 1
}
