// A flood-fill map of how many steps each cell is from a target, which is repaired a cell at a
// time.
//
// A wall that hasn't been seen counts as open, so a new wall can only make distances longer. The
// usual repair raises a cell to one more than its lowest neighbor, but then a dead end climbs two
// steps a pass, and a sealed one never stops. So this repair has two stages. It first drains every
// cell that has lost its way down, and then floods the dry cells again from their shore.
part proofs/flood

import ./cell_set { CellSet }
import ./cell_table {
  CellTable, blank_table, cells_below, changed_cells, more_are_below, one_change, total, unreached,
}
import ./counting { count_cells, fewer_cells }
import ./grid { Cell, Heading, Walk, max_cells }
import ./wall_map { WallMap, exits_go_both_ways, known_steps_are_possible }
import ./wiring { Sighting }

// The distance of a cell that the flood hasn't reached.
const dry = unreached

pub type Flood {
  pub readonly distances: CellTable,
  doubted: CellSet,    // These may have lost their way down.
  spreading: CellSet,  // These may be too far above or below a neighbor.
  latest: Cell = 0,    // The cell that was repaired last.
}

// Whatever is wrong with the distances is waiting for repair.
pub spec fn Flood.is_sound(self, map: WallMap, targets: CellSet) -> Bool {
  @covers(targets) and @is_smooth(map) and @is_supported(map)
}

spec fn Flood.covers(self, targets: CellSet) -> Bool {
  every cell: Cell { targets.has(cell) == (@distances[cell] == 0) }
}

// Neighbors differ by one at most, unless one of them is spreading.
spec fn Flood.is_smooth(self, map: WallMap) -> Bool {
  every cell: Cell {
    every heading: Heading {
      if map.possible_exit(cell, heading) is some(next)
          and @distances[cell] > @distances[next] + 1 {
        @spreading.has(next) or @spreading.has(cell)
      }
    }
  }
}

// A wet cell is a target or has a lower neighbor, unless it's in doubt.
spec fn Flood.is_supported(self, map: WallMap) -> Bool {
  every cell: Cell {
    if 0 < @distances[cell] < dry and not @doubted.has(cell) {
      any heading: Heading { @leads_down(map, cell, heading) }
    }
  }
}

pub spec fn Flood.leads_down(self, map: WallMap, cell: Cell, heading: Heading) -> Bool {
  map.possible_exit(cell, heading) is some(next) and @distances[next] < @distances[cell]
}

pub fn Flood.new(targets: CellSet) -> Flood {
  claim every map: WallMap { result.is_sound(map, targets) }

  Flood { distances: blank_table(targets), doubted: CellSet.new(), spreading: targets }
}

// Until the flood has settled, its distances may be wrong.
pub fn Flood.is_settled(self) -> Bool { @doubted.is_empty() and @spreading.is_empty() }

// Returns none if the flood doesn't reach the cell.
pub fn Flood.distance(self, cell: Cell) -> u16? {
  if @distances[cell] == dry { none } else { @distances[cell] }
}

// Whether it has settled without reaching the cell, which is then walled off from the targets.
pub fn Flood.has_missed(self, cell: Cell) -> Bool { @is_settled() and @distance(cell) is none }

// Puts a sighting on the map. Of the two cells beside a new wall, only the higher can have been
// relying on the way through.
pub fn Flood.record(edit self, edit map: WallMap, sighting: Sighting) {
  claim map.has_learned(old map, sighting)
  claim @distances == old @distances
  claim if map == old map { self == old self }
  claim every targets: CellSet {
    if (old self).is_sound(old map, targets) { @is_sound(map, targets) }
  }

  cell = sighting.cell
  edge = map.grid.edge(cell, sighting.side) else return
  is_news = map.record(edge.slot, sighting.is_wall)
  if not (is_news and sighting.is_wall) { return }

  if @distances[edge.to] < @distances[cell] < dry { @doubted.add(cell) }
  if @distances[cell] < @distances[edge.to] < dry { @doubted.add(edge.to) }
}

// Repairs one cell, by looking at its four neighbors. Returns false if there was nothing to do.
pub fn Flood.repair_one(edit self, map: WallMap) -> Bool {
  claim every targets: CellSet {
    if (old self).is_sound(map, targets) { @is_sound(map, targets) }
  }

  claim changed_cells(old @distances, @distances) <= Int(result)

  // It settles in the end, and then stays as it is.
  claim result == not (old self).is_settled()
  claim if result { @work_left(map) < (old self).work_left(map) } else { self == old self }

  if @doubted.next_from(@latest) is some(cell) {
    @latest = cell
    @review(map, cell)
    proof one_change(old @distances, @distances, cell)
  } else if @spreading.next_from(@latest) is some(cell) {
    @latest = cell
    @spread(map, cell)
    proof one_change(old @distances, @distances, cell)
  } else {
    return false
  }

  true
}

// Returns a heading toward a lower neighbor, with as little turning from `facing` as possible.
pub fn Flood.way_down(self, map: WallMap, cell: Cell, facing: Heading) -> Heading? {
  claim if result is some(heading) {
    @leads_down(map, cell, heading)
  } else {
    every heading: Heading { not @leads_down(map, cell, heading) }
  }

  claim if @leads_down(map, cell, facing) { result == facing }

  for heading in [facing, facing.right, facing.left, facing.back] {
    if map.possible_exit(cell, heading) is some(next) and @distances[next] < @distances[cell] {
      return heading
    }
  }

  none
}

// Drains the cell if it has no way down. Its higher neighbors are then in doubt too, and any
// neighbor that stays wet may be the one to fill it again.
fn Flood.review(edit self, map: WallMap, cell: Cell) {
  proved require @doubted.has(cell)
  claim @work_left(map) < (old self).work_left(map) by {
    review_is_progress(old self, self, map, cell)
  }

  claim every other: Cell { other == cell or @distances[other] == old @distances[other] }
  claim (@distances[cell] == 0) == (old @distances[cell] == 0)
  claim if (old self).is_smooth(map) { @is_smooth(map) }
  claim if (old self).is_supported(map) { @is_supported(map) }

  proof exits_go_both_ways(map, cell)
  @doubted.remove(cell)
  distance = @distances[cell]
  if distance == 0 or @way_down(map, cell, :north) is not none { return }

  @distances[cell] = dry
  @spreading.remove(cell)
  for heading in Heading.all {
    next = map.possible_exit(cell, heading) else continue
    if @distances[next] == dry { continue }
    if @distances[next] > distance { @doubted.add(next) }
    @spreading.add(next)
  }
}

// Lowers the cell to one more than its lowest neighbor. Any neighbor that it could lower in turn
// has to wait for a repair of its own, since the allowance counts cells.
fn Flood.spread(edit self, map: WallMap, cell: Cell) {
  proved require @doubted.is_empty(), @spreading.has(cell)
  claim @work_left(map) < (old self).work_left(map) by {
    spread_is_progress(old self, self, map, cell)
  }

  claim every other: Cell { other == cell or @distances[other] == old @distances[other] }
  claim (@distances[cell] == 0) == (old @distances[cell] == 0)
  claim if (old self).is_smooth(map) { @is_smooth(map) }
  claim if (old self).is_supported(map) { @is_supported(map) }

  proof exits_go_both_ways(map, cell)
  @spreading.remove(cell)
  for heading in Heading.all {
    next = map.possible_exit(cell, heading) else continue
    if @is_too_high(cell, next) { @distances[cell] = @distances[next] + 1 }
  }

  for heading in Heading.all {
    next = map.possible_exit(cell, heading) else continue
    if @is_too_high(next, cell) { @spreading.add(next) }
  }
}

fn Flood.is_too_high(self, cell: Cell, neighbor: Cell) -> Bool {
  @distances[cell] > Int(@distances[neighbor]) + 1
}
