// What the robot knows of the walls, at two bits each.
part proofs/wall_map

import ./cell_set { CellSet }
import ./counting { fewer }
import ./grid {
  Cell, Grid, Heading, Slot, Walk, a_step_goes_along, cells_ahead, is_straight, max_slots,
}
import ./wiring { Sighting }

pub type Wall = unknown | open | closed

const slots_per_byte = 4
const known_bit: u8 = 0b01
const closed_bit: u8 = 0b10
const known_bits: u8 = 0b01_01_01_01

pub type WallMap { pub readonly grid: Grid, bits: [u8; max_slots / slots_per_byte] }

pub fn WallMap.new(grid: Grid) -> WallMap {
  claim result.grid == grid
  claim every slot: Slot { result.at(slot) is :unknown }

  WallMap { grid, bits: [0; max_slots / slots_per_byte] }
}

pub fn WallMap.at(self, slot: Slot) -> Wall {
  pair = @bits[slot / slots_per_byte] >> shift_of(slot)
  if pair & known_bit == 0 { :unknown } else if pair & closed_bit == 0 { :open } else { :closed }
}

// Records a wall or a gap, and returns whether that's news. What's known already is never changed.
pub fn WallMap.record(edit self, slot: Slot, is_wall: Bool) -> Bool {
  claim result == ((old self).at(slot) is :unknown)
  claim if result {
    @at(slot) == if is_wall { Wall.closed } else { Wall.open }
  } else {
    self == old self
  }

  claim every other: Slot { other == slot or @at(other) == (old self).at(other) }
  claim @grid == old @grid

  if @at(slot) is not :unknown { return false }
  pair = if is_wall { known_bit | closed_bit } else { known_bit }
  at = slot / slots_per_byte
  @bits[at] = (@bits[at] & ~(closed_bit << shift_of(slot))) | (pair << shift_of(slot))
  true
}

// Returns the map as it would be if every wall that hasn't been sensed were a gap. Its known exits
// are this map's possible ones. It's for the route planner, which follows only known exits, so that
// one planner and one proof serve for both the known route and the hoped-for one.
pub fn WallMap.hopeful(self) -> WallMap {
  claim result.grid == @grid
  claim every slot: Slot {
    result.at(slot) == if @at(slot) is :closed { Wall.closed } else { Wall.open }
  }

  claim every cell: Cell {
    every heading: Heading {
      result.known_exit(cell, heading) == @possible_exit(cell, heading)
    }
  }

  var bits = @bits
  for at in 0..bits.size { bits[at] = with_gaps(@bits[at]) }
  WallMap { grid: @grid, bits }
}

// Makes all four of a byte's walls known, and closed only if they were known to be.
fn with_gaps(byte: u8) -> u8 { known_bits | (byte & ((byte & known_bits) << 1)) }

// Whether this is the map `before` with one sighting added, if that was news.
pub spec fn WallMap.has_learned(self, before: WallMap, sighting: Sighting) -> Bool {
  if before.grid.edge(sighting.cell, sighting.side) is some(edge)
      and before.at(edge.slot) is :unknown {
    @grid == before.grid
      and @at(edge.slot) == (if sighting.is_wall { Wall.closed } else { Wall.open })
      and every slot: Slot { slot == edge.slot or @at(slot) == before.at(slot) }
  } else {
    self == before
  }
}

pub fn WallMap.knows(self, cell: Cell, side: Heading) -> Bool {
  edge = @grid.edge(cell, side) else return true
  @at(edge.slot) is not :unknown
}

pub spec fn WallMap.unknown_count(self) -> Int {
  claim result >= 0

  range_list(0, max_slots).count(slot => @at(slot.clamp(0, max_slots - 1)) is :unknown)
}

// Returns the next cell, unless a wall is known to be in the way. Exploring plans by these.
// It's `hopeful().known_exit` without the copy of the map, which the flood would otherwise make for
// each repair.
pub fn WallMap.possible_exit(self, cell: Cell, heading: Heading) -> Cell? {
  edge = try @grid.edge(cell, heading)
  if @at(edge.slot) is :closed { none } else { edge.to }
}

// Returns the next cell, if the way is known to be open. The robot only ever drives through these.
pub fn WallMap.known_exit(self, cell: Cell, heading: Heading) -> Cell? {
  edge = try @grid.edge(cell, heading)
  if @at(edge.slot) is :open { edge.to } else { none }
}

// Whether every passage that's known to be open on the other map is so on this one.
pub spec fn WallMap.has_the_gaps_of(self, other: WallMap) -> Bool {
  @grid == other.grid and every slot: Slot {
    if other.at(slot) is :open { @at(slot) is :open }
  }
}

// Whether there's a straight run from one cell to another, all known to be open.
pub spec fn WallMap.is_clear(self, from: Cell, to: Cell, heading: Heading) -> Bool {
  is_straight(from, to, heading, cell => @known_exit(cell, heading) is not none)
}

// Where some steps end, unless one of them meets a known wall.
pub spec fn WallMap.possible_end(self, from: Cell, steps: [Heading]) -> Cell? {
  heading = steps.first() else return from
  @possible_end(try @possible_exit(from, heading), steps[1..])
}

// Whether the known walls alone cut a cell off from every target.
pub spec fn WallMap.cuts_off(self, from: Cell, targets: CellSet) -> Bool {
  every walk: Walk {
    not (@possible_end(from, walk.steps) is some(end) and targets.has(end))
  }
}

// Where some steps end, if each of them is known to be open.
pub spec fn WallMap.known_end(self, from: Cell, steps: [Heading]) -> Cell? {
  heading = steps.first() else return from
  @known_end(try @known_exit(from, heading), steps[1..])
}

// Whether passages that are known to be open lead from a cell to a target.
pub spec fn WallMap.leads_to(self, from: Cell, targets: CellSet) -> Bool {
  any walk: Walk {
    @known_end(from, walk.steps) is some(end) and targets.has(end)
  }
}

fn shift_of(slot: Slot) -> Int { 2 * (slot % slots_per_byte) }
