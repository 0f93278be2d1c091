// Why the flood settles, and why its distances are right when it has.
part of flood

// A cell that's still dry when the flood has settled has no way to a target.
pub proof fn dry_is_cut_off(flood: Flood, map: WallMap, targets: CellSet, cell: Cell) {
  require flood.is_sound(map, targets), flood.is_settled(), flood.distance(cell) is none
  claim map.cuts_off(cell, targets)

  prove every walk: Walk {
    if map.possible_end(cell, walk.steps) is some(end) { flood.distances[end] == dry }
  } by {
    stays_dry(flood, map, cell, walk.steps)
  }
}

proof fn stays_dry(flood: Flood, map: WallMap, cell: Cell, steps: [Heading]) {
  require flood.is_smooth(map), flood.is_supported(map), flood.is_settled()
  require flood.distances[cell] == dry
  claim if map.possible_end(cell, steps) is some(end) { flood.distances[end] == dry }

  if steps.first() is some(heading) and map.possible_exit(cell, heading) is some(next) {
    if flood.distances[next] != dry { distances_are_short(flood, map, next) }
    stays_dry(flood, map, next, steps[1..])
  }
}

// A settled flood that has reached one cell has reached every cell with a known way to it.
pub proof fn a_known_way_is_wet(
  flood: Flood,
  map: WallMap,
  targets: CellSet,
  from: Cell,
  to: Cell,
) {
  require flood.is_sound(map, targets), flood.is_settled(), map.leads_to(from, CellSet.of(to))
  claim flood.distance(to) is none or flood.distance(from) is not none

  prove every walk: Walk {
    if map.known_end(from, walk.steps) == to and flood.distances[from] == dry {
      flood.distances[to] == dry
    }
  } by {
    known_steps_are_possible(map, from, walk.steps)
    stays_dry(flood, map, from, walk.steps)
  }
}

// A settled flood reaches every cell that its targets might have a way to.
pub proof fn a_hoped_way_is_wet(flood: Flood, map: WallMap, from: Cell, to: Cell) {
  require flood.is_sound(map, CellSet.of(from)), flood.is_settled()
  claim if map.hopeful().leads_to(from, CellSet.of(to)) { flood.distance(to) is not none }

  prove every walk: Walk {
    if map.hopeful().known_end(from, walk.steps) == to { flood.distances[to] != dry }
  } by {
    stays_wet(flood, map, from, walk.steps)
  }
}

proof fn stays_wet(flood: Flood, map: WallMap, cell: Cell, steps: [Heading]) {
  require flood.is_smooth(map), flood.is_supported(map), flood.is_settled()
  require flood.distances[cell] != dry
  claim if map.hopeful().known_end(cell, steps) is some(end) { flood.distances[end] != dry }

  if steps.first() is some(heading) and map.possible_exit(cell, heading) is some(next) {
    distances_are_short(flood, map, cell)
    prove map.possible_exit(next, heading.back) == cell
    stays_wet(flood, map, next, steps[1..])
  }
}

// The way down passes a cell at every lower distance, so no distance can get near `dry`.
proof fn distances_are_short(flood: Flood, map: WallMap, cell: Cell) {
  require flood.is_smooth(map), flood.is_supported(map), flood.is_settled()
  require flood.distances[cell] != dry
  claim flood.distances[cell] <= cells_below(flood.distances, flood.distances[cell]) <= max_cells
  decreases flood.distances[cell]

  if flood.way_down(map, cell, :north) is some(heading)
      and map.possible_exit(cell, heading) is some(next) {
    distances_are_short(flood, map, next)
    more_are_below(flood.distances, next, flood.distances[cell])
  }
}

// A settled flood gives the fewest steps. No route is shorter, and each way down takes one off.
pub proof fn distances_are_exact(
  flood: Flood,
  map: WallMap,
  targets: CellSet,
  cell: Cell,
  steps: [Heading],
) {
  require flood.is_sound(map, targets), flood.is_settled()
  claim if map.possible_end(cell, steps) is some(end) and targets.has(end) {
    flood.distances[cell] <= steps.size
  }

  claim every facing: Heading {
    if flood.distance(cell) is some(distance) and not targets.has(cell) {
      flood.way_down(map, cell, facing) is some(heading)
        and map.possible_exit(cell, heading) is some(next)
        and flood.distances[next] + 1 == distance
    }
  }

  if steps.first() is some(heading) and map.possible_exit(cell, heading) is some(next) {
    distances_are_exact(flood, map, targets, next, steps[1..])
  }
}

// Each repair makes this less. Draining dries a cell or clears a doubt. Spreading lowers a cell, or
// else hands on from a cell that needn't be lowered to some that must be.
pub spec fn Flood.work_left(self, map: WallMap) -> (Int, Int, Int) {
  opaque

  claim result.0 >= 0 and result.1 >= 0 and result.2 >= 0

  if @doubted.is_empty() {
    (0, total(@distances), count_cells(cell => @is_only_handing_on(map, cell)))
  } else {
    (1, count_cells(cell => @distances[cell] != dry), count_cells(cell => @doubted.has(cell)))
  }
}

spec fn Flood.is_only_handing_on(self, map: WallMap, cell: Cell) -> Bool {
  @spreading.has(cell) and every heading: Heading {
    not (map.possible_exit(cell, heading) is some(next) and @is_too_high(cell, next))
  }
}

proof fn review_is_progress(before: Flood, after: Flood, map: WallMap, cell: Cell) {
  require before.doubted.has(cell), not after.doubted.has(cell)
  require every other: Cell {
    other == cell or after.distances[other] == before.distances[other]
  }

  require before.distances[cell] < after.distances[cell] == dry
    or (before.distances[cell] == after.distances[cell] and every other: Cell {
      if after.doubted.has(other) { before.doubted.has(other) }
    })

  claim after.work_left(map) < before.work_left(map)

  fewer_cells(other => after.distances[other] != dry, other => before.distances[other] != dry, cell)
  if before.distances[cell] == after.distances[cell] {
    fewer_cells(other => after.doubted.has(other), other => before.doubted.has(other), cell)
  }
}

proof fn spread_is_progress(before: Flood, after: Flood, map: WallMap, cell: Cell) {
  require before.doubted.is_empty(), after.doubted == before.doubted
  require every other: Cell {
    other == cell or after.distances[other] == before.distances[other]
  }

  require after.distances[cell] < before.distances[cell]
    or (after.distances[cell] == before.distances[cell]
      and before.is_only_handing_on(map, cell)
      and not after.spreading.has(cell)
      and every other: Cell {
        if after.spreading.has(other) and not before.spreading.has(other) {
          after.is_too_high(other, cell)
            and any heading: Heading { map.possible_exit(other, heading) == cell }
        }
      })

  claim after.work_left(map) < before.work_left(map)

  if after.distances[cell] == before.distances[cell] {
    fewer_cells(
      other => after.is_only_handing_on(map, other),
      other => before.is_only_handing_on(map, other),
      cell,
    )
  }
}
