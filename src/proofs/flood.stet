// Why a settled flood's distances are right.
part of flood

// A cell that's still dry when the flood has settled has no way to a target.
pub proof fn dry_is_cut_off(flood: Flood, map: WallMap, targets: CellSet, cell: Cell) {
  require flood.is_sound(map, targets), flood.is_settled(), flood.distance(cell) is none
  claim map.cuts_off(cell, targets)

  prove every steps: List<Heading> {
    if map.possible_end(cell, steps) is some(end) { flood.distances[end] == dry }
  } by {
    stays_dry(flood, map, cell, steps)
  }
}

proof fn stays_dry(flood: Flood, map: WallMap, cell: Cell, steps: [Heading]) {
  require flood.is_smooth(map), flood.is_supported(map), flood.is_settled()
  require flood.distances[cell] == dry
  claim if map.possible_end(cell, steps) is some(end) { flood.distances[end] == dry }

  if steps.first() is some(heading) and map.possible_exit(cell, heading) is some(next) {
    if flood.distances[next] != dry { distances_are_short(flood, map, next) }
    stays_dry(flood, map, next, steps[1..])
  }
}

// The way down passes a cell at every lower distance, so no distance can get near `dry`.
proof fn distances_are_short(flood: Flood, map: WallMap, cell: Cell) {
  require flood.is_smooth(map), flood.is_supported(map), flood.is_settled()
  require flood.distances[cell] != dry
  claim flood.distances[cell] <= cells_below(flood.distances, flood.distances[cell]) <= max_cells
  decreases flood.distances[cell]

  if flood.way_down(map, cell, :north) is some(heading)
      and map.possible_exit(cell, heading) is some(next) {
    distances_are_short(flood, map, next)
    more_are_below(flood.distances, next, flood.distances[cell])
  }
}

// A settled flood gives the fewest steps. No route is shorter, and each way down takes one off.
pub proof fn distances_are_exact(
  flood: Flood,
  map: WallMap,
  targets: CellSet,
  cell: Cell,
  steps: [Heading],
) {
  require flood.is_sound(map, targets), flood.is_settled()
  claim if map.possible_end(cell, steps) is some(end) and targets.has(end) {
    flood.distances[cell] <= steps.size
  }

  claim every facing: Heading {
    if flood.distance(cell) is some(distance) and not targets.has(cell) {
      flood.way_down(map, cell, facing) is some(heading)
        and map.possible_exit(cell, heading) is some(next)
        and flood.distances[next] + 1 == distance
    }
  }

  if steps.first() is some(heading) and map.possible_exit(cell, heading) is some(next) {
    distances_are_exact(flood, map, targets, next, steps[1..])
  }
}
