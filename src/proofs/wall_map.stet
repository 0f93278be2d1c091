// Facts about the ways through a map.
part of wall_map

pub proof fn exits_go_both_ways(map: WallMap, cell: Cell) {
  claim every heading: Heading { map.possible_exit(cell, heading) != cell }
  claim every other: Cell {
    every heading: Heading {
      if map.possible_exit(other, heading) == cell {
        map.possible_exit(cell, heading.back) == other
      }
    }
  }
}

pub proof fn straights_go_both_ways(map: WallMap, from: Cell, to: Cell, heading: Heading) {
  require map.is_clear(from, to, heading)
  claim map.is_clear(to, from, heading.back)
  claim cells_ahead(to, from, heading.back) == cells_ahead(from, to, heading)
  decreases cells_ahead(from, to, heading)

  if from != to and map.known_exit(from, heading) is some(next) {
    straights_go_both_ways(map, next, to, heading)
  }
}

pub proof fn a_target_leads_to_itself(map: WallMap, cell: Cell, targets: CellSet) {
  claim if targets.has(cell) { map.leads_to(cell, targets) }
}

// After a step through a known passage, the robot can go back and take the way that it had before.
pub proof fn a_step_keeps_the_way(
  map: WallMap,
  from: Cell,
  heading: Heading,
  to: Cell,
  targets: CellSet,
) {
  claim if map.known_exit(from, heading) == to and map.leads_to(from, targets) {
    map.leads_to(to, targets)
  }

  prove every walk: Walk {
    if map.known_exit(from, heading) == to
        and map.known_end(from, walk.steps) is some(end)
        and targets.has(end) {
      map.leads_to(to, targets)
    }
  } by {
    longer = Walk { steps: [heading.back] + walk.steps }
    prove map.known_end(to, longer.steps) == map.known_end(from, walk.steps)
  }
}

pub proof fn learning_keeps_the_way(before: WallMap, after: WallMap, sighting: Sighting) {
  require after.has_learned(before, sighting)
  claim every from: Cell {
    every targets: CellSet {
      if before.leads_to(from, targets) { after.leads_to(from, targets) }
    }
  }

  prove every from: Cell {
    every walk: Walk {
      if before.known_end(from, walk.steps) is some(end) {
        after.known_end(from, walk.steps) == end
      }
    }
  } by {
    learning_keeps_steps(before, after, sighting, from, walk.steps)
  }
}

proof fn learning_keeps_steps(
  before: WallMap,
  after: WallMap,
  sighting: Sighting,
  from: Cell,
  steps: [Heading],
) {
  require after.has_learned(before, sighting)
  claim if before.known_end(from, steps) is some(end) { after.known_end(from, steps) == end }

  if steps.first() is some(heading) and before.known_exit(from, heading) is some(next) {
    learning_keeps_steps(before, after, sighting, next, steps[1..])
  }
}

pub proof fn known_steps_are_possible(map: WallMap, from: Cell, steps: [Heading]) {
  claim if map.known_end(from, steps) is some(end) { map.possible_end(from, steps) == end }

  if steps.first() is some(heading) and map.known_exit(from, heading) is some(next) {
    known_steps_are_possible(map, next, steps[1..])
  }
}

pub proof fn news_leaves_less_unknown(before: WallMap, after: WallMap, sighting: Sighting) {
  require after.has_learned(before, sighting), after != before
  claim after.unknown_count() < before.unknown_count()

  if before.grid.edge(sighting.cell, sighting.side) is some(edge) {
    fewer(
      max_slots,
      slot => after.at(slot.clamp(0, max_slots - 1)) is :unknown,
      slot => before.at(slot.clamp(0, max_slots - 1)) is :unknown,
      edge.slot,
    )
  }
}
