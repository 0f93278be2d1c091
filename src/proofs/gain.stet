// Why two settled tables tell how much an unseen route might gain, and why that never grows. The
// robot is sure when the gain is within a margin of 0.
part of route

// A settled table's time is that of the quickest route: one takes that long, and none takes less.
pub proof fn times_are_exact(planner: RoutePlanner, map: WallMap, goals: CellSet, from: Cell) {
  require planner.is_sound(map, goals), planner.is_settled()
  claim every time: Int {
    if can_finish(map, from, goals, planner.acceleration, time) { planner.ticks[from] <= time }
  }

  claim every time: Int {
    if planner.ticks[from] != unreached and planner.ticks[from] <= time {
      can_finish(map, from, goals, planner.acceleration, time)
    }
  }

  prove every run: Run {
    if is_route(run.legs, map, from, goals) {
      planner.ticks[from] <= run_time(run.legs, planner.acceleration)
    }
  } by {
    no_route_is_quicker(planner, map, goals, from, run.legs)
  }

  if planner.ticks[from] != unreached { a_time_is_achieved(planner, map, goals, from) }
}

proof fn a_time_is_achieved(planner: RoutePlanner, map: WallMap, goals: CellSet, from: Cell) {
  require planner.is_sound(map, goals), planner.is_settled(), planner.ticks[from] != unreached
  claim can_finish(map, from, goals, planner.acceleration, planner.ticks[from])
  decreases planner.ticks[from]

  if not goals.has(from) {
    a_best_leg_is_found(planner, map, goals, from)
    if planner.best_leg(map, from) is some(leg) {
      a_time_is_achieved(planner, map, goals, leg.end(from))
      a_leg_adds_its_time(map, from, leg, goals, planner.acceleration, planner.ticks[leg.end(from)])
    }
  }
}

pub proof fn a_goal_takes_no_time(
  map: WallMap,
  from: Cell,
  goals: CellSet,
  acceleration: Acceleration,
) {
  claim if goals.has(from) { can_finish(map, from, goals, acceleration, 0) }
}

pub proof fn a_leg_adds_its_time(
  map: WallMap,
  from: Cell,
  leg: Leg,
  goals: CellSet,
  acceleration: Acceleration,
  time: Int,
) {
  claim if leg.is_clear(map, from) and can_finish(map, leg.end(from), goals, acceleration, time) {
    can_finish(map, from, goals, acceleration, time + leg_time(leg.cells, acceleration))
  }

  prove every run: Run {
    if leg.is_clear(map, from)
        and is_route(run.legs, map, leg.end(from), goals)
        and run_time(run.legs, acceleration) <= time {
      can_finish(map, from, goals, acceleration, time + leg_time(leg.cells, acceleration))
    }
  } by {
    longer = Run { legs: [leg] + run.legs }
    prove is_route(longer.legs, map, from, goals)
  }
}

// The gain is within a margin just when the hopeful plan beats the quickest known time by no more.
pub proof fn tables_tell_the_gain(
  hoped: RoutePlanner,
  map: WallMap,
  goals: CellSet,
  from: Cell,
  known: u16,
  margin: Int,
) {
  require hoped.is_sound(map.hopeful(), goals), hoped.is_settled(), margin >= 0
  require can_finish(map, from, goals, hoped.acceleration, known)
  require not can_finish(map, from, goals, hoped.acceleration, known - 1)
  claim shows_the_quickest(map, from, goals, hoped.acceleration, margin)
    == (Int(known) - hoped.ticks[from] <= margin)

  times_are_exact(hoped, map.hopeful(), goals, from)
  if Int(known) - hoped.ticks[from] > margin {
    prove can_finish(map.hopeful(), from, goals, hoped.acceleration, known - margin - 1)
  } else {
    prove every run: Run {
      if is_route(run.legs, map.hopeful(), from, goals) {
        can_finish(
          map,
          from,
          goals,
          hoped.acceleration,
          run_time(run.legs, hoped.acceleration) + margin,
        )
      }
    } by {
      no_route_is_quicker(hoped, map.hopeful(), goals, from, run.legs)
    }
  }
}

// Finding more passages never makes the quickest known route slower.
pub proof fn more_gaps_are_no_slower(
  fewer: WallMap,
  more: WallMap,
  from: Cell,
  goals: CellSet,
  acceleration: Acceleration,
) {
  require more.has_the_gaps_of(fewer)
  claim every time: Int {
    if can_finish(fewer, from, goals, acceleration, time) {
      can_finish(more, from, goals, acceleration, time)
    }
  }

  claim every run: Run {
    if is_route(run.legs, fewer, from, goals) { is_route(run.legs, more, from, goals) }
  }

  prove every run: Run {
    if is_route(run.legs, fewer, from, goals) { is_route(run.legs, more, from, goals) }
  } by {
    more_gaps_keep_a_route(fewer, more, from, goals, run.legs)
  }
}

proof fn more_gaps_keep_a_route(
  fewer: WallMap,
  more: WallMap,
  from: Cell,
  goals: CellSet,
  legs: [Leg],
) {
  require more.has_the_gaps_of(fewer), is_route(legs, fewer, from, goals)
  claim is_route(legs, more, from, goals)

  if legs.first() is some(leg) {
    more_gaps_keep_a_route(fewer, more, leg.end(from), goals, legs[1..])
  }
}

// A sighting can only add to the known routes, and take from the hoped-for ones.
pub proof fn learning_never_adds_gain(
  before: WallMap,
  after: WallMap,
  sighting: Sighting,
  from: Cell,
  goals: CellSet,
  acceleration: Acceleration,
) {
  require after.has_learned(before, sighting)
  claim every margin: Int {
    if shows_the_quickest(before, from, goals, acceleration, margin) {
      shows_the_quickest(after, from, goals, acceleration, margin)
    }
  }

  more_gaps_are_no_slower(before, after, from, goals, acceleration)
  more_gaps_are_no_slower(after.hopeful(), before.hopeful(), from, goals, acceleration)
}
