// Why a choice settles, and why it finds a wall to look at just when there's more to gain than
// the margin.
part of choice

spec fn Choice.is_at_start(self) -> Bool { @at == @start and @leg.cells == 0 and @farthest is none }

// It's following a route that would win. So if it has met no unsensed wall, there's one to come.
spec fn Choice.is_on_route(self, map: WallMap, goals: CellSet) -> Bool {
  end = @leg.end(@at)
  @planner.is_settled()
    and @gain() > @margin
    and @planner.ticks[end] != unreached
    and @leg.is_clear(map.hopeful(), @at)
    and map.hopeful().leads_to(@at, CellSet.of(@start))
    and if @farthest is some((cell, side)) {
      not map.knows(cell, side) and map.hopeful().leads_to(cell, CellSet.of(@start))
    } else {
      not (@leg.is_clear(map, @at)
        and can_finish(map, end, goals, @planner.acceleration, @planner.ticks[end]))
    }
}

// Each repair makes this less. It works on the plan, and then goes down it.
pub spec fn Choice.work_left(self) -> (Int, Int, Int) {
  claim result.0 >= 0 and result.1 >= 0 and result.2 >= 0

  if @planner.is_settled() { return (0, @planner.ticks[@leg.end(@at)], @leg.cells) }
  planning = @planner.work_left()
  (planning.0 + 1, planning.1, planning.2)
}

proof fn the_route_goes_on(choice: Choice, map: WallMap, goals: CellSet) {
  require choice.is_sound(map, goals), choice.planner.is_settled(), not choice.is_settled()
  claim choice.is_on_route(map, goals)
  claim choice.leg.cells > 0 or choice.planner.best_leg(map.hopeful(), choice.at) is not none

  a_target_leads_to_itself(map.hopeful(), choice.start, CellSet.of(choice.start))
  if choice.leg.cells == 0 {
    a_best_leg_is_found(choice.planner, map.hopeful(), goals, choice.at)
  }
}

proof fn a_step_stays_on_route(before: Choice, after: Choice, map: WallMap, goals: CellSet) {
  require before.is_on_route(map, goals)
  require after.planner == before.planner,
    after.start == before.start,
    after.margin == before.margin,
    after.time_to_beat == before.time_to_beat
  require after.leg.heading == before.leg.heading, after.leg.cells + 1 == before.leg.cells
  require map.hopeful().known_exit(before.at, before.leg.heading) == after.at
  require if map.knows(before.at, before.leg.heading) {
    after.farthest == before.farthest
  } else {
    after.farthest == (before.at, before.leg.heading)
      or (after.farthest == before.farthest and before.farthest is not none)
  }

  claim after.is_on_route(map, goals) and after.work_left() < before.work_left()

  heading = before.leg.heading
  a_step_goes_along(map.grid, before.at, heading)
  a_step_keeps_the_way(map.hopeful(), before.at, heading, after.at, CellSet.of(before.start))
  prove if after.farthest is none and after.leg.is_clear(map, after.at) {
    before.leg.is_clear(map, before.at)
  }
}

// A settled choice has no look just when the robot is within the margin, and no gain just when it's
// sure. Its look is at an unsensed wall, which isn't known to be walled off.
pub proof fn a_settled_choice_is_right(choice: Choice, map: WallMap, goals: CellSet) {
  require choice.is_sound(map, goals), choice.is_settled()
  claim (choice.look() is none)
    == shows_the_quickest(map, choice.start, goals, choice.planner.acceleration, choice.margin)
  claim (choice.gain() <= 0)
    == shows_the_quickest(map, choice.start, goals, choice.planner.acceleration, margin: 0)
  claim if choice.look() is some(look) {
    not look.is_over(map) and map.hopeful().leads_to(look.cell, CellSet.of(choice.start))
  }

  tables_tell_the_gain(choice.planner, map, goals, choice.start, choice.time_to_beat, margin: 0)
  tables_tell_the_gain(choice.planner, map, goals, choice.start, choice.time_to_beat, choice.margin)
  a_goal_takes_no_time(map, choice.at, goals, choice.planner.acceleration)
}
