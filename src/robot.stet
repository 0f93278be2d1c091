// The controller. A Robot is all of its memory, and Sightings are all that it learns of the maze.
//
// On each tick of the clock, the rig calls `see` for each sighting and then `tick`. stages.stet
// says when one stage gives way to the next, and proofs/robot.stet has the terms that the claims
// use.
part stages, proofs/robot

import ./cell_set { CellSet }
import ./cell_table { CellTable, blank_table, changed_cells, changes_add_up }
import ./choice { Choice, Look, a_settled_choice_is_right }
import ./flood { Flood, a_hoped_way_is_wet, a_known_way_is_wet, dry_is_cut_off }
import ./grid { Cell, Grid, Heading, Slot, a_step_goes_along, ahead_is_along }
import ./pilot { Pilot }
import ./route {
  Leg, RoutePlanner, a_best_leg_is_found, a_known_way_has_a_time, learning_never_adds_gain,
  shows_the_quickest, times_are_exact,
}
import ./search_limit { SearchLimit }
import ./settings { Allowance, Margin, Settings }
import ./units { ticks_per_second }
import ./wall_map {
  Wall, WallMap, a_step_keeps_the_way, a_target_leads_to_itself, learning_keeps_the_way,
  news_leaves_less_unknown,
}
import ./wiring { Sighting, Wheels }

// The room that a Robot takes in the program built for x86-64, which is the same for every maze.
// test/memory.sh measures it. bytes.memory_size is only an estimate, and falls short.
pub const memory_bytes = 888

// A search goes round three stages: timing the quickest known route, choosing a wall on one that
// might beat it, and looking at that wall. The way home from a search is `returning` again.
pub type Stage = seeking | returning | timing | choosing | looking | racing | finished | gave_up

pub fn Stage.is_search(self) -> Bool { self is :timing | :choosing | :looking }

// What its search has shown of its quickest known route. Within the margin, an unseen route might
// be quicker, but not by enough to look for.
pub type Confidence = unsure | within_margin | sure

// Only one plan is needed at a time, so they share their memory. The Leg is the part of the
// present straight that the pilot hasn't been given yet.
type Task =
  | seeking(Flood)
  | returning(Flood)
  | timing(RoutePlanner)
  | choosing(Choice)
  | looking(Flood, Look)
  | racing(RoutePlanner, Leg)
  | finished
  | gave_up

pub type Robot {
  pub readonly map: WallMap,
  pub readonly pilot: Pilot,
  pub readonly start: Cell,
  pub readonly goals: CellSet,
  pub readonly allowance: Allowance,
  pub readonly search_limit: SearchLimit,
  pub readonly margin: Margin,  // The one in force, which may not be the one that was asked for.
  pub readonly clock: u32 = 0,  // In ticks. It runs only while there's a limit still to reach.
  pub readonly confidence: Confidence = :unsure,
  task: Task,
}
  claim if @task is :seeking(flood) { flood.is_sound(@map, @goals) }
  claim if @task is :returning(flood) { flood.is_sound(@map, CellSet.of(@start)) }
  claim if @task is :timing(planner) {
    planner.is_sound(@map, @goals) and planner.acceleration == @pilot.drive.acceleration
  }

  claim if @task is :choosing(choice) {
    choice.is_sound(@map, @goals)
      and choice.start == @start
      and choice.margin == @margin
      and choice.planner.acceleration == @pilot.drive.acceleration
  }

  claim if @task is :looking(flood, look) { flood.is_sound(@map, CellSet.of(look.cell)) }
  claim if @task is :racing(planner, leg) {
    planner.is_sound(@map, @goals)
      and planner.acceleration == @pilot.drive.acceleration
      and leg.is_clear(@map, @pilot.stop)
  }

  // It always knows a way home, and once it has been to a goal, it always knows a way to one.
  claim @map.leads_to(@pilot.stop, CellSet.of(@start))
  claim if @task is not :seeking(_) | :finished | :gave_up { @map.leads_to(@pilot.stop, @goals) }
  claim if @task is not :seeking(_) | :returning(_) | :gave_up { @map.leads_to(@start, @goals) }
  claim if @task is :finished { @goals.has(@pilot.stop) and @pilot.is_at_rest() }

  // It only gives up if the walls on its map leave no way to a goal.
  claim if @task is :gave_up { @map.cuts_off(@start, @goals) }

  // A search with no limit has no margin.
  claim if @search_limit is :unlimited { @margin == 0 }

  // It's only sure, or within the margin, if its map says so. It settles for the second only if
  // it has both a margin and a time limit.
  claim if @confidence is :sure { @knows_the_quickest(margin: 0) }
  claim if @confidence is :within_margin {
    @knows_the_quickest(@margin) and @margin > 0 and @search_limit is :seconds(_)
  }

  // Either one ends the search, and it doesn't race until then or until it's out of time.
  claim if @confidence is not :unsure { @task is :returning(_) | :racing(_, _) | :finished }
  claim if @task is :racing(_, _) | :finished { not @has_to_search() }

  // It stands still to time and to choose, since those ignore its sensors.
  claim if @task is :timing(_) | :choosing(_) { @pilot.is_at_rest() }

  claim every method {
    @start == old @start
      and @goals == old @goals
      and @allowance == old @allowance
      and @search_limit == old @search_limit
      and @margin == old @margin
  }

// What the robot did in a tick. It's paused if it stood still because its plan wasn't ready.
pub data Step { wheels: Wheels, repairs: Int, is_paused: Bool }

pub fn Robot.new(grid: Grid, start: Cell, goals: CellSet, settings: Settings) -> Robot {
  proof a_target_leads_to_itself(WallMap.new(grid), start, CellSet.of(start))
  Robot {
    map: WallMap.new(grid),
    pilot: Pilot.new(start, settings.acceleration),
    start,
    goals,
    allowance: settings.allowance,
    search_limit: settings.search_limit,
    margin: settings.margin_in_force(),
    task: :seeking(Flood.new(goals)),
  }
}

pub fn Robot.stage(self) -> Stage {
  match @task {
    :seeking(_) => :seeking
    :returning(_) => :returning
    :timing(_) => :timing
    :choosing(_) => :choosing
    :looking(_, _) => :looking
    :racing(_, _) => :racing
    :finished => :finished
    :gave_up => :gave_up
  }
}

pub fn Robot.is_over(self) -> Bool { @task is :finished | :gave_up }

pub fn Robot.is_out_of_time(self) -> Bool {
  @search_limit is :seconds(seconds) and @clock >= Int(seconds) * ticks_per_second
}

pub fn Robot.has_to_search(self) -> Bool { @confidence is :unsure and not @is_out_of_time() }

pub fn Robot.see(edit self, sighting: Sighting) {
  // The map learns what was sighted and nothing else.
  claim @map.grid == old @map.grid
  claim every slot: Slot {
    @map.at(slot) == (old @map).at(slot)
      or (@map.grid.edge(sighting.cell, sighting.side)?.slot == slot
        and @map.at(slot) == if sighting.is_wall { Wall.closed } else { Wall.open })
  }

  claim if @is_exploring() { @map.has_learned(old @map, sighting) } else { self == old self }
  claim self == old self or @work_left() < (old self).work_left()
  claim @pilot == old @pilot and @stage() == (old self).stage() and @plan() == (old self).plan()
  claim @clock == old @clock
  claim never allocates

  match edit @task {
    :seeking(flood) | :returning(flood) => flood.record(edit @map, sighting)
    :looking(flood, look) => {
      look.note(@map, sighting)
      flood.record(edit @map, sighting)
    }
    // It's standing where it has already looked, so there's nothing new to see.
    :timing(_) | :choosing(_) => {}
    // The timed run is planned and driven on the map as it was when exploring ended.
    :racing(_, _) | :finished | :gave_up => {}
  }

  proof if @map != old @map {
    learning_keeps_the_way(old @map, @map, sighting)
    learning_never_adds_gain(old @map, @map, sighting, @start, @goals, @pilot.drive.acceleration)
    news_leaves_less_unknown(old @map, @map, sighting)
  }
}

pub fn Robot.tick(edit self) -> Step {
  // In any stage, it commits only to the next cell ahead, through a passage known to be open.
  claim @pilot.stop == old @pilot.stop
    or @map.known_exit(old @pilot.stop, old @pilot.heading) == @pilot.stop

  claim @map == old @map

  // The drive gains room only by steering, and just enough for that cell or that turn.
  claim @pilot.follows(old @pilot, @map)

  // The wheels turn at the drive's speed, which always leaves room to brake.
  claim result.wheels == @pilot.wheels()
  claim result.wheels.left.abs() == result.wheels.right.abs() == @pilot.drive.speed

  // No more cells of the plan change than it says it repaired, which is no more than it's allowed.
  claim @cells_changed_since(old self) <= result.repairs <= @allowance

  claim @stage() == (old self).stage() or (old self).may_move_on_to(@stage())
  claim @keeps_to_best_route(old self)

  // Its clock counts each tick up to the limit, and a search commits to nothing after that.
  claim @clock == old @clock + Int(@search_limit is :seconds(_) and not (old self).is_out_of_time())
  claim if (old self).is_out_of_time() and @stage().is_search() {
    @pilot.stop == old @pilot.stop and @pilot.heading == old @pilot.heading
  }

  // It always gets nearer to the end of the trial.
  claim (old self).is_over()
    or (old self).needs_a_sighting()
    or @work_left() < (old self).work_left()

  claim Robot.repair_one.calls.size <= old @allowance
  claim never allocates

  if @pilot.is_at_rest() { @start_next_task() }

  repairs = @think()

  // Without a plan, the pilot is told nothing, and so it brakes for the last cell that it was
  // given.
  is_ready = @is_plan_ready()
  if is_ready { @steer() }

  if @search_limit is :seconds(_) and not @is_out_of_time() { @clock += 1 }

  // Timing and choosing give no move even when they're done, so it waits through all of them.
  is_paused = @pilot.is_at_rest() and (not is_ready or @task is :timing(_) | :choosing(_))
  Step { wheels: @pilot.tick(), repairs, is_paused }
}

// Spends the allowance, and returns how many repairs it made.
fn Robot.think(edit self) -> Int {
  claim never panics
  claim @stage() == (old self).stage() and @leg_end() == (old self).leg_end()
  claim @search_stages_left() == (old self).search_stages_left()
    and @targets() == (old self).targets()
  claim changed_cells((old self).plan(), @plan()) <= result <= @allowance
  claim if (old self).is_plan_ready() {
    self == old self
  } else {
    @thinking_left() < (old self).thinking_left()
  }

  var repairs = 0
  while repairs < @allowance {
    invariant if repairs == 0 {
      self == old self
    } else {
      not (old self).is_plan_ready() and @thinking_left() < (old self).thinking_left()
    }

    spec before = @plan()
    is_repaired = @repair_one()
    proof changes_add_up((old self).plan(), before, @plan())
    if not is_repaired { break }
    repairs += 1
  }

  repairs
}

fn Robot.repair_one(edit self) -> Bool {
  claim never panics
  claim changed_cells((old self).plan(), @plan()) <= Int(result)
  claim result == not (old self).is_plan_ready()
  claim if result { @thinking_left() < (old self).thinking_left() } else { self == old self }

  match edit @task {
    :seeking(flood) | :returning(flood) | :looking(flood, _) => flood.repair_one(@map)
    :timing(planner) | :racing(planner, _) => planner.repair_one(@map)
    :choosing(choice) => choice.repair_one(@map)
    :finished | :gave_up => false
  }
}

fn Robot.is_plan_ready(self) -> Bool {
  match @task {
    :seeking(flood) | :returning(flood) | :looking(flood, _) => flood.is_settled()
    :timing(planner) | :racing(planner, _) => planner.is_settled()
    :choosing(choice) => choice.is_settled()
    :finished | :gave_up => true
  }
}

fn Robot.steer(edit self) {
  proved require @is_plan_ready()
  claim @stage() == (old self).stage() and @plan() == (old self).plan()
  claim @keeps_to_best_route(old self)
  claim @thinking_left() == (old self).thinking_left()
  claim @search_stages_left() == (old self).search_stages_left()
    and @targets() == (old self).targets()
  claim if @is_out_of_time() and @stage().is_search() { self == old self }
  claim self == old self or @steering_left() < (old self).steering_left()
  claim if (old self).has_further_to_go()
      and (old @pilot).is_at_rest()
      and not (old self).needs_a_sighting() {
    @steering_left() < (old self).steering_left()
  }

  proof if @has_further_to_go() { a_ready_plan_shows_the_way(self) }
  is_out_of_time = @is_out_of_time()
  match edit @task {
    :seeking(flood) | :returning(flood) => {
      heading = flood.way_down(@map, @pilot.stop, @pilot.heading) else return
      _ = @pilot.steer(@map, heading)
    }
    :looking(flood, look) => {
      if is_out_of_time or look.is_over(@map) { return }
      heading = if @pilot.stop == look.cell {
        look.side
      } else {
        flood.way_down(@map, @pilot.stop, @pilot.heading) else return
      }

      _ = @pilot.steer(@map, heading)
    }
    :racing(planner, leg) => {
      if leg.cells == 0 { leg = planner.best_leg(@map, @pilot.stop) else return }
      spec end = leg.end(@pilot.stop)
      proof a_step_goes_along(@map.grid, @pilot.stop, leg.heading)
      if @pilot.steer(@map, leg.heading) { leg.cells -= 1 }
      proof ahead_is_along(@pilot.stop, end, leg.heading)
    }
    :timing(_) | :choosing(_) | :finished | :gave_up => {}
  }

  proof a_step_keeps_the_way(@map, old @pilot.stop, @pilot.heading, @pilot.stop, @goals)
  proof a_step_keeps_the_way(@map, old @pilot.stop, @pilot.heading, @pilot.stop, CellSet.of(@start))
}
