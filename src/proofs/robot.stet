// The terms that the robot's claims use, and then why it never gets stuck or goes round in circles.
part of robot

pub spec fn Robot.knows_the_quickest(self, margin: Int) -> Bool {
  shows_the_quickest(@map, @start, @goals, @pilot.drive.acceleration, margin)
}

pub spec fn Robot.is_exploring(self) -> Bool {
  @task is :seeking(_) | :returning(_) | :looking(_, _)
}

// The stages come in order, and each ends at rest in the right place.
pub spec fn Robot.may_move_on_to(self, next: Stage) -> Bool {
  @pilot.is_at_rest() and match (@stage(), next) {
    (:seeking, :returning) | (:racing, :finished) => @goals.has(@pilot.stop)
    (:returning, :racing) => @pilot.stop == @start and not @has_to_search()
    (:returning, :timing) => @pilot.stop == @start and @has_to_search()
    (:timing, :choosing) | (:looking, :timing) => @has_to_search()
    (:choosing, :looking) =>
      @has_to_search() and not @knows_the_quickest(margin: 0) and not @knows_the_quickest(@margin)
    (:timing | :choosing | :looking, :returning) => @pilot.stop != @start
    (:timing | :choosing | :looking, :racing) => @pilot.stop == @start
    (:seeking, :gave_up) => true
    else => false
  }
}

// Whether it's standing before a wall or gap that it has yet to be told of.
pub spec fn Robot.needs_a_sighting(self) -> Bool {
  @is_exploring() and @pilot.is_at_rest() and not @map.knows(@pilot.stop, @pilot.heading)
}

// The planner's number for each cell. There's no plan once the trial is over.
pub spec fn Robot.plan(self) -> CellTable {
  match @task {
    :seeking(flood) | :returning(flood) | :looking(flood, _) => flood.distances
    :timing(planner) | :racing(planner, _) => planner.ticks
    :choosing(choice) => choice.planner.ticks
    :finished | :gave_up => @blank_plan()
  }
}

// The plan as it was when this stage began.
pub spec fn Robot.blank_plan(self) -> CellTable { blank_table(@targets()) }

pub spec fn Robot.targets(self) -> CellSet {
  match @task {
    :returning(_) => CellSet.of(@start)
    :looking(_, look) => CellSet.of(look.cell)
    else => @goals
  }
}

// How many cells of the plan have changed, apart from clearing it for a new stage.
pub spec fn Robot.cells_changed_since(self, before: Robot) -> Int {
  changed_cells(if @stage() == before.stage() { before.plan() } else { @blank_plan() }, @plan())
}

// Where the race's present straight ends. Between straights, that's the pilot's stop.
spec fn Robot.leg_end(self) -> Cell {
  if @task is :racing(_, leg) { leg.end(@pilot.stop) } else { @pilot.stop }
}

// In a race, it has the same straight as before. Or else it has come to the end of that one, and
// the next begins a quickest route from there.
pub spec fn Robot.keeps_to_best_route(self, before: Robot) -> Bool {
  if @task is :racing(planner, leg) and @leg_end() != before.leg_end() {
    before.pilot.stop == before.leg_end()
      and planner.is_settled()
      and planner.is_best_end(@map, before.leg_end(), @leg_end(), leg.heading)
  }
}

// Every tick makes this less, and a sighting never makes it more. Each part may start again when
// an earlier one falls, as the planner's work does when a wall is found.
pub spec fn Robot.work_left(self) -> (Int, Int, Int, (Int, Int, Int), (Int, Int, Int), Int) {
  (
    @stages_left(),
    @map.unknown_count(),
    @search_stages_left(),
    @thinking_left(),
    @steering_left(),
    @pilot.drive.rolling_left(),
  )
}

spec fn Robot.stages_left(self) -> Int {
  match @task {
    :seeking(_) => 5
    :returning(_) => if @has_to_search() { 4 } else { 2 }
    :timing(_) | :choosing(_) | :looking(_, _) => 3
    :racing(_, _) => 1
    :finished | :gave_up => 0
  }
}

// A search goes round again only after a look is over, which takes a change to the map.
spec fn Robot.search_stages_left(self) -> Int {
  match @task {
    :looking(_, look) => if look.is_over(@map)
        or not @map.hopeful().leads_to(look.cell, CellSet.of(@start)) {
      3
    } else {
      0
    }
    :timing(_) => 2
    :choosing(_) => 1
    else => 0
  }
}

spec fn Robot.thinking_left(self) -> (Int, Int, Int) {
  match @task {
    :seeking(flood) | :returning(flood) | :looking(flood, _) => flood.work_left(@map)
    :timing(planner) | :racing(planner, _) => planner.work_left()
    :choosing(choice) => choice.work_left()
    :finished | :gave_up => (0, 0, 0)
  }
}

// The plan's number for where it's heading, the cells left in this leg, and whether it has to turn.
spec fn Robot.steering_left(self) -> (Int, Int, Int) {
  match @task {
    :seeking(flood) | :returning(flood) => (
      flood.distances[@pilot.stop],
      0,
      Int(not flood.leads_down(@map, @pilot.stop, @pilot.heading)),
    )
    :looking(flood, look) => (
      flood.distances[@pilot.stop],
      0,
      Int(
        if @pilot.stop == look.cell {
          @pilot.heading != look.side
        } else {
          not flood.leads_down(@map, @pilot.stop, @pilot.heading)
        }
      ),
    )
    :racing(planner, leg) =>
      (planner.ticks[leg.end(@pilot.stop)], leg.cells, Int(leg.heading != @pilot.heading))
    :timing(_) | :choosing(_) | :finished | :gave_up => (0, 0, 0)
  }
}

// Whether the task is one that `start_next_task` would leave as it is.
spec fn Robot.has_further_to_go(self) -> Bool {
  match @task {
    :seeking(flood) => not @goals.has(@pilot.stop) and not flood.has_missed(@start)
    :returning(_) => @pilot.stop != @start
    :timing(_) | :choosing(_) => not @is_out_of_time() and not @is_plan_ready()
    :looking(flood, look) =>
      not @is_out_of_time() and not look.is_over(@map) and not flood.has_missed(@start)
    :racing(_, _) => not @goals.has(@pilot.stop)
    :finished | :gave_up => false
  }
}

proof fn a_ready_plan_shows_the_way(robot: Robot) {
  require robot.is_plan_ready(), robot.has_further_to_go()
  claim match robot.task {
    :seeking(flood) | :returning(flood) => any heading: Heading {
      flood.leads_down(robot.map, robot.pilot.stop, heading)
    }
    :looking(flood, look) => robot.pilot.stop == look.cell
      or any heading: Heading { flood.leads_down(robot.map, robot.pilot.stop, heading) }
    :racing(planner, _) => planner.best_leg(robot.map, robot.pilot.stop) is not none
    :timing(_) | :choosing(_) | :finished | :gave_up => true
  }

  (map, stop, home) = (robot.map, robot.pilot.stop, CellSet.of(robot.start))
  if robot.task is :seeking(flood) {
    a_known_way_is_wet(flood, map, robot.goals, stop, robot.start)
  }

  if robot.task is :returning(flood) { a_known_way_is_wet(flood, map, home, stop, robot.start) }
  if robot.task is :looking(flood, look) {
    a_known_way_is_wet(flood, map, CellSet.of(look.cell), stop, robot.start)
  }

  if robot.task is :racing(planner, _) {
    a_known_way_has_a_time(planner, map, robot.goals, stop)
    a_best_leg_is_found(planner, map, robot.goals, stop)
  }
}
