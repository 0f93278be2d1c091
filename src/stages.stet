// When the robot goes from one stage of the trial to the next.
//
//   The first trip   seeking, and then returning. It gives up if the goal is walled off.
//   The search       timing, choosing and looking, over and over. Then returning, if it's away.
//   The race         racing, and then finished.
part of robot

// Moves on if the present task is over.
fn Robot.start_next_task(edit self) {
  proved require @pilot.is_at_rest()
  claim never panics
  claim @map == old @map and @pilot == old @pilot and @clock == old @clock
  claim if @stage() is :racing { @leg_end() == (old self).leg_end() }
  claim if (old self).has_further_to_go() or (old self).is_over() {
    self == old self
  } else {
    (@stages_left(), @search_stages_left())
        < ((old self).stages_left(), (old self).search_stages_left())
      and @stage() != (old self).stage()
      and @plan() == @blank_plan()
      and (old self).may_move_on_to(@stage())
  }

  // A finished choice not to set out counts, even if the time has run out.
  claim if old @task is :choosing(choice) and choice.is_settled() and choice.look() is none {
    @confidence is not :unsure
  }

  match @task {
    :seeking(_) => @move_on_from_seeking()
    :returning(_) => if @pilot.stop == @start { @move_on_from_home() }
    :timing(_) | :choosing(_) | :looking(_, _) => @move_on_in_search()
    :racing(_, _) => if @goals.has(@pilot.stop) { @task = :finished }
    :finished | :gave_up => {}
  }
}

fn Robot.move_on_from_seeking(edit self) {
  proved require @pilot.is_at_rest(), @task is :seeking(_)

  proof a_target_leads_to_itself(@map, @pilot.stop, @goals)
  if @goals.has(@pilot.stop) {
    @task = @returning_task()
  } else if @task is :seeking(flood) and flood.has_missed(@start) {
    proof dry_is_cut_off(flood, @map, @goals, @start)
    @task = :gave_up
  }
}

// It's home from the first trip, or from a search that has ended.
fn Robot.move_on_from_home(edit self) {
  proved require @pilot.is_at_rest(), @task is :returning(_), @pilot.stop == @start

  @task = if @has_to_search() { @timing_task() } else { @racing_task() }
}

fn Robot.move_on_in_search(edit self) {
  proved require @pilot.is_at_rest(), @stage().is_search()

  proof if @task is :choosing(choice) and choice.is_settled() {
    a_settled_choice_is_right(choice, @map, @goals)
  }

  proof if @task is :looking(flood, look) and flood.is_settled() {
    a_hoped_way_is_wet(flood, @map, look.cell, @start)
  }

  if @search_ending() is some(confidence) {
    @task = if @pilot.stop == @start { @racing_task() } else { @returning_task() }
    @confidence = confidence
    return
  }

  match @task {
    :timing(planner) if planner.is_settled() => {
      proof a_known_way_has_a_time(planner, @map, @goals, @start)
      proof times_are_exact(planner, @map, @goals, @start)
      known = planner.ticks[@start]
      choice = Choice.new(@start, @goals, planner.acceleration, known, @margin, @pilot.stop)
      @task = :choosing(choice)
    }
    :choosing(choice) if choice.is_settled() and choice.look() is some(look) =>
      @task = :looking(Flood.new(CellSet.of(look.cell)), look)
    // The wall may prove to be walled off, and then the next choice is another.
    :looking(flood, look) if look.is_over(@map) or flood.has_missed(@start) =>
      @task = @timing_task()
    else => {}
  }
}

// Returns the confidence that the search ends with now, or none if it goes on.
fn Robot.search_ending(self) -> Confidence? {
  // A finished choice not to set out beats the time limit, since the robot has its answer.
  if @task is :choosing(choice) and choice.is_settled() and choice.look() is none {
    return if choice.gain() > 0 { :within_margin } else { :sure }
  }

  // The limit beats everything else, even a finished choice to set out.
  if @is_out_of_time() { :unsure } else { none }
}

fn Robot.returning_task(self) -> Task { :returning(Flood.new(CellSet.of(@start))) }

fn Robot.timing_task(self) -> Task { :timing(@new_planner()) }

fn Robot.racing_task(self) -> Task {
  proof ahead_is_along(@start, @start, @pilot.heading)
  :racing(@new_planner(), Leg { heading: @pilot.heading, cells: 0 })
}

fn Robot.new_planner(self) -> RoutePlanner { RoutePlanner.new(@goals, @pilot.drive.acceleration) }
