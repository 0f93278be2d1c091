// Turns the planner's headings into wheel speeds. It commits the robot to one cell at a time, often
// well ahead of its body, and the drive always keeps room to stop in the last of them.
import ./drive { Drive }
import ./grid { Cell, Heading }
import ./units { Acceleration, cell_length, quarter_turn }
import ./wall_map { WallMap }
import ./wiring { Wheels }

pub table Motion | left: Int | right: Int {
  straight       | 1         | 1
  clockwise      | 1         | -1
  anticlockwise  | -1        | 1
}

// `stop` and `heading` are where the robot will come to rest, if it's told nothing more.
pub type Pilot {
  pub readonly stop: Cell,
  pub readonly heading: Heading = :north,
  pub readonly drive: Drive,
  pub readonly motion: Motion = :straight,
}

pub fn Pilot.new(start: Cell, acceleration: Acceleration) -> Pilot {
  Pilot { stop: start, drive: Drive.new(acceleration) }
}

pub fn Pilot.is_at_rest(self) -> Bool { @drive.is_at_rest() }

pub fn Pilot.wheels(self) -> Wheels {
  Wheels { left: @motion.left * @drive.speed, right: @motion.right * @drive.speed }
}

// How far each wheel rolls in turning from one heading to another. Going straight, it can't turn.
pub spec fn turn_length(from: Heading, to: Heading, motion: Motion) -> Int? {
  next = if motion is :clockwise { from.right } else { from.left }
  if to == from { return 0 }
  if motion is :straight { return none }
  if to == next {
    quarter_turn
  } else if to == from.back {
    2 * quarter_turn
  } else {
    3 * quarter_turn
  }
}

// Whether the room that the drive has gained is just what the pilot has committed to since
// `before`: one cell through a passage that's known to be open, one turn from rest, or nothing.
pub spec fn Pilot.accounts_for(self, before: Pilot, map: WallMap, gained: Int) -> Bool {
  if @stop != before.stop {
    map.known_exit(before.stop, before.heading) == @stop
      and gained == cell_length
      and @heading == before.heading
      and @motion is :straight
      and (before.motion is :straight or before.is_at_rest())
  } else if @heading != before.heading {
    before.is_at_rest()
      and turn_length(before.heading, @heading, @motion) == gained
      and gained <= 2 * quarter_turn
  } else {
    @motion == before.motion and gained == 0
  }
}

// Whether a pilot can come to this in one tick, by steering once at most and then rolling.
pub spec fn Pilot.follows(self, before: Pilot, map: WallMap) -> Bool {
  @accounts_for(before, map, gained: Int(@drive.room) + @drive.speed - before.drive.room)
    and @drive.acceleration == before.drive.acceleration
    and (Int(@drive.speed) - before.drive.speed).abs() <= @drive.acceleration
}

// Does what it safely can toward leaving `stop` by this heading, which may be nothing yet. Returns
// true if it has committed to the next cell.
pub fn Pilot.steer(edit self, map: WallMap, heading: Heading) -> Bool {
  // It only moves on through a passage that's known to be open, and only turns at rest.
  claim if result { map.known_exit(old @stop, heading) == @stop } else { @stop == old @stop }
  claim if result { heading == old @heading == @heading }
  claim @heading == old @heading or (old self).is_at_rest()

  // The drive gets room for that cell or that turn, and at no other time.
  claim if result { @drive.room == old @drive.room + cell_length }
  claim @accounts_for(old self, map, gained: Int(@drive.room) - old @drive.room)
  claim result or @heading != old @heading or self == old self

  if heading != @heading {
    if @is_at_rest() { @turn_to(heading) }
    return false
  }

  if @motion != :straight and not @is_at_rest() { return false }
  @stop = map.known_exit(@stop, heading) else return false
  @motion = :straight
  @drive.allow(cell_length)
  true
}

pub fn Pilot.tick(edit self) -> Wheels {
  @drive.tick()
  @wheels()
}

fn Pilot.turn_to(edit self, heading: Heading) {
  @motion = if heading == @heading.left { :anticlockwise } else { :clockwise }
  @drive.allow(if heading == @heading.back { 2 * quarter_turn } else { quarter_turn })
  @heading = heading
}
