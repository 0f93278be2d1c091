// The motor controller. It's allowed some distance, and rolls as fast as it can while still being
// able to stop within that. So if it's never allowed more, it brakes in time by itself.
import ./units { Acceleration }

pub type Drive {
  pub readonly acceleration: Acceleration,
  pub readonly speed: u32 = 0,  // The distance rolled in the latest tick.
  pub readonly room: u32 = 0,   // The distance that it may still roll.
}
  // If it brakes from the next tick on, it stops in time.
  claim braking_distance(@speed - @acceleration, @acceleration) <= @room

// The distance rolled by going at this speed for a tick, and then braking as hard as possible.
pub spec fn braking_distance(speed: Int, acceleration: Int) -> Int {
  claim result >= 0 and result >= speed
  decreases max(speed, 0)

  if speed <= 0 { return 0 }
  speed + braking_distance(speed - max(acceleration, 1), acceleration)
}

pub fn Drive.new(acceleration: Acceleration) -> Drive { Drive { acceleration } }

pub fn Drive.allow(edit self, distance: u32) { @room += distance }

pub fn Drive.is_at_rest(self) -> Bool { @speed == 0 and @room == 0 }

pub spec fn Drive.rolling_left(self) -> Int {
  if @is_at_rest() { 0 } else { @room + 1 }
}

// Chooses this tick's speed, and rolls that far.
pub fn Drive.tick(edit self) {
  claim old @speed - @acceleration <= @speed <= old @speed + @acceleration
  claim @room == old @room - @speed

  // It doesn't stop short.
  claim (@speed > 0) == (old @room > 0)

  // A binary search for the highest speed that's safe.
  var safe = max(Int(@speed) - @acceleration, 0), limit = Int(@speed) + @acceleration
  while safe < limit {
    // Full braking is safe to begin with, and `safe` only rises to a speed that's been checked.
    invariant braking_distance(safe, @acceleration) <= @room

    // While there's any room, creeping on is never ruled out.
    invariant @room == 0 or limit > 0

    speed = (safe + limit + 1) / 2
    if can_stop(speed, @acceleration, @room) { safe = speed } else { limit = speed - 1 }
  }

  @speed = u32(safe)
  @room -= @speed
}

fn can_stop(speed: Size, acceleration: Acceleration, room: u32) -> Bool {
  claim result == (braking_distance(speed, acceleration) <= room)

  (steps, slowest) = (speed / acceleration, speed % acceleration)
  proof braking_is_a_series(speed, acceleration, steps, slowest)
  (steps + 1) * (speed + slowest) <= 2 * Int(room)
}

// The speeds while braking are an arithmetic series, from `speed` down to `slowest`.
proof fn braking_is_a_series(speed: Int, acceleration: Int, steps: Int, slowest: Int) {
  require steps >= 0, 0 <= slowest < acceleration, speed == steps * acceleration + slowest
  claim 2 * braking_distance(speed, acceleration) == (steps + 1) * (speed + slowest)
  decreases steps

  if steps > 0 {
    braking_is_a_series(speed - acceleration, acceleration, steps - 1, slowest)
  }
}

// Returns how long a move takes from rest to rest. In t ticks it can cover floor(t² / 4) times its
// acceleration.
pub fn ticks_to_roll(distance: u32, acceleration: Acceleration) -> Int {
  require distance > 0

  (4 * Int(distance).ceil_div(acceleration) - 1).isqrt() + 1
}
