import ./units { cell_length, quarter_turn }

type Distance = u32 where 1 <= it <= 15 * cell_length

fn speeds_over(distance: Distance, acceleration: Acceleration) -> List<u32> {
  var drive = Drive.new(acceleration), speeds = List<u32>()
  drive.allow(distance)
  while not drive.is_at_rest() {
    drive.tick()
    speeds.push(drive.speed)
  }

  speeds
}

test "moves, worked by hand" {
  expect speeds_over(900, 100) == [100, 200, 300, 200, 100, 0]
  expect speeds_over(1, 100) == [1, 0]
  expect speeds_over(500, 100) == [100, 200, 150, 50, 0]
}

test "a move ends on its mark, when the formula says" (
  distance: Distance,
  acceleration: Acceleration,
) {
  speeds = speeds_over(distance, acceleration)
  expect speeds.sum() == distance
  expect speeds.size == ticks_to_roll(distance, acceleration)
}

test "so does every move that the race planner times, at every acceleration" {
  set_time_limit(120s)
  cells = each(0..16)
  distance = u32(if cells == 0 { quarter_turn } else { cells * cell_length })
  for acceleration in 50..=5000 {
    expect speeds_over(distance, u16(acceleration)).size
      == ticks_to_roll(distance, u16(acceleration))
  }
}

test "turns and straights take as long as they do by Newton's laws, to a tick or two" {
  distance = each(quarter_turn, cell_length, 15 * cell_length)
  acceleration = each(50, 400, 5000)
  exact = 2.0 * (F64(distance) / F64(acceleration)).sqrt()
  expect exact <= F64(speeds_over(u32(distance), u16(acceleration)).size) < exact + 2.0
}

test "a tick's travel is always under a cell" {
  expect speeds_over(15 * cell_length, 5000).all(speed => speed < cell_length)
}

test "more room in the middle of braking lets it speed up again" {
  var drive = Drive.new(100)
  drive.allow(900)
  for _ in 0..4 { drive.tick() }
  expect drive.speed == 200
  drive.allow(10_000)
  drive.tick()
  expect drive.speed == 300
}
