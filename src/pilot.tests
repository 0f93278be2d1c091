import random
import ./body { Body }
import ./grid { Grid }
import ./samples { Recipe }
import ./wiring { Sighting }

// However fickle or slow the planner is, the pilot keeps the body safe and knows where it stops.
test "no planner can crash the body" (recipe: Recipe, acceleration: Acceleration, range: u8) {
  maze = recipe.maze()
  var pilot = Pilot.new(maze.start, acceleration), map = WallMap.new(maze.grid)
  var body = Body.new(maze.start, acceleration, 90 + 10 * Int(range))
  var rng = random.new(recipe.seed), sightings = List<Sighting>()
  for _ in 0..1000 {
    body.sense(maze, edit sightings)
    for seen in sightings {
      if maze.grid.edge(seen.cell, seen.side) is some(edge) {
        _ = map.record(edge.slot, seen.is_wall)
      }
    }

    whim = rng.below(12)
    if whim < 8 {
      _ = pilot.steer(map, Heading.all.get(whim) else pilot.heading)
    }

    body.roll(maze, pilot.tick())
  }

  while not pilot.is_at_rest() { body.roll(maze, pilot.tick()) }
  expect body.cell == pilot.stop and body.heading == pilot.heading
}

test "it waits at a passage that it hasn't seen" {
  var map = WallMap.new(Grid { width: 1, height: 2 }), pilot = Pilot.new(0, 100)
  expect not pilot.steer(map, :north) and pilot.tick() == Wheels {}
  _ = map.record(0, is_wall: false)
  expect pilot.steer(map, :north) and pilot.tick() == Wheels { left: 100, right: 100 }
}
