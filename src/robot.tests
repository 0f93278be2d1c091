import ./rig { Rig }
import ./samples { Build, Recipe, SmallMargin, plain_hoped_time_along, plain_known_time }

test "it sets out for a wall on a route that would win, and stops when that's blocked" (
  recipe: Recipe,
  build: Build,
  margin: SmallMargin,
) {
  maze = recipe.build()
  settings = each(build.settings(:unlimited), build.settings(:seconds(3600), margin))
  var rig = Rig.new(maze, settings), time_to_beat: Int? = none
  while not rig.robot.is_over() {
    (stage, stop) = (rig.robot.stage(), rig.robot.pilot.stop)
    _ = rig.tick()
    :looking(_, look) = rig.robot.task else continue
    map = rig.robot.map
    if stage is :choosing {
      time_to_beat = plain_known_time(maze, build.acceleration, map)
    } else if rig.robot.pilot.stop == stop {
      continue
    }

    hoped = plain_hoped_time_along(look.route_cells, maze, build.acceleration, map)

    expect look.route_cells.has(look.cell) and not map.knows(look.cell, look.side)
    expect hoped is some(quicker)
      and time_to_beat is some(known)
      and known - quicker > settings.margin
  }
}
