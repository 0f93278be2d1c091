import ./rig { Rig }
import ./samples { Hardware, Recipe, SmallMargin, plain_hoped_time_along, plain_known_time }

test "it sets out for a wall on a route that would win, and stops when that's blocked" (
  recipe: Recipe,
  hardware: Hardware,
  margin: SmallMargin,
) {
  maze = recipe.maze()
  settings = each(hardware.settings(:unlimited), hardware.settings(:seconds(3600), margin))
  var rig = Rig.new(maze, settings), time_to_beat: Int? = none
  while not rig.robot.is_over() {
    (stage, stop) = (rig.robot.stage(), rig.robot.pilot.stop)
    _ = rig.tick()
    :looking(_, look) = rig.robot.task else continue
    map = rig.robot.map
    if stage is :choosing {
      time_to_beat = plain_known_time(maze, hardware.acceleration, map)
    } else if rig.robot.pilot.stop == stop {
      continue
    }

    hoped = plain_hoped_time_along(look.route_cells, maze, hardware.acceleration, map)

    expect look.route_cells.has(look.cell) and not map.knows(look.cell, look.side)
    expect hoped is some(quicker)
      and time_to_beat is some(known)
      and known - quicker > settings.margin
  }
}
