import ./samples { Hardware, RaceRecipe, plain_best_time, plain_hoped_time, plain_known_time }
import ./trial

test "the verdict on a trial's map is that of a plain search" (
  recipe: RaceRecipe,
  hardware: Hardware,
) {
  maze = recipe.maze()
  acceleration = hardware.acceleration
  map = trial.run(maze, hardware.settings()).robot.map
  known = plain_known_time(maze, acceleration, map) else return
  best = plain_best_time(maze, acceleration)
  hoped = plain_hoped_time(maze, acceleration, map)
  match judge(maze, map, acceleration) {
    :sure => expect hoped == known and best == known
    :unsure(first, second) => expect hoped == first and best == second and first < known
  }
}
