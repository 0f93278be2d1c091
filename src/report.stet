// Tells the story of a trial.
import ./grid { Cell, Grid, Heading }
import ./maze { Maze }
import ./picture { cell_name, draw }
import ./robot { memory_bytes }
import ./route { Leg }
import ./settings { Settings }
import ./trial { Lap, Trial }
import ./units { millimeter, ticks_per_second }
import ./verdict

const legs_per_line = 16

pub fn write(maze: Maze, settings: Settings, trial: Trial) -> Text {
  var sections: List<Text> = [introduction(maze, settings)]
  exploring = trial.laps.filter(lap => lap.stage is not :racing)
  sections.push("EXPLORATION\n{exploring.map(lap => timeline(maze, trial, lap)).join("")}")
  sections.push(exploration_map(maze, trial, exploring))
  sections.push(exploration_totals(maze, exploring))

  if trial.laps.first_where(lap => lap.stage is :racing) is some(race) {
    sections.push("TIMED RUN\n{timeline(maze, trial, race)}")
    sections.push(race_map(maze, trial, race))
  }

  sections.push(conclusion(maze, settings, trial))
  sections.join("\n")
}

// The end of the report, which is all that `--brief` prints.
pub fn conclusion(maze: Maze, settings: Settings, trial: Trial) -> Text {
  race = trial.laps.first_where(lap => lap.stage is :racing)
    else return "The goal is unreachable: the walls that were sensed cut it off from the start.\n"
  race_result(maze, race) + verdict_line(maze, settings, trial)
}

fn introduction(maze: Maze, settings: Settings) -> Text {
  """
    Maze    {maze.grid.width} x {maze.grid.height} cells
    Body    accelerates at {hundredths(settings.acceleration)} m/s², senses {settings.range} mm
    Brain   repairs {settings.allowance.with_noun("cell", "cells")} a tick, in {memory_bytes} bytes of memory plus its call stack

    """
}

// A lap's drives and pauses, in order.
fn timeline(maze: Maze, trial: Trial, lap: Lap) -> Text {
  var text = "", step = 0, time = lap.start
  for pause in lap.pauses {
    text.add(drive_lines(maze.grid, time, lap.path[step..pause.step + 1]))
    thought =
      "thinks for {seconds(pause.ticks)}, repairing {pause.repairs.with_noun("cell", "cells")}"
    text.add(entry(pause.start, lap.path[pause.step], thought))
    (step, time) = (pause.step, pause.start + pause.ticks)
  }

  // The stopwatch doesn't count a turn before the start.
  if lap.stage is :racing and lap.set_off is some(set_off) { time = set_off }
  text.add(drive_lines(maze.grid, time, lap.path[step..]))

  last = lap.path[lap.path.size - 1]
  ending = match lap.stage {
    :seeking | :racing => if maze.goals.has(last) { "reaches the goal" } else { "gives up" }
    :returning => "is back at the start"
    :searching => match trial.robot.confidence {
      :sure => "is sure of its route"
      :within_margin => "finds no gain worth looking for"
      :unsure => "runs out of search time"
    }
  }

  text + entry(lap.end, last, ending)
}

fn drive_lines(grid: Grid, time: Int, path: [Cell]) -> Text {
  legs = legs_of(grid, path).map(leg => "{initial(leg.heading)}{leg.cells}")
  if legs.is_empty() { return "" }

  lines = legs.chunks(legs_per_line).map(chunk => chunk.join(" "))
  indent = " ".repeat(entry(time, path[0], "drives ").trim_suffix("\n").size)
  entry(time, path[0], "drives {lines.join("\n{indent}")}")
}

fn entry(time: Int, cell: Cell, event: Str) -> Text {
  "{seconds(time).pad_start(9)}  {cell_name(cell).pad_end(3)}  {event}\n"
}

fn exploration_map(maze: Maze, trial: Trial, laps: [Lap]) -> Text {
  visited = cells_visited(laps)
  paused = Set.of(laps.flat_map(lap => lap.pauses.map(pause => lap.path[pause.step])))
  picture = draw(trial.robot.map, cell => landmark(maze, cell) else {
    if paused.has(cell) { '?' } else if visited.has(cell) { '*' } else { ' ' }
  })

  picture + "   * visited   ? paused to think   . wall or gap never sensed\n"
}

fn exploration_totals(maze: Maze, laps: [Lap]) -> Text {
  pauses = laps.flat_map(lap => lap.pauses)
  repairs = laps.sum(lap => lap.repairs)
  cell_count = Int(maze.grid.width) * maze.grid.height
  """
    Visited {cells_visited(laps).size} of {cell_count} cells in {seconds(laps.sum(lap => lap.end - lap.start))}.
    Paused {pauses.size.with_noun("time", "times")}, for {seconds(pauses.sum(pause => pause.ticks))} in all.
    Made {repairs.with_noun("repair", "repairs")}, {(repairs - pauses.sum(pause => pause.repairs)).with_commas()} of them without pausing.

    """
}

fn race_map(maze: Maze, trial: Trial, race: Lap) -> Text {
  arrows = Map.of_pairs(steps_of(maze.grid, race.path))
  draw(trial.robot.map, cell => landmark(maze, cell) else arrows.get(cell).map(arrow) else ' ')
}

fn race_result(maze: Maze, race: Lap) -> Text {
  set_off = race.set_off else panic("the start is never a goal")
  cells = (race.path.size - 1).with_noun("cell", "cells")
  turns = (legs_of(maze.grid, race.path).size - 1).with_noun("turn", "turns")
  top_speed = hundredths(race.top_speed * ticks_per_second / (10 * millimeter))
  "Timed run: {seconds(race.end - set_off)} for {cells} and {turns}, at up to {top_speed} m/s.\n"
}

fn verdict_line(maze: Maze, settings: Settings, trial: Trial) -> Text {
  match verdict.judge(maze, trial.robot.map, settings.acceleration) {
    :sure => "Sure: no route in this maze is quicker.\n"
    :unsure(hoped, best) =>
      "Not sure: an unseen route might take {seconds(hoped)}. The maze's best is {seconds(best)}.\n"
  }
}

fn cells_visited(laps: [Lap]) -> Set<Cell> { Set.of(laps.flat_map(lap => lap.path)) }

// Returns each cell that the path leaves, and the heading that it leaves by.
fn steps_of(grid: Grid, path: [Cell]) -> List<(Cell, Heading)> {
  List.filled_by(path.size - 1, i => {
    heading = Heading.all.first_where(side => grid.edge(path[i], side)?.to == path[i + 1])
      else panic("the body moves a cell at a time")
    (path[i], heading)
  })
}

fn legs_of(grid: Grid, path: [Cell]) -> List<Leg> {
  headings = steps_of(grid, path).map(step => step.1)
  headings.chunks_by(heading => heading).map(run => Leg { heading: run[0], cells: u8(run.size) })
}

fn landmark(maze: Maze, cell: Cell) -> Char? {
  if cell == maze.start { 'S' } else if maze.goals.has(cell) { 'G' } else { none }
}

table arrow(heading: Heading) -> Char {
  :north => '^'
  :east  => '>'
  :south => 'v'
  :west  => '<'
}

fn initial(heading: Heading) -> Text { heading.name[..1].upper_ascii() }

fn seconds(ticks: Int) -> Text { "{hundredths(ticks * 100 / ticks_per_second)} s" }

fn hundredths(count: Int) -> Text { "{count / 100}.{(count % 100).zero_pad(2)}" }
