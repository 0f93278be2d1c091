// Runs the real main on a simulated machine, for the tests of the whole command.
import server/scenarios { CommandResult, run_command }
import ./main

pub const small: Str = embed "../mazes/small.txt"
pub const sealed: Str = embed "../mazes/sealed.txt"
pub const detour: Str = embed "../mazes/detour.txt"
pub const contest: Str = embed "../mazes/contest.txt"
pub const late: Str = embed "../mazes/late.txt"
pub const small_report: Str = embed "../test/small.out"

pub const sure = "Sure: no route in this maze is quicker.\n"

pub const unreachable =
  "The goal is unreachable: the walls that were sensed cut it off from the start.\n"

pub const unsure_of_detour = """
  Timed run: 4.93 s for 10 cells and 6 turns, at up to 1.45 m/s.
  Not sure: an unseen route might take 2.77 s. The maze's best is 3.93 s.

  """

pub const best_of_detour = "Timed run: 3.93 s for 10 cells and 4 turns, at up to 1.45 m/s.\n" + sure
pub const best_of_small = "Timed run: 1.83 s for 7 cells and 1 turn, at up to 1.68 m/s.\n" + sure
pub const best_run_of_contest = "Timed run: 19.19 s for 48 cells and 23 turns, at up to 2.24 m/s.\n"

pub fn with_tool(scene: fn()) {
  scenarios.run(main.main, autostart: false, files: [("small", small), ("sealed", sealed)], scene)
}

pub fn refusal(message: Str) -> CommandResult {
  CommandResult { exit_code: 2, stderr: "mouse: {message}\n" }
}

// Writes a count of hundredths as an option takes it.
pub fn two_places(count: Int) -> Text { "{count / 100}.{(count % 100).zero_pad(2)}" }

// The parts of a report that the tests read. With an unreachable goal, the race's are empty.
pub data Sections {
  heading: Text,
  exploration: Text,
  race: Text = "",
  race_map: Text = "",
  conclusion: Text,
}

pub fn sections_of(stdout: Str) -> Sections {
  match stdout.split_text("\n\n").list() {
    [heading, exploration, _map, _totals, race, race_map, conclusion] => Sections {
      heading,
      exploration: exploration.trim_prefix("EXPLORATION\n"),
      race: race.trim_prefix("TIMED RUN\n"),
      race_map,
      conclusion,
    }
    [heading, exploration, _map, _totals, conclusion] => Sections {
      heading,
      exploration: exploration.trim_prefix("EXPLORATION\n"),
      conclusion,
    }
    else => panic("this isn't a report: {stdout}")
  }
}

// Returns the exploration's timeline from where the robot first gets home.
pub fn search_lines(options: Str, maze: Str) -> List<Text> {
  sections = sections_of(run_command("- {options}", input: maze).stdout)
  lines = sections.exploration.lines().map(line => line.words().list().join(" "))
  home = lines.find_where(line => line.ends_with("is back at the start")) else panic("it got lost")
  copy lines[home..]
}
