// mouse MAZE [--accel A] [--range MM] [--think CELLS] [--search SECONDS] [--margin SECONDS]
//   [--brief]
import cli
import exec { Exec }
import io
import net { Net }
import system
import ./body { SensorRange }
import ./maze as mazes { Maze }
import ./report
import ./search_limit { SearchLimit }
import ./settings { Allowance, Settings, max_margin_seconds }
import ./trial { Trial }

const exit_unreachable: u8 = 1
const exit_bad_input: u8 = 2
const exit_output_lost: u8 = 3

const ignored_margin_warning =
  "mouse: --search all ignores --margin. To stop by the margin, give --search a time, such as 3600."

// The largest maze takes about 2 KB, so this leaves ample room for space at the ends of lines.
const max_input_bytes = 1 << 20

// The same range as units.Acceleration, in m/s².
type Hundredths = Decimal(2)
type MetricAcceleration = Hundredths where 0.5 <= it <= 50

// A tick is a hundredth of a second, so its `units` are a settings.Margin.
type MarginSeconds = Hundredths where 0 <= it <= max_margin_seconds

// Sends a robot to explore a maze, and then to race the best route that it knows.
data Options {
  maze: cli.FileOrDash,           // a maze in micromouse text format, or - for standard input
  accel: MetricAcceleration = 4,  // how hard the wheels speed up and brake, in m/s²
  range: SensorRange = 270,       // how far the sensors see, in mm. A cell is 180 mm
  think: Allowance = 4,           // how many cells the planner may repair in each 10 ms tick
  // search for a quicker route until this time, up to 3600, or all
  search: SearchLimit = :seconds(0),
  margin: MarginSeconds = 0,  // the gain that isn't worth searching for. --search all ignores it
  brief: Bool,                // print only the result
}

Options is cli.Cli {
  maze as "MAZE",
  accel as "--accel A",
  range as "--range MM",
  think as "--think CELLS",
  search as "--search SECONDS",
  margin as "--margin SECONDS"
}

fn Options.settings(self) -> Settings {
  Settings {
    acceleration: u16(@accel.units),
    range: @range,
    allowance: @think,
    search_limit: @search,
    margin: u16(@margin.units),
  }
}

fn main() -> u8 {
  options = cli.read<Options>("mouse") catch e { return cli.report(e) }
  maze = read_maze(options.maze) catch e { return io.report(exit_bad_input, "mouse: {e}") }
  settings = options.settings()
  if settings.ignores_margin() { warn(ignored_margin_warning) }

  outcome = trial.run(maze, settings)
  print_report(maze, settings, outcome, options.brief) catch e {
    return io.report(exit_output_lost, "mouse: the output is incomplete: {e}")
  }

  if outcome.robot.stage() is :gave_up { exit_unreachable } else { 0 }
}

type BadInput = unreadable(io.Error) | malformed(mazes.BadMaze)

BadInput is Shown {
  fn text(self) -> LogLine {
    match self {
      :unreadable(io.Error { reason: :too_large, .. }) =>
        "the input is over a megabyte, which is too large for a maze"
      :unreadable(problem) => "{problem}"
      :malformed(problem) => "{system.unquoted_line(problem.text())}"
    }
  }
}

fn read_maze(file: cli.FileOrDash) -> Maze {
  input = io.reader_or_stdin(file.path()).read_all(max_input_bytes) catch e {
    fail BadInput.unreadable(e)
  }

  mazes.parse(input.utf8_lossy()) catch e { fail BadInput.malformed(e) }
}

// Writes a line to standard error if there's room. io.print_error would wait on a full pipe, and
// hold up the report, so it's only for a stream that can't be opened to write without waiting.
fn warn(line: Str) {
  match Exec.standard_stream(:error) {
    :ok(stream) => _ = Net.write_some(stream, "{line}\n")
    :failed(_) => io.print_error(line)
  }
}

fn print_report(maze: Maze, settings: Settings, outcome: Trial, is_brief: Bool) {
  text = if is_brief {
    report.conclusion(maze, settings, outcome)
  } else {
    report.write(maze, settings, outcome)
  }

  io.write_stdout(text)
}
