// Prints how many bytes a Robot takes in this build, padding included. test/memory.sh runs it.
import runtime
import tasks
import /src/cell_set { CellSet }
import /src/grid { Grid }
import /src/robot { Robot }
import /src/settings { Settings }

// Enough that the allocator's own few bytes are lost in the division.
const copies = 10_000

fn memory_left() -> Int {
  runtime.read(:memory_left) else panic("the task has a memory limit")
}

fn main() {
  settings = Settings { acceleration: 400, range: 270, allowance: 4, search_limit: :unlimited }
  robot = Robot.new(Grid { width: 16, height: 16 }, 0, CellSet.new(), settings)

  // The limit is only there to have the runtime count what's allocated.
  tasks.isolated(limits: tasks.Limits { memory: 1 << 30 }, () => {
    before = memory_left()
    var robots = List.filled(copies, robot)

    // They're used on both sides of the reading, so that the compiler has to keep them whole.
    for edit one in robots { _ = one.tick() }
    Console.print("{(before - memory_left()) / copies}")
    for edit one in robots { _ = one.tick() }
  })
}
