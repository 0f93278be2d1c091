// What --search does, as the command shows it.
import server/scenarios { CommandResult, run_command }
import ./command {
  best_of_detour, best_run_of_contest, contest, detour, search_lines, small, sure, unreachable,
  unsure_of_detour, with_tool,
}

const out_of_time_report: Str = embed "../test/out_of_time.out"
const just_in_time_report: Str = embed "../test/just_in_time.out"

test "a search finds the quicker route, if there's time" with scenarios {
  with_tool(() => {
    expect run_command("- --search {each(0, 1)} --brief", input: detour)
      == CommandResult { stdout: unsure_of_detour }
    expect run_command("- --search {each("600", "3600", "all")} --brief", input: detour)
      == CommandResult { stdout: best_of_detour }
  })
}

test "an unreachable goal gets no search" with scenarios {
  with_tool(() => {
    expect run_command("sealed --search all") == run_command("sealed")
    expect run_command("sealed --search all --brief")
      == CommandResult { exit_code: 1, stdout: unreachable }
  })
}

test "it goes from one look to the next, and then home" with scenarios {
  with_tool(() => {
    expect search_lines("--search all", detour) == [
      "11.26 s F1 is back at the start",
      "11.26 s F1 thinks for 0.38 s, repairing 151 cells",
      "11.64 s F1 drives N3",
      "12.72 s F4 thinks for 0.37 s, repairing 143 cells",
      "13.09 s F4 drives S1 W3 N1",
      "15.51 s C4 thinks for 0.31 s, repairing 120 cells",
      "15.82 s C4 is sure of its route",
      "15.82 s C4 thinks for 0.05 s, repairing 20 cells",
      "15.87 s C4 drives E1 S1 E2 S2",
      "18.89 s F1 is back at the start",
    ]

    expect run_command("- --search all", input: detour).stdout.contains(
      "Visited 15 of 24 cells in 18.89 s.\nPaused 6 times, for 1.21 s in all.\nMade 587 repairs"
    )
  })
}

test "out of time, it finishes its move or breaks off its thought, and goes home" with scenarios {
  with_tool(() => {
    expect run_command("- --search 12", input: detour)
      == CommandResult { stdout: out_of_time_report }
    expect search_lines("--search 12", detour)[2..] == [
      "11.64 s F1 drives N2",
      "12.58 s F3 runs out of search time",
      "12.58 s F3 thinks for 0.05 s, repairing 20 cells",
      "12.63 s F3 drives S2",
      "13.57 s F1 is back at the start",
    ]

    expect search_lines("--search 13", detour)[4] == "13.00 s F4 runs out of search time"
  })
}

test "a choice that's finished just as the time runs out still counts" with scenarios {
  with_tool(() => {
    options = "--accel 6 --think 2 --search 10 --margin 60"
    expect search_lines(options, detour).last() == "10.00 s F1 finds no gain worth looking for"
    expect run_command("- {options}", input: detour)
      == CommandResult { stdout: just_in_time_report }
  })
}

test "a robot that's already sure doesn't set out" with scenarios {
  with_tool(() => {
    expect search_lines("--search all", small) == [
      "13.66 s A1 is back at the start",
      "13.66 s A1 thinks for 0.28 s, repairing 112 cells",
      "13.94 s A1 is sure of its route",
    ]
  })
}

test "it searches if it's home a tick before the limit, and not if it's home on it" with scenarios {
  with_tool(() => {
    expect search_lines("--accel 12 --search 8", small) == [
      "7.99 s A1 is back at the start",
      "7.99 s A1 thinks for 0.01 s, repairing 4 cells",
      "8.00 s A1 runs out of search time",
    ]

    expect search_lines("--accel 5 --range 90 --think 1 --search 15", small)
      == ["15.00 s A1 is back at the start"]
  })
}

test "a place that it wanted to see may be walled off" with scenarios {
  maze = """
    o---o---o---o---o---o---o
    |   | G |   |   |     G |
    o---o   o---o---o   o---o
    |       |   |         S |
    o---o---o---o---o---o---o
    """

  with_tool(() => {
    expect run_command("- --search all --range 90 --think 1 --brief", input: maze)
      == CommandResult {
        stdout: "Timed run: 1.77 s for 3 cells and 2 turns, at up to 0.84 m/s.\n" + sure,
      }
  })
}

test "in the contest maze, it's sure and home by 400 s" with scenarios {
  with_tool(() => {
    expect run_command("- --search all --brief", input: contest)
      == CommandResult { stdout: best_run_of_contest + sure }

    lines = search_lines("--search all", contest)
    (time, event) = lines[lines.size - 1].cut(' ')
    expect event == "s A1 is back at the start" and time.to_float() is some(home) and home <= 400
  })
}

test "the first trip and the way home may both run past the search's limit" with scenarios {
  with_tool(() => {
    expect search_lines("--search 30", contest) == ["67.21 s A1 is back at the start"]
    expect search_lines("--search 200", contest).last() == "217.95 s A1 is back at the start"
  })
}
