// What --margin does, as the command shows it.
import server/scenarios { CommandResult, run_command }
import ./command {
  best_of_detour, best_run_of_contest, contest, detour, late, refusal, sealed, search_lines, small,
  sure, two_places, unreachable, unsure_of_detour, with_tool,
}
import ./samples { RaceRecipe, ShortLimit, file_of, limit_of }
import ./settings { Margin }

const margin_ignored = "mouse: --search all ignores --margin. "
  + "To stop by the margin, give --search a time, such as 3600.\n"

// After the first trip, an unseen route might gain 2.16 s. After one look, it might gain 1.00 s.
test "it sets out only for a gain of more than the margin" with scenarios {
  with_tool(() => {
    expect run_command("- --search 600 --margin {each("2.16", "60")} --brief", input: detour)
      == CommandResult { stdout: unsure_of_detour }
    expect run_command("- --search 600 --margin {each("2.15", "1")} --brief", input: detour)
      == CommandResult { stdout: unsure_of_detour.replace("2.77", "3.93") }
    expect run_command("- --search 600 --margin 0.99 --brief", input: detour)
      == CommandResult { stdout: best_of_detour }
  })
}

test "when the margin ends a search, it goes home without saying that it's sure" with scenarios {
  with_tool(() => {
    expect search_lines("--search 600 --margin 2.16", detour) == [
      "11.26 s F1 is back at the start",
      "11.26 s F1 thinks for 0.31 s, repairing 121 cells",
      "11.57 s F1 finds no gain worth looking for",
    ]

    expect search_lines("--search 600 --margin 2.15", detour)[1..] == [
      "11.26 s F1 thinks for 0.38 s, repairing 151 cells",
      "11.64 s F1 drives N3",
      "12.72 s F4 thinks for 0.29 s, repairing 113 cells",
      "13.01 s F4 finds no gain worth looking for",
      "13.01 s F4 thinks for 0.05 s, repairing 20 cells",
      "13.06 s F4 drives S3",
      "14.14 s F1 is back at the start",
    ]
  })
}

test "in the contest maze, a margin of a second gets it home sooner, with as quick a run"
    with scenarios {
  with_tool(() => {
    expect run_command("- --search 600 --margin 1 --brief", input: contest) == CommandResult {
      stdout: best_run_of_contest
        + "Not sure: an unseen route might take 18.36 s. The maze's best is 19.19 s.\n",
    }

    lines = search_lines("--search 600 --margin 1", contest)
    expect lines.has("178.79 s N10 finds no gain worth looking for")
    expect lines.last() == "195.06 s A1 is back at the start"
    expect search_lines("--search all", contest).last() == "236.43 s A1 is back at the start"
  })
}

// From E4, W4 S3 would be quicker. But it counts only cells, and a way with more turns has as few.
test "a margin that ends the search sooner can get the robot home later" with scenarios {
  with_tool(() => {
    expect search_lines("--search 3600 --margin 1", late)[4..] == [
      "13.93 s E4 finds no gain worth looking for",
      "13.93 s E4 thinks for 0.06 s, repairing 24 cells",
      "13.99 s E4 drives S1 W1 S1 W2 S1 W1",
      "18.18 s A1 is back at the start",
    ]

    expect search_lines(each("--search 3600", "--search all --margin 1"), late)[4..] == [
      "14.02 s E4 drives W4 N1",
      "15.88 s A5 thinks for 0.36 s, repairing 142 cells",
      "16.24 s A5 is sure of its route",
      "16.24 s A5 thinks for 0.06 s, repairing 24 cells",
      "16.30 s A5 drives S4",
      "17.49 s A1 is back at the start",
    ]
  })
}

test "with a margin of 0, a search with no limit finds the best route" with scenarios {
  with_tool(() => {
    expect run_command("- --search all --margin 0 --brief", input: contest)
      == CommandResult { stdout: best_run_of_contest + sure }
    expect run_command("- --search all --margin 0.00 --brief", input: late) == CommandResult {
      stdout: "Timed run: 4.51 s for 11 cells and 5 turns, at up to 1.68 m/s.\n" + sure,
    }
  })
}

test "a margin starts no search, and leaves alone one that's sure or out of time" with scenarios {
  with_tool(() => {
    expect run_command("- --margin 0.5 --brief", input: detour)
      == CommandResult { stdout: unsure_of_detour }
    expect run_command("sealed --search 600 --margin 60 --brief")
      == CommandResult { exit_code: 1, stdout: unreachable }

    (options, margin, maze) = each(
      ("", "0.5", detour),
      ("--search 600", "0", detour),
      ("--search 600", "60", sealed),
      ("--search 600", "60", small),
      ("--search 12", "2.15", detour),
      ("--search 13", "2.15", detour),  // The margin would have ended it a tick later.
    )

    expect run_command("- --margin {margin} {options}", input: maze)
      == run_command("- {options}", input: maze)
  })
}

test "with no limit, it ends sure whatever the margin, and says that it ignores it" with scenarios {
  with_tool(() => {
    expect run_command("- --search all --margin {each("1", "60")}", input: detour)
      == CommandResult { ..run_command("- --search all", input: detour), stderr: margin_ignored }

    expect run_command("- --search all --margin 2.16 --brief", input: detour)
      == CommandResult { stdout: best_of_detour, stderr: margin_ignored }

    expect run_command("sealed --margin 0.01 --search all --brief")
      == CommandResult { exit_code: 1, stdout: unreachable, stderr: margin_ignored }
  })
}

test "a margin of 0, or a refused maze or option, gets no word of the margin" with scenarios {
  with_tool(() => {
    expect run_command("small --search all --margin 0.00") == run_command("small --search all")
    expect run_command("x --search all --margin 1") == refusal("\"x\": no such file or folder")
    expect run_command("- --search all --margin 1", input: small.replace("G", " "))
      == refusal("no cell is marked G, for the goal")
    expect run_command("- --search all --margin 1", input: small.replace("| S", "  S"))
      == refusal("line 8, column 1: the outer wall has a gap")
    expect run_command("small --search all --margin 1 --think 0")
      == refusal("--think must be at least 1 (see --help)")
  })
}

test "a trial says that it ignores the margin just when it does, and says nothing else" (
  recipe: RaceRecipe,
  seconds: ShortLimit?,
  margin: Margin,
  is_brief: Bool,
) with scenarios {
  maze = recipe.maze()
  options = "- --search {limit_of(seconds)}{if is_brief { " --brief" } else { "" }}"
  with_tool(() => {
    plain = run_command(options, input: file_of(maze))
    outcome = run_command("{options} --margin {two_places(margin)}", input: file_of(maze))

    expect plain.stderr == ""
    if seconds is none and margin > 0 {
      expect outcome == CommandResult { ..plain, stderr: margin_ignored }
    } else {
      expect outcome.stderr == "" and outcome.exit_code == plain.exit_code
    }
  })
}
