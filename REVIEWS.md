# Reviews

## 2027-01-07, at 55e62ee
One small bug, in the memory figure. No wrong route, time, map, verdict or exit code turned up in any trial.

### What was tried
- 41,292 trials in 10,000 random mazes, from two cells to 16 x 16, with up to 20 goals, some unreachable, and each setting at its extremes. A separate model checked each report's drives, exploration map, totals, timed run, last line and exit code. All agreed, and the slowest trial took 0.02 s.
- Among those, margins of exactly the hoped-for gain and of 0.01 s less, and time limits that fall in the middle of a search, with a margin and without. The 16 given cases pass too.
- Odd and out-of-range numbers for each option. Maze files with a byte-order mark, CRLF or trailing space, in UTF-16, cut short, doubled, empty, endless or behind a link. The report piped back in, closed input, and full or closed output.

### Bugs
1. **The memory figure is 32 bytes too low.** This is minor, since the robot still keeps under a kilobyte.
   - Input: any trial, such as `tmp/main mazes/small.txt` after `stet build` on x86-64.
   - Right answer: 888 bytes. NOTES.md says that the figure covers all that the controller keeps from tick to tick, and that's what a `Robot` takes in the built program. `stet asm Robot.tick -v` shows it reading and writing the robot's byte 880 (`[rdi+0x370]`). In a scratch program, a list of 300,000 robots had a stride of 888 bytes, and took 888 bytes of resident memory for each.
   - What it did: it printed `in 856 bytes of memory`. README.md gives 856 too, and the test "the robot fits in a kilobyte" passes with it.

### For the owner to decide
README.md or NOTES.md names each of these gaps, so they aren't counted as bugs.
1. **With its call stack, the robot needs more than a kilobyte.** SPEC.md says "under a kilobyte of robot memory", and NOTES.md leaves the stack out. By `stet asm` on x86-64, the frames of `Robot.tick`, `Choice.repair_one` and `Route.best_leg` add up to about 370 bytes, so a search needs over 1,200 in all. A builder who picks a 1 KB chip by the report could run out. Should the kilobyte include the stack, or the report say that it doesn't?
2. **`--search all` ignores `--margin`, and the report doesn't say so.** In mazes/contest.txt, `--search all --margin 1` is home at 236.43 s, and `--search 3600 --margin 1` at 195.06 s, with the same timed run. The margin's ticket makes no exception for `all`, and it's for a builder who can't tell what time to give, who is likely to try `all` first. This is the open question in NOTES.md.
3. **`--search` is when the search stops, and not when the robot is home.** In mazes/contest.txt, `--search 200` is home at 217.95 s, and `--search 30` at 67.21 s, since the first trip is never cut short. A builder with a fixed time slot has to allow for that.
