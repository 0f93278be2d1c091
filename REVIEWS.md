# Reviews

## 2027-01-07, at 55e62ee
One small bug, in the memory figure. No wrong route, time, map, verdict or exit code turned up in any trial.

### What was tried
- 41,292 trials in 10,000 random mazes, from two cells to 16 x 16, with up to 20 goals, some unreachable, and each setting at its extremes. A separate model checked each report's drives, exploration map, totals, timed run, last line and exit code. All agreed, and the slowest trial took 0.02 s.
- Among those, margins of exactly the hoped-for gain and of 0.01 s less, and time limits that fall in the middle of a search, with a margin and without. The 16 given cases pass too.
- Odd and out-of-range numbers for each option. Maze files with a byte-order mark, CRLF or trailing space, in UTF-16, cut short, doubled, empty, endless or behind a link. The report piped back in, closed input, and full or closed output.

### Bugs
1. **The memory figure is 32 bytes too low.** This is minor, since the robot still keeps under a kilobyte.
   - Input: any trial, such as `tmp/main mazes/small.txt` after `stet build` on x86-64.
   - Right answer: 888 bytes. NOTES.md says that the figure covers all that the controller keeps from tick to tick, and that's what a `Robot` takes in the built program. `stet asm Robot.tick -v` shows it reading and writing the robot's byte 880 (`[rdi+0x370]`). In a scratch program, a list of 300,000 robots had a stride of 888 bytes, and took 888 bytes of resident memory for each.
   - What it did: it printed `in 856 bytes of memory`. README.md gives 856 too, and the test "the robot fits in a kilobyte" passes with it.

### For the owner to decide
README.md or NOTES.md names each of these gaps, so they aren't counted as bugs.
1. **With its call stack, the robot needs more than a kilobyte.** SPEC.md says "under a kilobyte of robot memory", and NOTES.md leaves the stack out. By `stet asm` on x86-64, the frames of `Robot.tick`, `Choice.repair_one` and `Route.best_leg` add up to about 370 bytes, so a search needs over 1,200 in all. A builder who picks a 1 KB chip by the report could run out. Should the kilobyte include the stack, or the report say that it doesn't?
2. **`--search all` ignores `--margin`, and the report doesn't say so.** In mazes/contest.txt, `--search all --margin 1` is home at 236.43 s, and `--search 3600 --margin 1` at 195.06 s, with the same timed run. The margin's ticket makes no exception for `all`, and it's for a builder who can't tell what time to give, who is likely to try `all` first. This is the open question in NOTES.md.
3. **`--search` is when the search stops, and not when the robot is home.** In mazes/contest.txt, `--search 200` is home at 217.95 s, and `--search 30` at 67.21 s, since the first trip is never cut short. A builder with a fixed time slot has to allow for that.

## 2027-01-07, at fac7da1
No new bug. The code is as it was for the review above, so its bug and its three questions still stand. That review checked the robot's answers, and this one its decisions, its worst cases and its surroundings.

### What was tried
- A separate tick-by-tick model of the rules in NOTES.md, with thought unlimited, in 6,000 mazes. They included open rooms and regular patterns with many ties, and ranges a millimeter either side of a wall. It predicted every move of the exploration and the search, and each event's cell and time. Its order for equally quick routes and equally far walls came from the code, since the notes give none.
- The programs from before each of the last two tickets (4e3d14c and 6fbdca6), against today's, in 6,000 more mazes with `--think` from 1 to 1,000. Apart from the memory figure and the added `Sure` or `Not sure` line, the reports were the same. A search never changed the first trip, `--brief` matched the report's end, and each pause's repairs fitted its length and the allowance.
- About 38,000 trials that changed a 16 x 16 maze a few walls at a time, toward the longest search, the most repairs and the slowest race. None crashed. The worst mazes took 4,766 s on the robot's clock, 211,047 repairs and a 331 s race, and each ran in under 0.1 s.
- The same maze under different margins and time limits, comparing when the robot is home.
- Input from a terminal, a slow pipe or a file that's being replaced. Non-blocking pipes, signals, a limit on the output's size, odd file names, repeated options, and input of exactly a megabyte and a byte more. Mazes with tabs, indents, bare CRs, a comment or a missing line. All were read or refused properly.

### For the owner to decide
Neither breaks a rule of the spec or the ticket, so they aren't counted as bugs.
1. **The way home from a search explores, so a margin can make the trial longer.** The robot heads home through unsensed walls as if they were gaps, though it knows a way back. The margin is meant to save the battery, and README.md says that it "only cuts a search short". In this maze, `--search 3600` is home at 17.49 s, and with `--margin 1` at 18.18 s:

       o---o---o---o---o---o---o
       |   |   |       |       |
       o   o---o---o---o---o   o
       |                   |   |
       o   o---o---o   o   o   o
       |           |           |
       o   o---o   o   o---o   o
       |   |           | G     |
       o   o   o---o---o---o---o
       | S     |               |
       o---o---o---o---o---o---o

   That's rare: 8 of 7,263 searches that a margin ended, in random mazes with the default robot. The worst, in a 16 x 16 maze with `--margin 0.5`, was home 30 s later and also raced 0.17 s slower. The way home also adds to question 3 above: in one of 3,000 contest-style mazes, `--search 77` was home at 153 s, after many dead ends. Should the robot go home by passages that it knows? The tickets ask for it to keep mapping, and to go home as it does today.
2. **There's no way to stop by the margin alone.** NOTES.md offers `--search 3600` for that, but a search can outlast it. With `--accel 0.5 --range 90 --think 1 --margin 1`, the worst maze above ran out of search time with 1.94 s still hoped for. It takes a maze that's built for it, since the longest of 1,000 random ones was home at 871 s. Letting the margin apply to `all`, as in question 2 above, would settle this too.
