# Maze Mouse Trials

This command is for people who build maze robots. It shows how a robot with little memory, and no time to stop and think, would do in a given maze. The simulated robot explores to the goal and back, searches on for a quicker route if it's given the time, and then races the quickest route that it knows.

## A first trial
This maze is mazes/small.txt. The robot starts at `S` and has to reach `G`.

    o---o---o---o---o---o
    |           |     G |
    o   o---o   o   o   o
    |   |       |   |   |
    o   o   o---o   o   o
    |   |       |   |   |
    o   o---o---o   o   o
    | S                 |
    o---o---o---o---o---o

Build the program, and send the robot in:

    stet build
    tmp/main mazes/small.txt

It prints this report:

    Maze    5 x 4 cells
    Body    accelerates at 4.00 m/s², senses 270 mm
    Brain   repairs 4 cells a tick, in 888 bytes of memory plus its call stack

    EXPLORATION
       0.00 s  A1   thinks for 0.04 s, repairing 16 cells
       0.04 s  A1   drives N3 E2 S1 W1 S1 E1 W1 N1 E1 N1 W2 S3 E4 N3
      10.99 s  E4   reaches the goal
      10.99 s  E4   thinks for 0.04 s, repairing 16 cells
      11.03 s  E4   drives W1 S3 W3
      13.66 s  A1   is back at the start

       o---o---o---o---o---o
     4 | *   *   * | *   G |
       o   o---o   o   o   o
     3 | * | *   * | * | * |
       o   o   o---o   o   o
     2 | * | *   * | * | * |
       o   o---o---o   o   o
     1 | S   *   *   *   * |
       o---o---o---o---o---o
         A   B   C   D   E
       * visited   ? paused to think   . wall or gap never sensed

    Visited 20 of 20 cells in 13.66 s.
    Paused 2 times, for 0.08 s in all.
    Made 111 repairs, 79 of them without pausing.

    TIMED RUN
      13.66 s  A1   thinks for 0.13 s, repairing 52 cells
      14.13 s  A1   drives E4 N3
      15.96 s  E4   reaches the goal

       o---o---o---o---o---o
     4 |           |     G |
       o   o---o   o   o   o
     3 |   |       |   | ^ |
       o   o   o---o   o   o
     2 |   |       |   | ^ |
       o   o---o---o   o   o
     1 | S   >   >   >   ^ |
       o---o---o---o---o---o
         A   B   C   D   E

    Timed run: 1.83 s for 7 cells and 1 turn, at up to 1.68 m/s.
    Sure: no route in this maze is quicker.

Each line of a timeline gives the time, the robot's cell and what it does there. `N3 E2` is three cells north and then two east. The robot thinks as it rolls, by repairing a few cells of its distance map in each 10 ms tick, and it only stands still to think when its plan isn't ready. The first map shows the walls that it sensed, and the second shows its timed run.

The 888 bytes leave out the call stack. A search needs about 370 bytes of stack on x86-64, which makes over 1,200 in all, so **a 1 KB chip may be too small.**

## Your own maze and robot
A maze is a text file like the one above, or `-` for standard input. It has up to 16 x 16 cells, a closed outer wall, one `S` and at least one `G`. Posts are `o` or `+`. Input over a megabyte is refused. There are more mazes in mazes/, where contest.txt is a full-size one.

| Option | Meaning | Default |
|-|-|-|
| `--accel A` | How hard the wheels speed up and brake, from 0.5 to 50 m/s² | 4 |
| `--range MM` | How far the front, left and right sensors see, from 90 mm up. A cell is 180 mm | 270 |
| `--think CELLS` | How many cells the planner may repair in a tick, from 1 up | 4 |
| `--search SECONDS` | When to stop searching for a quicker route, as a whole number from 0 to 3600, or `all` for no limit | 0 |
| `--margin SECONDS` | The gain in the timed run that isn't worth searching for, from 0 to 60 with two decimal places at most | 0 |
| `--brief` | Print only the last two lines, or the line that says the goal is unreachable | |

The exit code is 0 after a timed run, 1 if the goal is unreachable (try mazes/sealed.txt), 2 for a bad maze or option, and 3 if the output is lost.

## Searching for a quicker route
The report's last line says `Sure` if the timed run would be no quicker even if every wall that the robot hasn't sensed were a gap. Otherwise it gives the time that such a route might take, and the real maze's best. In mazes/detour.txt, the first trip misses the best route:

    $ tmp/main mazes/detour.txt --brief
    Timed run: 4.93 s for 10 cells and 6 turns, at up to 1.45 m/s.
    Not sure: an unseen route might take 2.77 s. The maze's best is 3.93 s.

With `--search`, the robot sets out again after its first trip, and here it finds that route:

    $ tmp/main mazes/detour.txt --search all --brief
    Timed run: 3.93 s for 10 cells and 4 turns, at up to 1.45 m/s.
    Sure: no route in this maze is quicker.

A search continues the timeline until the robot `is sure of its route`, or `runs out of search time` because the trial's clock has reached the limit. With a `--margin`, it may end with `finds no gain worth looking for`, when an unseen route might be quicker but by no more than that. The robot then goes home and races. With `--search all` in mazes/contest.txt, it's home at 236 s. With `--search 3600 --margin 1`, it's home at 195 s, and its timed run is as quick.

A margin needs a search with a time. `--search all` always ends sure, so it ignores a margin above 0, and says so on standard error. With no `--search`, a margin does nothing and says nothing.

Neither `--search` nor `--margin` says when the robot will be home:
- `--search` is when the search stops. The first trip is never cut short, and the way home and the race come on top. In mazes/contest.txt, `--search 200` is home at 217.95 s, and `--search 30` at 67.21 s.
- On the way home, the robot heads for the fewest cells, taking unsensed walls as gaps. It may try unseen shortcuts that prove to be dead ends, so it can take far longer than by a way that it knows.
- A margin ends the search no later, but now and then gets the robot home later. In mazes/late.txt, `--search 3600` is home at 17.49 s, and with `--margin 1` at 18.18 s.
- `--search 3600` is still a time limit, and may end a very slow search before the margin does.

## How it works
On each tick, src/rig.stet passes what the body senses to the controller, and the controller's wheel speeds back to the body. The controller, in src/robot.stet, never gets the maze, and stages.stet takes it from the first trip through the search to the race. Its planner (flood.stet while exploring, route.stet for the race) points the way only when its plan is ready. The pilot commits to one known passage at a time, and the drive always keeps room to stop in the last of them. So a late plan just means that the robot brakes and waits.

A search uses the same table for three plans in turn. The robot times its quickest known route. It plans again with unsensed walls as gaps, and if that's quicker by more than the margin, picks an unsensed wall on that route (choice.stet). Then it floods its way to that wall, and begins again. The report's last line is worked out separately, in verdict.stet.

NOTES.md has the finer rules. `stet prove` checks the proofs, and `stet test --scripts` runs the tests.

## What's proved
The compiler proves these for every maze and every setting, with or without a search.
- **Every trial ends.** The robot gives up exactly when no route leads from the start to a goal. Otherwise it goes to a goal, comes back to the start, searches if there's time, races from the start, and stops in the middle of a goal.
- **It brakes in time.** However late its plan is, it has room to stop in the middle of the last cell that it has committed to. It never hits a wall, skids or turns off center.
- **It drives only through passages that it knows are open,** while exploring, searching and racing.
- **Its map is never wrong.** It starts with no inner walls known, and learns only of a wall or gap that a beam falls on, within range and with no wall in between.
- **It keeps to its allowance.** In a tick, it changes the distance or time of no more cells than `--think` allows, apart from clearing them all for a new plan. This counts cells, and not processor time.
- **A finished plan is the best on its map.** While exploring, it gives the fewest steps, with unsensed walls taken as gaps. For the race, it gives the quickest route through known passages.
- **The race keeps to its plan.** The robot follows a quickest known route, one whole straight after another.
- **"Sure" is right.** The robot or the report is sure only when no route in the maze is quicker than the quickest known one. The report is sure exactly when taking unsensed walls as gaps would give no quicker route.
- **A search ends as it should.** The robot sets out only when it isn't sure, and begins no more of the search's moves once it's out of time. It doesn't race until it's sure, within the margin or out of time. With `all`, a trial whose goal is reachable ends sure, whatever the margin.
- **A margin costs no more than itself.** When the margin ends a search, no route in the maze beats the quickest known one by more than the margin. Except with `all`, the robot sets out only when taking unsensed walls as gaps would gain more than the margin. A margin of 0 never ends a search.
- **Its quickest known route never gets slower** as it explores. That a search never slows the timed run also needs the first trip to be the same with a search as without, which is only tested.
- **Nothing in the body or the controller panics or overflows,** and the controller doesn't allocate as it senses or ticks.

The proofs have these limits:
- They cover the trial, and the decision between `Sure` and `Not sure`. Reading the maze and the options is only tested, and so is printing the report, with all of its words and figures.
- "Quicker" goes by the planner's times, which count a quarter turn and a straight from rest to rest for each leg of a route. That the timed run really takes that long, less its first turn, is only tested.
- "Out of time" goes by the robot's own clock. That this happens at `--search` seconds on the timeline is only tested.
- The body is the simulated one in src/body.stet, whose sensors and wheels are exact.

The claims on `trial.run`, `Rig` and `Robot` state most of these rules, and the longer arguments are in src/proofs/.

## What's checked as it runs
The body still checks each tick for a crash, though none can happen. The tallies of ticks and repairs are checked for overflow, and so is the arithmetic that reads the maze and writes the report.

## What's only tested
Tests check these on sample and generated mazes, and no proof covers them.
- The timed run takes as long as a plain search's best through the known passages, and a move takes as long as Newton's laws say, to a tick or two. The planner's time for each turn and straight is checked against the drive at every acceleration.
- The map has every wall that a beam has reached while exploring or searching, and changing all the others changes nothing that the robot does. The test works out the beams from the wheels alone.
- The robot sets out only for an unsensed wall on a route that could beat its quickest known one by more than any margin that applies, and commits to no more moves toward it once that route is blocked. It's home by 400 s in the contest maze.
- A margin ends a search no later than it would end without one. Until then the robot drives and pauses as it would with none, and a trial that the margin doesn't end is unchanged. A robot that finds nothing at all to gain says that it's sure, whatever the margin.
- The two times in a `Not sure` line are those of a plain search, and the robot's clock is the timeline's.
- The memory figure, here and in the report, is what the robot keeps from tick to tick, and is under a kilobyte, with two bits for each wall. test/memory.sh measures a robot as `stet build` lays it out, padding included. No test measures the call stack, whose size was read from the machine code.
- The maze file and the options are read as described above. The record of laps and pauses, the report, the line about an ignored margin and the exit codes are right, and this page's examples print what it shows.
