# Notes

## Open questions
- **Does the kilobyte include the call stack?** It's taken not to. Built as a C library for x86-64, a tick needs 304 bytes of stack beside the robot's 792, which makes 1,096. Fitting both would take a smaller table for the plan, and a chosen processor to measure on.
- **How large may a maze be?** SPEC.md gives only the kilobyte. A 32 x 32 distance map wouldn't fit in it, so the limit is the classic 16 x 16.
- **Is the best route the shortest or the quickest?** It's taken to be the quickest, so a long straight can beat a shorter zigzag.
- **How long should the robot explore?** It goes to the goal and back once. A quicker route may lie in the part that it never saw, as it did in 645 of 3,000 random full-size mazes with loops, where the worst run took 2.5 times the best possible. It could instead explore until no unseen route can win.
- **Should it keep mapping in the race?** It records no new walls after exploring ends, so a wall that's first seen in the race is drawn as unknown. In 15 of those 3,000 mazes, such sightings would have shown a quicker route from the start. It could instead plan again, with the stopwatch running or for a second run.
- **Should clearing the table count against the allowance?** It's free, so all 256 cells are reset in one tick when a stage begins, even with `--think 1`. Charging for it would add up to 2.56 s to a stage, and nothing to the timed run.
- **Should the timeline show turns?** It lists only drives and pauses. A robot that turns round, finds a wall and then thinks or gives up leaves up to a second with no line of its own.
- **Should a maze file be allowed a byte-order mark, or blank lines above it?** Both are refused, as a bad top wall.
- **What is it told beforehand?** As in a contest: the maze's size (and so its outer wall), the start and the goal. It isn't told any inner wall.

## Rules that must always hold
1. The robot decides only from walls that it has sensed, and its map is never wrong.
2. It always has room to brake, even if its plan isn't ready, and never asks more of its motors than their acceleration.
3. It drives only through passages that it knows are open, above all in the timed run.
4. It calls the goal unreachable only when that's true, and otherwise gets there.
5. The timed run takes the quickest route that it knows.
6. It never repairs more cells in a tick than it's allowed.
7. All that it remembers fits in under a kilobyte, with two bits for each wall.

## Other rules
- The robot starts in the middle of its cell, facing north. Its sensors and odometry are exact, and only acceleration limits its speed.
- It drives straight and stops to turn on the spot, with wheels 72 mm apart. It takes no curves or diagonals.
- The sensors see along the rows and columns until a wall stops them, and see nothing in the middle of a turn.
- While exploring, it treats an unseen wall as a gap and heads for the fewest cells. In a tie it prefers straight on, then right, then left.
- A plan is ready when no cell is waiting for repair. Until then the robot finishes what it has committed to, and waits. A pause is time spent standing still for that reason.
- The allowance pays for repairs, both in exploring and in planning the race. A repair changes one cell's distance or time at most, and counts even if it changes nothing. Recording a sighting and reading the next move from a finished plan are free.
- It reaches the goal by stopping in the middle of any G cell.
- The stopwatch runs from its first forward movement to that stop, so planning and lining up aren't timed.
- The memory figure is all that the controller keeps from tick to tick. It leaves out the call stack, the simulated body and the report.
