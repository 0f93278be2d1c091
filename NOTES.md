# Notes

## Open questions
None.

## Rules that must always hold
These hold throughout a search too.
1. The robot decides only from walls that it has sensed, and its map is never wrong.
2. It always has room to brake, even if its plan isn't ready, and never asks more of its motors than their acceleration.
3. It drives only through passages that it knows are open, above all in the timed run.
4. It calls the goal unreachable only when that's true, and otherwise gets there.
5. The timed run takes the quickest route that it knows.
6. It never repairs more cells in a tick than it's allowed.
7. All that it remembers fits in under a kilobyte, with two bits for each wall. The memory figure is the room that this really takes in the program built for x86-64, padding included.
8. The robot or the report says "sure" only when no route in the maze is quicker.
9. With `--search all`, every trial whose goal is reachable ends, and ends sure. So `all` ignores `--margin`.
10. A search never makes the timed run slower than without one, and never makes the robot give up on a goal that it can reach.
11. When the margin ends a search, the timed run is slower than the maze's best by no more than the margin.
12. A margin of 0 is the same as none.
13. The line that says the margin is ignored never changes standard output or the exit code, even if standard error is closed or full.

## Other rules
- A maze has at most 16 x 16 cells. Blank lines above it are refused, and a byte-order mark is accepted.
- The best route is the quickest, so a long straight can beat a shorter zigzag.
- The robot is told the maze's size (and so its outer wall), the start and the goal, and no inner wall. It maps until it's home for the last time, and maps nothing in the race.
- The robot starts in the middle of its cell, facing north. Its sensors and odometry are exact, and only acceleration limits its speed.
- It drives straight and stops to turn on the spot, with wheels 72 mm apart. It takes no curves or diagonals.
- The sensors see along the rows and columns until a wall stops them, and see nothing in the middle of a turn.
- While exploring, it treats an unseen wall as a gap and heads for the fewest cells. In a tie it prefers straight on, then right, then left.
- A plan is ready when no cell is waiting for repair. Until then the robot finishes what it has committed to, and waits. A pause is time spent standing still for that reason.
- The allowance pays for repairs, in exploring, searching and planning the race. A repair changes one cell's distance or time at most, and counts even if it changes nothing. Recording a sighting, clearing the table for a new plan and reading the next move from a finished plan are free.
- It reaches the goal by stopping in the middle of any G cell.
- The stopwatch runs from its first forward movement to that stop, so planning and lining up aren't timed.
- The kilobyte, and the memory figure, cover all that the controller keeps from tick to tick. They leave out the simulated body, the report and the call stack, and the heading says so of the stack.
- The timeline lists drives, pauses and events. A turn gets no line.

## The search
- The robot is sure when its quickest known timed run would be no quicker even if every wall that it hasn't sensed were a gap. So it's sure in a tie.
- The first trip out and back is never cut short. The robot searches only if the clock, counted from the trial's start, is short of `--search` when it gets home. An unreachable goal gets no search.
- It searches until it's sure, what it might gain is within the margin, or the clock reaches the limit. It then finishes the moves that it's committed to, goes back to the start if it's away, and races.
- On the way home, it heads for the fewest cells, taking unsensed walls as gaps, even if it knows a quicker way.
- It sets out only for an unsensed wall on a route that could beat its quickest known one by more than `--margin`. A gain of exactly the margin isn't enough. It takes the quickest such route, and the wall on it that's the most rows and columns away, so as to see the others on the way.
- The margin is weighed only when the robot chooses, so it never cuts a look short, and never starts a search. With `--search all` it counts as 0, by rule 9.
- The line that says the margin is ignored comes before the report, once the maze and the options are accepted. It's written with or without `--brief`, and whether or not the goal is reachable. If standard error has no room for it, it's dropped and not waited for, unless the system won't let the program open that stream for itself. A search with a time gets no such line, even `--search 0`.
- `--margin` is read as `--accel` is, by its value, so `0.500` is accepted and `0.505` isn't.
- A look ends when that wall is sensed, or proves to be walled off, or a new wall turns up between two cells of that route. The robot then stops and chooses again from where it is.
- Choosing, and finding that there's nothing to set out for, are done standing still and show as a pause. Following the route to find its unsensed walls costs a repair for each cell.
- The search ends with one event. That's `is sure of its route` if there's nothing to gain, whatever the margin, and `finds no gain worth looking for` if there may be something, within the margin. Otherwise it's `runs out of search time`. Passing through a goal or the start is no event.
- `runs out of search time` is shown where and when the robot comes to rest, so it can be a little after SECONDS. A choice not to set out that's finished just as the clock reaches the limit still counts.
- The report's `Sure` or `Not sure` goes by the final map, and costs the robot nothing. So it can say `Sure` of a robot that never searched, or that stopped searching before it found that out. It takes no account of the margin.
