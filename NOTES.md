# Notes

## Open questions
None.

## Rules that must always hold
1. The robot decides only from walls that it has sensed, and its map is never wrong.
2. It always has room to brake, even if its plan isn't ready, and never asks more of its motors than their acceleration.
3. It drives only through passages that it knows are open, whether it's exploring, searching or racing.
4. It calls the goal unreachable only when that's true, and otherwise gets there, with or without a search.
5. The timed run takes the quickest route that it knows, so a long straight can beat a shorter zigzag.
6. It never repairs more cells in a tick than it's allowed.
7. All that the controller keeps from tick to tick fits in under a kilobyte, with two bits for each wall. The memory figure is the room that this really takes in the program built for x86-64, padding included. It leaves out the simulated body, the report and the call stack.
8. The robot or the report says "sure" only when no route in the maze is quicker.
9. With `--search all`, every trial whose goal is reachable ends, and ends sure. So `all` ignores `--margin`.
10. A search never makes the timed run slower than without one.
11. When the margin ends a search, the timed run is slower than the maze's best by no more than the margin. A margin of 0 is no margin.
12. The line that says the margin is ignored never changes standard output or the exit code, even if standard error is closed or full, as a pipe that nobody reads can be. With no room, it's dropped and not waited for, unless the system won't let the program open that stream for itself. It comes before the report, once the maze and the options are accepted, with or without `--brief`, and whether or not the goal is reachable. A search with a time gets no such line, even `--search 0`.

## Other rules
### The input
- Blank lines above a maze are refused. A byte-order mark, CRLF, space at the ends of lines and blank lines below it are accepted.
- `--accel` and `--margin` are read by their value, so `0.500` is accepted and `0.505` isn't.

### The robot
- The robot is told the maze's size (and so its outer wall), the start and the goal, and no inner wall. It maps until it's home for the last time, and maps nothing in the race.
- The robot starts in the middle of its cell, facing north. Only acceleration limits its speed.
- It drives straight and stops to turn on the spot, with wheels 72 mm apart. It takes no curves or diagonals.
- The sensors see along the rows and columns until a wall stops them, and see nothing in the middle of a turn.
- While exploring, it treats an unseen wall as a gap and heads for the fewest cells. In a tie it prefers straight on, then right, then left.
- A plan is ready when no cell is waiting for repair. Until then the robot finishes what it has committed to, and waits. A pause is time spent standing still for that reason.
- The allowance pays for repairs, in exploring, searching and planning the race. A repair changes one cell's distance or time at most, and counts even if it changes nothing. Recording a sighting, clearing the table for a new plan and reading the next move from a finished plan are free.
- It reaches the goal by stopping in the middle of any G cell.

### The search
- The robot is sure when its quickest known timed run would be no quicker even if every wall that it hasn't sensed were a gap. So it's sure in a tie.
- The robot searches only if the clock, counted from the trial's start, is short of `--search` when it gets home. An unreachable goal gets no search.
- It sets out only for an unsensed wall on a route that could beat its quickest known one by more than the margin. A gain of exactly the margin isn't enough. It takes the quickest such route, and the wall on it that's the most rows and columns away, so as to see the others on the way.
- That trip is a look. It ends when the wall is sensed, or proves to be walled off, or a new wall turns up between two cells of that route. The robot then stops and chooses again from where it is.
- The margin is weighed only when the robot chooses, so it never cuts a look short.
- Choosing, and finding that there's nothing to set out for, are done standing still and show as a pause. Following the route to find its unsensed walls costs a repair for each cell.
- When the clock reaches the limit, the robot finishes the moves that it's committed to before it goes home. A choice not to set out that's finished just as the clock reaches the limit still counts.

### The report
- The timeline lists drives, pauses and events. A turn gets no line, and passing through a goal or the start in a search is no event.
- A search ends with one event. If there's nothing at all to gain, that's `is sure of its route`, whatever the margin. `runs out of search time` is shown where and when the robot comes to rest, so it can be a little after the limit.
- The stopwatch runs from the race's first forward movement to the stop in the goal, so planning and lining up aren't timed.
- `Sure` or `Not sure` goes by the final map, and costs the robot nothing. So it can say `Sure` of a robot that never searched, or that stopped searching before it found that out. It takes no account of the margin.
