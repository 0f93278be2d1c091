# Maze Mouse Trials

Simulates a micromouse whose sensors, motors and planner share a 10 ms clock. The robot explores a maze to the goal and back, and then races the quickest route that it knows. It keeps two bits for each wall and repairs its flood-fill map a few cells a tick as it rolls, in 792 bytes of memory.

    stet build
    tmp/main mazes/contest.txt
    tmp/main mazes/small.txt --accel 20 --range 270 --think 1

| Option | Meaning | Default |
|-|-|-|
| `--accel A` | How hard the wheels speed up and brake, from 0.5 to 50 m/s² | 4 |
| `--range MM` | How far the front, left and right sensors see, from 90 mm up. A cell is 180 mm | 270 |
| `--think CELLS` | How many cells the planner may repair in a tick, from 1 up | 4 |

It prints a timeline of drives and pauses, the map that the robot made, and the timed run. `N3 E2` is three cells north and then two east. This is part of the second example:

       0.00 s  A1   thinks for 0.19 s, repairing 19 cells
       0.19 s  A1   drives N3 E2
       0.90 s  C4   thinks for 0.03 s, repairing 3 cells
    ...
       o---o---o---o---o---o
     4 |           |     G |
       o   o---o   o   o   o
     3 |   |       |   | ^ |
       o   o   o---o   o   o
     2 |   |       |   | ^ |
       o   o---o---o   o   o
     1 | S   >   >   >   ^ |
       o---o---o---o---o---o
         A   B   C   D   E

    Timed run: 0.82 s for 7 cells and 1 turn, at up to 3.78 m/s.

A maze is a text file like those in mazes/, or `-` for standard input. It has up to 16 x 16 cells, a closed outer wall, one `S` and at least one `G`. Posts are `o` or `+`.

The exit code is 0 after a timed run, 1 if the goal is unreachable (try mazes/sealed.txt), 2 for a bad maze or option, and 3 if the output is lost.

## How it works
On each tick, src/rig.stet passes what the body senses to the controller, and the controller's wheel speeds back to the body. The controller, in src/robot.stet, never gets the maze. Its planner (flood.stet while exploring, route.stet for the race) points the way only when its plan is ready. The pilot commits to one known passage at a time, and the drive always keeps room to stop in the last of them. So a late plan just means that the robot brakes and waits.

## What's proved
For every maze and every setting:
- The robot's map changes only by what a sensor reports, and at the end of a trial everything on it is true of the maze.
- If the robot gives up, no route leads from the start to a goal.
- While exploring or racing, it commits only to passages that it knows are open. On a true map, those have no wall.
- The drive can always stop within the distance that it's been given, and its speed never changes by more than the acceleration.
- The planner takes at most the allowed number of repair steps in a tick, and the controller doesn't allocate as it senses or ticks.

## What's checked as it runs
The body is simulated separately from the controller. On every tick it checks that it hasn't hit a wall, turned off center or exceeded either wheel's acceleration, and the program panics if it has. That the body stops where the controller expects is covered by this and by tests, not by a proof.

## What's only tested
- A trial ends, and the robot reaches any goal that can be reached.
- The repaired distances equal a plain search's, and the timed run is as quick as a plain search's best through the known passages.
- Changing the walls that it never sensed changes nothing that it does.
- The sensors' range, the 792 bytes, reading the maze file and writing the report.
