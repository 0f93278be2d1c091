Maze    5 x 4 cells
Body    accelerates at 20.00 m/s², senses 270 mm
Brain   repairs 1 cell a tick, in 888 bytes of memory plus its call stack

EXPLORATION
   0.00 s  A1   thinks for 0.19 s, repairing 19 cells
   0.19 s  A1   drives N3 E2
   0.90 s  C4   thinks for 0.03 s, repairing 3 cells
   0.93 s  C4   drives S1
   1.23 s  C3   thinks for 0.07 s, repairing 7 cells
   1.30 s  C3   drives W1 S1
   1.90 s  B2   thinks for 0.08 s, repairing 8 cells
   1.98 s  B2   drives E1
   2.28 s  C2   thinks for 0.02 s, repairing 2 cells
   2.30 s  C2   drives W1 N1 E1 N1 W2 S3 E4 N3
   5.31 s  E4   reaches the goal
   5.31 s  E4   thinks for 0.19 s, repairing 19 cells
   5.50 s  E4   drives W1 S3 W3
   6.68 s  A1   is back at the start

   o---o---o---o---o---o
 4 | *   *   ? | *   G |
   o   o---o   o   o   o
 3 | * | *   ? | * | * |
   o   o   o---o   o   o
 2 | * | ?   ? | * | * |
   o   o---o---o   o   o
 1 | S   *   *   *   * |
   o---o---o---o---o---o
     A   B   C   D   E
   * visited   ? paused to think   . wall or gap never sensed

Visited 20 of 20 cells in 6.68 s.
Paused 6 times, for 0.58 s in all.
Made 111 repairs, 53 of them without pausing.

TIMED RUN
   6.68 s  A1   thinks for 0.55 s, repairing 55 cells
   7.39 s  A1   drives E4 N3
   8.21 s  E4   reaches the goal

   o---o---o---o---o---o
 4 |           |     G |
   o   o---o   o   o   o
 3 |   |       |   | ^ |
   o   o   o---o   o   o
 2 |   |       |   | ^ |
   o   o---o---o   o   o
 1 | S   >   >   >   ^ |
   o---o---o---o---o---o
     A   B   C   D   E

Timed run: 0.82 s for 7 cells and 1 turn, at up to 3.78 m/s.
Sure: no route in this maze is quicker.
