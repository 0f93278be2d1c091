Maze    6 x 5 cells
Body    accelerates at 4.00 m/s², senses 270 mm
Brain   repairs 4 cells a tick, in 888 bytes of memory plus its call stack

EXPLORATION
   0.00 s  A1   thinks for 0.07 s, repairing 28 cells
   0.07 s  A1   drives N2 E2 S1 E1 N1 E2 S1 W1
   5.82 s  E2   reaches the goal
   5.82 s  E2   thinks for 0.06 s, repairing 24 cells
   5.88 s  E2   drives E1 N1 W2 S1 W2 S1 W1
  11.01 s  A1   is back at the start
  11.01 s  A1   thinks for 0.44 s, repairing 175 cells
  11.45 s  A1   drives N3 E4
  13.54 s  E4   thinks for 0.39 s, repairing 155 cells
  13.93 s  E4   finds no gain worth looking for
  13.93 s  E4   thinks for 0.06 s, repairing 24 cells
  13.99 s  E4   drives S1 W1 S1 W2 S1 W1
  18.18 s  A1   is back at the start

   o---o---o---o---o---o---o
 5 |   .   .   .   .   .   |
   o   o---o---o---o---o   o
 4 | *   *   *   *   ? |   |
   o   o---o---o   o   o   o
 3 | *   *   * | *   *   * |
   o   o---o   o   o---o   o
 2 | * | *   *   * | G   * |
   o   o   o---o---o---o---o
 1 | S   * |   .   .   .   |
   o---o---o---o---o---o---o
     A   B   C   D   E   F
   * visited   ? paused to think   . wall or gap never sensed

Visited 19 of 30 cells in 18.18 s.
Paused 5 times, for 1.02 s in all.
Made 535 repairs, 129 of them without pausing.

TIMED RUN
  18.18 s  A1   thinks for 0.15 s, repairing 60 cells
  18.57 s  A1   drives N3 E4 S1 E1 S1 W1
  23.08 s  E2   reaches the goal

   o---o---o---o---o---o---o
 5 |   .   .   .   .   .   |
   o   o---o---o---o---o   o
 4 | >   >   >   >   v |   |
   o   o---o---o   o   o   o
 3 | ^         |     >   v |
   o   o---o   o   o---o   o
 2 | ^ |           | G   < |
   o   o   o---o---o---o---o
 1 | S     |   .   .   .   |
   o---o---o---o---o---o---o
     A   B   C   D   E   F

Timed run: 4.51 s for 11 cells and 5 turns, at up to 1.68 m/s.
Not sure: an unseen route might take 3.69 s. The maze's best is 4.51 s.
