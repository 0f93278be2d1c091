Maze    6 x 4 cells
Body    accelerates at 6.00 m/s², senses 270 mm
Brain   repairs 2 cells a tick, in 888 bytes of memory plus its call stack

EXPLORATION
   0.00 s  F1   thinks for 0.11 s, repairing 22 cells
   0.11 s  F1   drives N2 W3 S1 W1 N1 W1 S1
   4.19 s  A2   reaches the goal
   4.19 s  A2   thinks for 0.11 s, repairing 22 cells
   4.30 s  A2   drives N1 E1 S2 N1 E1 N1 E3 S2
   9.39 s  F1   is back at the start
   9.39 s  F1   thinks for 0.61 s, repairing 121 cells
  10.00 s  F1   finds no gain worth looking for

   o---o---o---o---o---o---o
 4 |   .   .   .   .   .   |
   o   o---o   o   o---o   o
 3 | *   * | *   *   *   * |
   o   o   o   o---o   o   o
 2 | G | *   * |   |     * |
   o---o   o---o . o---o   o
 1 |     * |   .         S |
   o---o---o---o---o---o---o
     A   B   C   D   E   F
   * visited   ? paused to think   . wall or gap never sensed

Visited 12 of 24 cells in 10.00 s.
Paused 3 times, for 0.83 s in all.
Made 256 repairs, 91 of them without pausing.

TIMED RUN
  10.00 s  F1   thinks for 0.23 s, repairing 46 cells
  10.51 s  F1   drives N2 W3 S1 W1 N1 W1 S1
  14.55 s  A2   reaches the goal

   o---o---o---o---o---o---o
 4 |   .   .   .   .   .   |
   o   o---o   o   o---o   o
 3 | v   < | v   <   <   < |
   o   o   o   o---o   o   o
 2 | G | ^   < |   |     ^ |
   o---o   o---o . o---o   o
 1 |       |   .         S |
   o---o---o---o---o---o---o
     A   B   C   D   E   F

Timed run: 4.04 s for 10 cells and 6 turns, at up to 1.80 m/s.
Not sure: an unseen route might take 2.27 s. The maze's best is 3.22 s.
