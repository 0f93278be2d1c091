Maze    6 x 4 cells
Body    accelerates at 4.00 m/s², senses 270 mm
Brain   repairs 4 cells a tick, in 888 bytes of memory plus its call stack

EXPLORATION
   0.00 s  F1   thinks for 0.05 s, repairing 20 cells
   0.05 s  F1   drives N2 W3 S1 W1 N1 W1 S1
   5.00 s  A2   reaches the goal
   5.00 s  A2   thinks for 0.05 s, repairing 20 cells
   5.05 s  A2   drives N1 E1 S2 N1 E1 N1 E3 S2
  11.26 s  F1   is back at the start
  11.26 s  F1   thinks for 0.38 s, repairing 151 cells
  11.64 s  F1   drives N2
  12.58 s  F3   runs out of search time
  12.58 s  F3   thinks for 0.05 s, repairing 20 cells
  12.63 s  F3   drives S2
  13.57 s  F1   is back at the start

   o---o---o---o---o---o---o
 4 |   .   .   .   .   .   |
   o   o---o   o   o---o   o
 3 | *   * | *   *   *   ? |
   o   o   o   o---o   o   o
 2 | G | *   * |   |     * |
   o---o   o---o . o---o   o
 1 |     * |   .         S |
   o---o---o---o---o---o---o
     A   B   C   D   E   F
   * visited   ? paused to think   . wall or gap never sensed

Visited 12 of 24 cells in 13.57 s.
Paused 4 times, for 0.53 s in all.
Made 314 repairs, 103 of them without pausing.

TIMED RUN
  13.57 s  F1   thinks for 0.11 s, repairing 44 cells
  14.02 s  F1   drives N2 W3 S1 W1 N1 W1 S1
  18.95 s  A2   reaches the goal

   o---o---o---o---o---o---o
 4 |   .   .   .   .   .   |
   o   o---o   o   o---o   o
 3 | v   < | v   <   <   < |
   o   o   o   o---o   o   o
 2 | G | ^   < |   |     ^ |
   o---o   o---o . o---o   o
 1 |       |   .         S |
   o---o---o---o---o---o---o
     A   B   C   D   E   F

Timed run: 4.93 s for 10 cells and 6 turns, at up to 1.45 m/s.
Not sure: an unseen route might take 2.77 s. The maze's best is 3.93 s.
