Maze    3 x 2 cells
Body    accelerates at 4.00 m/s², senses 270 mm
Brain   repairs 4 cells a tick, in 888 bytes of memory plus its call stack

EXPLORATION
   0.00 s  A1   thinks for 0.01 s, repairing 4 cells
   0.01 s  A1   drives N1 E1 S1 E1
   2.45 s  C1   gives up

   o---o---o---o
 2 | *   * | G |
   o   o   o---o
 1 | S | *   * |
   o---o---o---o
     A   B   C
   * visited   ? paused to think   . wall or gap never sensed

Visited 5 of 6 cells in 2.45 s.
Paused 1 time, for 0.01 s in all.
Made 19 repairs, 15 of them without pausing.

The goal is unreachable: the walls that were sensed cut it off from the start.
