Maze    10 x 10 cells
Body    accelerates at 4.00 m/s², senses 270 mm
Brain   repairs 1,000,000 cells a tick, in 888 bytes of memory plus its call stack

EXPLORATION
   0.00 s  A1   drives N1 E1 N1 E1 N1 E1 N1 E1 N1 E1 N1 E1 N1 E1 N1 E1
                       N1 E1
  11.82 s  J10  reaches the goal
  11.82 s  J10  drives W1 S1 W1 S1 W1 S1 W1 S1 W1 S1 W1 S1 W1 S1 W1 S1
                       W1 S1
  23.98 s  A1   is back at the start

   o---o---o---o---o---o---o---o---o---o---o
10 |   .   .   .   .   .   .   .   | *   G |
   o . o . o . o . o . o . o . o---o   o---o
 9 |   .   .   .   .   .   .   | *   * |   |
   o . o . o . o . o . o . o---o   o---o . o
 8 |   .   .   .   .   .   | *   * |   .   |
   o . o . o . o . o . o---o   o---o . o . o
 7 |   .   .   .   .   | *   * |   .   .   |
   o . o . o . o . o---o   o---o . o . o . o
 6 |   .   .   .   | *   * |   .   .   .   |
   o . o . o . o---o   o---o . o . o . o . o
 5 |   .   .   | *   * |   .   .   .   .   |
   o . o . o---o   o---o . o . o . o . o . o
 4 |   .   | *   * |   .   .   .   .   .   |
   o . o---o   o---o . o . o . o . o . o . o
 3 |   | *   * |   .   .   .   .   .   .   |
   o---o   o---o . o . o . o . o . o . o . o
 2 | *   * |   .   .   .   .   .   .   .   |
   o   o---o . o . o . o . o . o . o . o . o
 1 | S |   .   .   .   .   .   .   .   .   |
   o---o---o---o---o---o---o---o---o---o---o
     A   B   C   D   E   F   G   H   I   J
   * visited   ? paused to think   . wall or gap never sensed

Visited 19 of 100 cells in 23.98 s.
Paused 0 times, for 0.00 s in all.
Made 230 repairs, 230 of them without pausing.

TIMED RUN
  24.32 s  A1   drives N1 E1 N1 E1 N1 E1 N1 E1 N1 E1 N1 E1 N1 E1 N1 E1
                       N1 E1
  36.14 s  J10  reaches the goal

   o---o---o---o---o---o---o---o---o---o---o
10 |   .   .   .   .   .   .   .   | >   G |
   o . o . o . o . o . o . o . o---o   o---o
 9 |   .   .   .   .   .   .   | >   ^ |   |
   o . o . o . o . o . o . o---o   o---o . o
 8 |   .   .   .   .   .   | >   ^ |   .   |
   o . o . o . o . o . o---o   o---o . o . o
 7 |   .   .   .   .   | >   ^ |   .   .   |
   o . o . o . o . o---o   o---o . o . o . o
 6 |   .   .   .   | >   ^ |   .   .   .   |
   o . o . o . o---o   o---o . o . o . o . o
 5 |   .   .   | >   ^ |   .   .   .   .   |
   o . o . o---o   o---o . o . o . o . o . o
 4 |   .   | >   ^ |   .   .   .   .   .   |
   o . o---o   o---o . o . o . o . o . o . o
 3 |   | >   ^ |   .   .   .   .   .   .   |
   o---o   o---o . o . o . o . o . o . o . o
 2 | >   ^ |   .   .   .   .   .   .   .   |
   o   o---o . o . o . o . o . o . o . o . o
 1 | S |   .   .   .   .   .   .   .   .   |
   o---o---o---o---o---o---o---o---o---o---o
     A   B   C   D   E   F   G   H   I   J

Timed run: 11.82 s for 18 cells and 17 turns, at up to 0.84 m/s.
Sure: no route in this maze is quicker.
