Maze    3 x 2 cells
Body    accelerates at 0.50 m/s², senses 90 mm
Brain   repairs 1,000,000 cells a tick, in 888 bytes of memory plus its call stack

EXPLORATION
   0.00 s  B2   drives E1 S1
   3.76 s  C1   reaches the goal
   3.76 s  C1   drives N1 W1
   7.80 s  B2   is back at the start

   o---o---o---o
 2 | G | S   * |
   o . o   o   o
 1 |   .   | G |
   o---o---o---o
     A   B   C
   * visited   ? paused to think   . wall or gap never sensed

Visited 3 of 6 cells in 7.80 s.
Paused 0 times, for 0.00 s in all.
Made 17 repairs, 17 of them without pausing.

TIMED RUN
   8.76 s  B2   drives E1 S1
  11.84 s  C1   reaches the goal

   o---o---o---o
 2 | G | S   v |
   o . o   o   o
 1 |   .   | G |
   o---o---o---o
     A   B   C

Timed run: 3.08 s for 2 cells and 1 turn, at up to 0.30 m/s.
Sure: no route in this maze is quicker.
