    1 2 3 4 5 6 7 8    Plots: 82 healthy, 14 stressed, 0 unobserved
 1  . . . . #-#-# .    Threshold: 0.05 for each direction
              | |      Zones: 2
 2  . . . . . #-#-#
              |        Along rows: no clustering shown
 3  #-# . . . # . .      Stressed pairs: 6
      |       |          Chance of 6 or more: just under 0.09115
 4  . # . . . #-# .
                       Across rows: no clustering shown
 5  . . . . . . . .      Stressed pairs: 5
                         Chance of 5 or more: just under 0.1765
 6  . . . . . . # .

 7  . . . . . . . .

 8  . . . . . . . .

 9  . . . . . . . .

10  . . . . . . . .

11  . # . . . . . .

12  . . . . . . . .

# stressed   . healthy   ? unobserved   - pair along a row   | pair across rows

    1 2 3 4 5 6 7 8    Zone D: 62 healthy, 2 stressed, 0 unobserved
 1  W W W W W W W W    Zone W: 20 healthy, 12 stressed, 0 unobserved
 2  W W W W W W W W
 3  W W W W W W W W
 4  W W W W W W W W
 5  D D D D D D D D
 6  D D D D D D D D
 7  D D D D D D D D
 8  D D D D D D D D
 9  D D D D D D D D
10  D D D D D D D D
11  D D D D D D D D
12  D D D D D D D D

Exact odds, among all placements that keep each zone's number of stressed plots:
  Along rows, 6 or more pairs: 41,489,943,264 in 455,198,365,440
  Across rows, 5 or more pairs: 80,337,448,072 in 455,198,365,440
