   1 2 3 4 5 6 7 8    Plots: 27 healthy, 21 stressed, 0 unobserved
1  #-# . # . # . .    Threshold: 0.05 for each direction
   | |       |        Zones: 9
2  #-# . . #-# . .
     |       |        Along rows: no clustering shown
3  . #-#-# . # . .      Stressed pairs: 6
       |                Chance of 6 or more: just under 0.79
4  # . # . # . # .
   |   |       |      Across rows: no clustering shown
5  # . # . . #-# .      Stressed pairs: 9
                        Chance of 9 or more: 0.5
6  . . . # . . . .

# stressed   . healthy   ? unobserved   - pair along a row   | pair across rows

   1 2 3 4 5 6 7 8    Zone A: 4 healthy, 4 stressed, 0 unobserved
1  A A A A A A A A    Zone B: 4 healthy, 4 stressed, 0 unobserved
2  B B B B B B B B    Zone C: 4 healthy, 4 stressed, 0 unobserved
3  C C C C C C C C    Zone D: 4 healthy, 4 stressed, 0 unobserved
4  D D D D D D D D    Zone E: 1 healthy, 1 stressed, 0 unobserved
5  E E F F G G H H    Zone F: 1 healthy, 1 stressed, 0 unobserved
6  I I I I I I I I    Zone G: 1 healthy, 1 stressed, 0 unobserved
                      Zone H: 1 healthy, 1 stressed, 0 unobserved
                      Zone I: 7 healthy, 1 stressed, 0 unobserved

Exact odds, among all placements that keep each zone's number of stressed plots:
  Along rows, 6 or more pairs: 2,427,880,000 in 3,073,280,000
  Across rows, 9 or more pairs: 1,536,640,000 in 3,073,280,000
