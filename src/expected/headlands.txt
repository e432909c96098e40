    1 2 3 4 5 6 7 8    Plots: 63 healthy, 8 stressed, 1 unobserved
 2  # . . . # . . .    Threshold: 0.05 for each direction
                       Skipped rows: 1,11-12
 3  . . . . . . . .
                       Along rows: no clustering shown
 4  . . # . . ? . .      Stressed pairs: 1
                         Chance of 1 or more: just under 0.53
 5  . . . . . . # .
                       Across rows: no clustering shown
 6  . . . . . . . .      Stressed pairs: 0
                         Chance of 0 or more: 1
 7  . #-# . . . . .

 8  . . . . . . . .

 9  . . . . . # . .

10  # . . . . . . .

# stressed   . healthy   ? unobserved   - pair along a row   | pair across rows

Exact odds, among all placements of the stressed plots on the observed ones:
  Along rows, 1 or more pairs: 5,637,975,286 in 10,639,125,640
  Across rows, 0 or more pairs: 10,639,125,640 in 10,639,125,640
