   1 2 3 4    Plots: 7 healthy, 4 stressed, 1 unobserved
2  #-# . .    Threshold: 0.1 for each direction
     |        Zones: 2
3  . # . ?    Skipped rows: 1,5

4  . . . #    Along rows: no clustering shown
                Stressed pairs: 1
                Chance of 1 or more: 0.73

              Across rows: no clustering shown
                Stressed pairs: 1
                Chance of 1 or more: 0.58

# stressed   . healthy   ? unobserved   - pair along a row   | pair across rows

   1 2 3 4    Zone D: 4 healthy, 1 stressed, 1 unobserved
2  W W W W    Zone W: 3 healthy, 3 stressed, 0 unobserved
3  W W D D
4  D D D D

Exact odds, among all placements that keep each zone's number of stressed plots:
  Along rows, 1 or more pairs: 73 in 100
  Across rows, 1 or more pairs: 58 in 100
