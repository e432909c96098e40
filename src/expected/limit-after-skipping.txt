   1 2 3 4 5 6 7 8    Plots: 14 healthy, 2 stressed, 0 unobserved
8  . . . . . . . .    Threshold: 0.05 for each direction
                      Zones: 1
9  #-# . . . . . .    Skipped rows: 1-7,10

                      Along rows: no clustering shown
                        Stressed pairs: 1
                        Chance of 1 or more: just under 0.1167

                      Across rows: no clustering shown
                        Stressed pairs: 0
                        Chance of 0 or more: 1

# stressed   . healthy   ? unobserved   - pair along a row   | pair across rows

   1 2 3 4 5 6 7 8    Zone Z: 14 healthy, 2 stressed, 0 unobserved
8  Z Z Z Z Z Z Z Z
9  Z Z Z Z Z Z Z Z

Exact odds, among all placements that keep each zone's number of stressed plots:
  Along rows, 1 or more pairs: 14 in 120
  Across rows, 0 or more pairs: 120 in 120
