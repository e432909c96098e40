   1 2 3 4    Plots: 8 healthy, 3 stressed, 1 unobserved
1  #-#-# .    Threshold: 0.05 for each direction
              Zones: 1
2  . . ? .
              Along rows: CLUSTERED
3  . . . .      Stressed pairs: 2
                Chance of 2 or more: just under 0.02425

              Across rows: no clustering shown
                Stressed pairs: 0
                Chance of 0 or more: 1

# stressed   . healthy   ? unobserved   - pair along a row   | pair across rows

   1 2 3 4    Zone Z: 8 healthy, 3 stressed, 1 unobserved
1  Z Z Z Z
2  Z Z Z Z
3  Z Z Z Z

Exact odds, among all placements that keep each zone's number of stressed plots:
  Along rows, 2 or more pairs: 4 in 165
  Across rows, 0 or more pairs: 165 in 165
