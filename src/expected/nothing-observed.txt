   1 2    Plots: 0 healthy, 0 stressed, 4 unobserved
1  ? ?    Threshold: 0.99 for each direction
          Zones: 0
2  ? ?
          Along rows: no clustering shown
            Stressed pairs: 0
            Chance of 0 or more: 1

          Across rows: no clustering shown
            Stressed pairs: 0
            Chance of 0 or more: 1

# stressed   . healthy   ? unobserved   - pair along a row   | pair across rows

   1 2
1  ? ?
2  ? ?

Exact odds, among all placements that keep each zone's number of stressed plots:
  Along rows, 0 or more pairs: 1 in 1
  Across rows, 0 or more pairs: 1 in 1
