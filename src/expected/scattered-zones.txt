   1 2 3 4    Plots: 10 healthy, 3 stressed, 3 unobserved
1  . # . .    Threshold: 1/63 for each direction
     |        Zones: 3
2  . # . ?
     |        Along rows: no clustering shown
3  . # ? .      Stressed pairs: 0
                Chance of 0 or more: 1
4  ? . . .
              Across rows: CLUSTERED
                Stressed pairs: 2
                Chance of 2 or more: just under 0.01588

# stressed   . healthy   ? unobserved   - pair along a row   | pair across rows

   1 2 3 4    Zone A: 5 healthy, 2 stressed, 1 unobserved
1  A A A A    Zone B: 5 healthy, 1 stressed, 0 unobserved
2  B B B ?    Zone C: 0 healthy, 0 stressed, 1 unobserved
3  A A A A
4  C B B B

Exact odds, among all placements that keep each zone's number of stressed plots:
  Along rows, 0 or more pairs: 126 in 126
  Across rows, 2 or more pairs: 2 in 126
