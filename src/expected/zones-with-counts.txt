   1 2 3    Plots: 3 healthy, 3 stressed, 0 unobserved
1  #-# .    Threshold: 0.05 for each direction
   |        Zones: 2
2  # . .
            Along rows: no clustering shown
              Stressed pairs: 1
              Chance of 1 or more: just under 0.6667

            Across rows: no clustering shown
              Stressed pairs: 1
              Chance of 1 or more: just under 0.6667

# stressed   . healthy   ? unobserved   - pair along a row   | pair across rows

   1 2 3    Zone A: 1 healthy, 2 stressed, 0 unobserved
1  A A A    Zone B: 2 healthy, 1 stressed, 0 unobserved
2  B B B

Exact odds, among all placements that keep each zone's number of stressed plots:
  Along rows, 1 or more pairs: 6 in 9
  Across rows, 1 or more pairs: 6 in 9

Along rows:
Pairs  Placements
    0           3
    1           6  <- this field
Total           9

Across rows:
Pairs  Placements
    0           3
    1           6  <- this field
Total           9
