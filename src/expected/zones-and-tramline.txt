   1 2 3    Plots: 7 healthy, 7 stressed, 1 unobserved
1  # . #    Threshold: 0.25 for each direction
   |        Zones: 2
2  #-# .    Skipped rows: 3

4  # ? .    Along rows: no clustering shown
              Stressed pairs: 1
5  . # .      Chance of 1 or more: just under 0.9322

6  . . #    Across rows: no clustering shown
              Stressed pairs: 1
              Chance of 1 or more: 1

# stressed   . healthy   ? unobserved   - pair along a row   | pair across rows

   1 2 3    Zone A: 2 healthy, 4 stressed, 0 unobserved
1  A A B    Zone B: 5 healthy, 3 stressed, 0 unobserved
2  A A B
4  A ? B
5  A B B
6  B B B

Exact odds, among all placements that keep each zone's number of stressed plots:
  Along rows, 1 or more pairs: 783 in 840
  Across rows, 1 or more pairs: 840 in 840

Along rows:
Pairs  Placements
    0          57
    1         221  <- this field
    2         358
    3         181
    4          23
Total         840

Across rows:
Pairs  Placements
    0           0
    1         260  <- this field
    2         433
    3         136
    4          11
Total         840
