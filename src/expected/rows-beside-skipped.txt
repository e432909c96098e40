   1 2    Plots: 2 healthy, 4 stressed, 0 unobserved
1  #-#    Threshold: 0.2 for each direction
          Skipped rows: 2
3  #-#
          Along rows: CLUSTERED
4  . .      Stressed pairs: 2
            Chance of 2 or more: 0.2

          Across rows: no clustering shown
            Stressed pairs: 0
            Chance of 0 or more: 1

# stressed   . healthy   ? unobserved   - pair along a row   | pair across rows

Exact odds, among all placements of the stressed plots on the observed ones:
  Along rows, 2 or more pairs: 3 in 15
  Across rows, 0 or more pairs: 15 in 15

Along rows:
Pairs  Placements
    0           0
    1          12
    2           3  <- this field
Total          15

Across rows:
Pairs  Placements
    0           4  <- this field
    1          10
    2           1
Total          15
