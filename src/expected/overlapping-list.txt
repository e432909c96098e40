   1 2 3    Plots: 3 healthy, 3 stressed, 0 unobserved
3  #-# .    Threshold: 1/2 for each direction
   |        Skipped rows: 5,1-2,2
4  # . .
            Along rows: no clustering shown
              Stressed pairs: 1
              Chance of 1 or more: 0.7

            Across rows: no clustering shown
              Stressed pairs: 1
              Chance of 1 or more: 0.6

# stressed   . healthy   ? unobserved   - pair along a row   | pair across rows

Exact odds, among all placements of the stressed plots on the observed ones:
  Along rows, 1 or more pairs: 14 in 20
  Across rows, 1 or more pairs: 12 in 20

Along rows:
Pairs  Placements
    0           6
    1          12  <- this field
    2           2
Total          20

Across rows:
Pairs  Placements
    0           8
    1          12  <- this field
Total          20
