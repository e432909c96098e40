   1 2 3    Plots: 6 healthy, 2 stressed, 1 unobserved
2  #-# .    Threshold: 0.05 for each direction
            Skipped rows: 1
3  . . .
            Along rows: no clustering shown
4  . ? .      Stressed pairs: 1
              Chance of 1 or more: just under 0.1429

            Across rows: no clustering shown
              Stressed pairs: 0
              Chance of 0 or more: 1

# stressed   . healthy   ? unobserved   - pair along a row   | pair across rows

Exact odds, among all placements of the stressed plots on the observed ones:
  Along rows, 1 or more pairs: 4 in 28
  Across rows, 0 or more pairs: 28 in 28
