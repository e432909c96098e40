   1 2 3 4    Plots: 12 healthy, 4 stressed, 0 unobserved
2  #-#-#-#    Threshold: 0.05 for each direction
              Skipped rows: 1
3  . . . .
              Along rows: CLUSTERED
4  . . . .      Stressed pairs: 3
                Chance of 3 or more: just under 0.002198
5  . . . .
              Across rows: no clustering shown
                Stressed pairs: 0
                Chance of 0 or more: 1

# stressed   . healthy   ? unobserved   - pair along a row   | pair across rows

Exact odds, among all placements of the stressed plots on the observed ones:
  Along rows, 3 or more pairs: 4 in 1,820
  Across rows, 0 or more pairs: 1,820 in 1,820
