   1 2 3    Plots: 5 healthy, 3 stressed, 1 unobserved
1  #-#-#    Threshold: 0.035715 for each direction

2  . ? .    Along rows: CLUSTERED
              Stressed pairs: 2
3  . . .      Chance of 2 or more: just under 0.03572

            Across rows: no clustering shown
              Stressed pairs: 0
              Chance of 0 or more: 1

# stressed   . healthy   ? unobserved   - pair along a row   | pair across rows

Exact odds, among all placements of the stressed plots on the observed ones:
  Along rows, 2 or more pairs: 2 in 56
  Across rows, 0 or more pairs: 56 in 56
