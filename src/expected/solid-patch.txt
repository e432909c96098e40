   1 2 3 4 5 6 7 8    Plots: 43 healthy, 12 stressed, 1 unobserved
1  . . . . . . . .    Threshold: .001 for each direction

2  . #-#-#-# . . .    Along rows: CLUSTERED
     | | | |            Stressed pairs: 9
3  . #-#-#-# . . .      Chance of 9 or more: just under 2.769e-7
     | | | |
4  . #-#-#-# . ? .    Across rows: CLUSTERED
                        Stressed pairs: 8
5  . . . . . . . .      Chance of 8 or more: just under 0.000009249

6  . . . . . . . .

7  . . . . . . . .

# stressed   . healthy   ? unobserved   - pair along a row   | pair across rows

Exact odds, among all placements of the stressed plots on the observed ones:
  Along rows, 9 or more pairs: 121,444 in 438,729,741,450
  Across rows, 8 or more pairs: 4,057,795 in 438,729,741,450
