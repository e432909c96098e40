. . . . . . . .
. # # # # . . .
. . . . . . ? .
. . . ? # # # .
# . . . . . # .
. . # # ? # . .
