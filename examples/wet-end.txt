. . . . # # # .
. . . . . # # #
# # . . . # . .
. # . . . # # .
. . . . . . . .
. . . . . . # .
. . . . . . . .
. . . . . . . .
. . . . . . . .
. . . . . . . .
. # . . . . . .
. . . . . . . .
