A.N grows from 8 to 10 bytes.
Only what concerns SEND is shown.

Where the number goes
  [1] A(1:8) in N: the original
  [2] C(1:8) in BRANCH, SERIAL: the whole number
      [1] -> [2] by line 19: move A to C
  [3] R(1:8) in N: the whole number
      [1] -> [3] by line 22: move A.N to R.N

New layouts
  R, length 14
    field   position  width
    N       1         8 -> 10  holds [3]
    TAIL    9 -> 11   2
    filler  11 -> 13  4 -> 2   gives up spare R(13:2)
  C, length 8 -> 10
    field   position  width
    BRANCH  1         3
    SERIAL  4         5 -> 7  holds the end of [2]

Fields that need attention
  C(1:8) lies across BRANCH, SERIAL: choose which one grows

Moves and overlays that need attention
  none

Slices that need attention
  line 27: C.BRANCH(1:2) cuts the number at C(1:8): choose its new bounds by hand

Files that need attention
  ROUTES: convert to the new layout of R, length 14
  CARDS: convert to the new layout of C, length 8 -> 10

Buffers that need attention
  none

Programs that need attention
  SEND: edit at line 27
