A.N grows from 8 to 10 bytes.

Where the number goes
  [1] A(1:8) in N: the original
  [2] W(1:8) in filler, filler: the whole number
      [1] -> [2] by line 17: move A to W
  [3] H(1:8) in BRANCH, filler: the whole number
      [1] -> [3] by line 18: overlay H on A.N
  [4] V(1:8) in BRANCH, SERIAL, CHECK: the whole number
      [1] -> [4] by line 19: overlay V on A.N

New layouts
  A, length 8 -> 10
    field  position  width
    N      1         8 -> 10  holds [1]
  V, length 8 -> 10
    field   position  width
    BRANCH  1         3
    SERIAL  4         4
    CHECK   8         1 -> 3  holds the end of [4]
  H, length 8 -> 10
    field   position  width
    BRANCH  1         3
    filler  4         5 -> 7  holds the end of [3]
  W, length 8 -> 10
    field   position  width
    filler  1         4
    filler  5         4 -> 6  holds the end of [2]

Fields that need attention
  V(1:8) lies across BRANCH, SERIAL, CHECK: choose which one grows
  H(1:8) lies across BRANCH, filler: choose which one grows

Moves and overlays that need attention
  none

Slices that need attention
  none

Files that need attention
  none
