A.N grows from 8 to 10 bytes.

Where the number goes
  [1] A(1:8) in N: the original
  [2] B(1:8) in N: the whole number
      [1] -> [2] by line 20: move A to B
  [3] C(1:8) in N: the whole number
      [1] -> [2] by line 20: move A to B
      [2] -> [3] by line 19: move B to C
  [4] D(1:8) in N: the whole number
      [1] -> [2] by line 20: move A to B
      [2] -> [3] by line 19: move B to C
      [3] -> [4] by line 17: move C to D

New layouts
  A, length 10
    field   position  width
    N       1         8 -> 10  holds [1]
    filler  9 -> 11   2 -> 0   gives up spare A(9:2)
  B, length 10
    field   position  width
    N       1         8 -> 10  holds [2]
    filler  9 -> 11   2 -> 0   gives up spare B(9:2)
  C, length 10
    field   position  width
    N       1         8 -> 10  holds [3]
    filler  9 -> 11   2 -> 0   gives up spare C(9:2)
  D, length 10
    field   position  width
    N       1         8 -> 10  holds [4]
    filler  9 -> 11   2 -> 0   gives up spare D(9:2)

Fields that need attention
  none

Moves and overlays that need attention
  none

Slices that need attention
  none

Files that need attention
  none

Buffers that need attention
  none

Programs that need attention
  LATE: rebuild
