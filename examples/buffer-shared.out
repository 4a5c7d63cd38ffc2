A.N grows from 8 to 10 bytes.

Where the number goes
  [1] A(1:8) in N: the original
  [2] T(3:8) in N: the whole number
      [1] -> [2] by line 21: move A.N to T.N
  [3] W@22(1:8) in filler: the whole number
      [1] -> [3] by line 22: move A to W
  [4] W@24(3:8) in filler: the whole number
      [1] -> [2] by line 21: move A.N to T.N
      [2] -> [4] by line 24: move T to W

New layouts
  A, length 32
    field   position  width
    N       1         8 -> 10  holds [1]
    NAME    9 -> 11   20
    filler  29 -> 31  4 -> 2   gives up spare A(29:2)
  T, length 23
    field   position  width
    KIND    1         2
    N       3         8 -> 10  holds [2]
    AMT     11 -> 13  9
    filler  20 -> 22  4 -> 2   gives up spare T(20:2)
  W@22, length 80
    field   position  width
    filler  1         80     holds [3], gives up spare W@22(29:2)
  W@24, length 80
    field   position  width
    filler  1         80     holds [4], gives up spare W@24(20:2)

Fields that need attention
  none

Moves and overlays that need attention
  none

Slices that need attention
  none

Files that need attention
  CUSTOMERS: convert to the new layout of A, length 32

Buffers that need attention
  none

Programs that need attention
  POST: rebuild
