A.N grows from 8 to 10 bytes.
Only what concerns POST is shown.

Where the number goes
  [1] A(1:8) in N: the original
  [2] T(3:8) in N: the whole number
      [1] -> [2] by line 31: move A.N to T.N
  [3] W@32(3:8) in filler: the whole number
      [1] -> [2] by line 31: move A.N to T.N
      [2] -> [3] by line 32: move T to W

New layouts
  A, length 32
    field   position  width
    N       1         8 -> 10  holds [1]
    NAME    9 -> 11   20
    filler  29 -> 31  4 -> 2   gives up spare A(29:2)
  T, length 19 -> 21
    field  position  width
    KIND   1         2
    N      3         8 -> 10  holds [2]
    AMT    11 -> 13  9
  W@32, length 80
    field   position  width
    filler  1         80     holds [3], gives up spare W@32(20:2)

Fields that need attention
  none

Moves and overlays that need attention
  none

Slices that need attention
  line 33: W(11:9) becomes W(13:9)

Files that need attention
  CUSTOMERS: convert to the new layout of A, length 32
  JOURNAL: convert to the new layout of T, length 19 -> 21

Buffers that need attention
  none

Programs that need attention
  POST: edit at line 33
