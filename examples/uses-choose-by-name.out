A.N grows from 8 to 10 bytes.

Where the number goes
  [1] A(3:8) in N: the original
  [2] W@13(3:8) in filler: the whole number
      [1] -> [2] by line 13: move A to W
  [3] W@10(1:8) in filler: the whole number
      [1] -> [3] by line 10: move A.G to W

New layouts
  A, length 12
    field    position  width
    filler   1         2 -> 0    gives up spare A(1:2)
    group G  3 -> 1    10 -> 12
    N        3 -> 1    8 -> 10   holds [1]
    filler   11        2
  W@10, length 10 -> 12
    field   position  width
    filler  1         10 -> 12  holds [3]
  W@13, length 10
    field   position  width
    filler  1         10     holds [2], gives up spare W@13(1:2)

Fields that need attention
  none

Moves and overlays that need attention
  line 13: move A to W: would no longer be cut at 10 bytes

Slices that need attention
  none

Files that need attention
  none

Buffers that need attention
  W: lengthen from 10 to 12 bytes, for W@10

Programs that need attention
  SECOND: rebuild
  FIRST: edit at line 13
