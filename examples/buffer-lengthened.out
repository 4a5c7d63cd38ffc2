A.N grows from 8 to 10 bytes.

Where the number goes
  [1] A(1:8) in N: the original
  [2] W@20(1:8) in filler: the whole number
      [1] -> [2] by line 20: move A to W
  [3] B(1:8) in N: the whole number
      [1] -> [2] by line 20: move A to W
      [2] -> [3] by line 21: move W to B

New layouts
  W@20, length 12 -> 14
    field   position  width
    filler  1         12 -> 14  holds [2]
  A, length 12 -> 14
    field  position  width
    N      1         8 -> 10  holds [1]
    CODE   9 -> 11   4
  B, length 12 -> 14
    field  position  width
    N      1         8 -> 10  holds [3]
    CODE   9 -> 11   4

Fields that need attention
  none

Moves and overlays that need attention
  line 24: move NOTE to W: would no longer be cut at 12 bytes

Slices that need attention
  none

Files that need attention
  none

Buffers that need attention
  W: lengthen from 12 to 14 bytes, for W@20

Programs that need attention
  COPY: rebuild
  TRIM: edit at line 24
  STOCK: rebuild
