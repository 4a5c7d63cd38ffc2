A.N grows from 8 to 10 bytes.
Only what concerns MAIL is shown.

Where the number goes
  [1] A(1:8) in N: the original
  [2] T(3:8) in N: the whole number
      [1] -> [2] by line 31: move A.N to T.N
  [4] L(1:8) in N: the whole number
      [1] -> [2] by line 31: move A.N to T.N
      [2] -> [4] by line 36: move T.N to L.N

New layouts
  T, length 19 -> 21
    field  position  width
    KIND   1         2
    N      3         8 -> 10  holds [2]
    AMT    11 -> 13  9
  L, length 12
    field  position  width
    N      1         12     holds [4], gives up spare L(9:2)

Fields that need attention
  L.N gives up L(9:2): check that those bytes are always blank

Moves and overlays that need attention
  none

Slices that need attention
  line 37: T.N(1:4) cuts the number at T(3:8): choose its new bounds by hand

Files that need attention
  JOURNAL: convert to the new layout of T, length 19 -> 21
  LETTERS: convert to the new layout of L, length 12

Buffers that need attention
  none

Programs that need attention
  MAIL: edit at line 37
