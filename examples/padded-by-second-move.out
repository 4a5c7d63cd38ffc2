A.N grows from 8 to 10 bytes.

Where the number goes
  [1] A(1:8) in N: the original
  [2] B(1:8) in X: the whole number
      [1] -> [2] by line 8: move A to B

New layouts
  A, length 12
    field   position  width
    N       1         8 -> 10  holds [1]
    filler  9 -> 11   4 -> 2   gives up spare A(9:2)
  B, length 12
    field  position  width
    X      1         12     holds [2], gives up spare B(9:2)

Fields that need attention
  B.X gives up B(9:2): check that those bytes are always blank

Moves and overlays that need attention
  none

Slices that need attention
  none

Files that need attention
  none
