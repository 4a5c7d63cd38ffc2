A.N grows from 8 to 10 bytes.

Where the number goes
  [1] A(1:8) in N: the original
  [2] B(1:8) in REF: the whole number
      [1] -> [2] by line 12: move A.N to B.REF
  [3] C(1:8) in BRANCH, REST: the whole number
      [1] -> [3] by line 13: move A.N to C

New layouts
  A, length 8 -> 10
    field  position  width
    N      1         8 -> 10  holds [1]
  B, length 17
    field   position  width
    REF     1         12     holds [2], gives up spare B(9:2)
    AMOUNT  13        5
  C, length 9 -> 10
    field   position  width
    BRANCH  1         3
    REST    4         6 -> 7  holds the end of [3], gives up spare C(9:1)

Fields that need attention
  B.REF gives up B(9:2): check that those bytes are always blank
  C(1:8) lies across BRANCH, REST: choose which one grows
  C.REST gives up C(9:1): check that those bytes are always blank

Moves and overlays that need attention
  none

Slices that need attention
  none

Files that need attention
  PAYMENTS: convert to the new layout of B, length 17
