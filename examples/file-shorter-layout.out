A.N grows from 8 to 10 bytes.

Where the number goes
  [1] A(1:8) in N: the original
  [2] DETAIL(2:8) in ID: the whole number
      [1] -> [2] by line 19: move A.N to DETAIL.ID

New layouts
  A, length 8 -> 10
    field  position  width
    N      1         8 -> 10  holds [1]
  DETAIL, length 9 -> 11
    field  position  width
    KIND   1         1
    ID     2         8 -> 10  holds [2]

Fields that need attention
  none

Moves and overlays that need attention
  none

Slices that need attention
  none

Files that need attention
  BATCH: check whether DETAIL is one of its layouts
  CUSTOMERS: convert to the new layout of A, length 8 -> 10
