A.N grows from 8 to 10 bytes.
Only what concerns SEND is shown.

Where the number goes
  [1] A(1:8) in N: the original
  [2] DETAIL(2:8) in ID: the whole number
      [1] -> [2] by line 20: move A.N to DETAIL.ID
  [3] W@23(2:8) in filler: the whole number
      [1] -> [2] by line 20: move A.N to DETAIL.ID
      [2] -> [3] by line 23: move DETAIL to W

New layouts
  DETAIL, length 9 -> 11
    field  position  width
    KIND   1         1
    ID     2         8 -> 10  holds [2]
  W@23, length 9 -> 11
    field   position  width
    filler  1         9 -> 11  holds [3]

Fields that need attention
  none

Moves and overlays that need attention
  none

Slices that need attention
  none

Files that need attention
  BATCH: check whether DETAIL is one of its layouts

Buffers that need attention
  W: lengthen from 9 to 11 bytes, for W@23

Programs that need attention
  SEND: rebuild
