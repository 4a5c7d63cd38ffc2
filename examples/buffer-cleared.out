A.N grows from 8 to 10 bytes.

Where the number goes
  [1] A(1:8) in N: the original
  [2] W@19(1:8) in filler: the whole number
      [1] -> [2] by line 20: move A.N to W(1:8)
  [3] VIEW(1:8) in N: the whole number
      [1] -> [2] by line 20: move A.N to W(1:8)
      [2] -> [3] by line 22: overlay VIEW on W
  [4] OUT(1:8) in N: the whole number
      [1] -> [2] by line 20: move A.N to W(1:8)
      [2] -> [3] by line 22: overlay VIEW on W
      [3] -> [4] by line 23: move VIEW to OUT

New layouts
  A, length 12 -> 14
    field  position  width
    N      1         8 -> 10  holds [1]
    CODE   9 -> 11   4
  VIEW, length 12 -> 14
    field  position  width
    N      1         8 -> 10  holds [3]
    CODE   9 -> 11   4
  OUT, length 12 -> 14
    field  position  width
    N      1         8 -> 10  holds [4]
    CODE   9 -> 11   4
  W@19, length 16
    field   position  width
    filler  1         16     holds [2], gives up spare W@19(13:2)

Fields that need attention
  none

Moves and overlays that need attention
  none

Slices that need attention
  line 20: W(1:8) becomes W(1:10)
  line 21: W(9:4) becomes W(11:4)

Files that need attention
  none

Buffers that need attention
  none

Programs that need attention
  PRINT: edit at line 20, line 21
