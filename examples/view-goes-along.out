A.N grows from 8 to 10 bytes.

Where the number goes
  [1] A(1:8) in N: the original
  [2] W@19(9:8) in filler: the whole number
      [1] -> [2] by line 20: move A to W(9:8)
  [3] V(1:8) in X: the whole number
      [1] -> [2] by line 20: move A to W(9:8)
      [2] -> [3] by line 21: overlay V on W(9:8)
  [4] W@16(1:8) in filler: the whole number
      [1] -> [2] by line 20: move A to W(9:8)
      [2] -> [3] by line 21: overlay V on W(9:8)
      [3] -> [4] by line 17: overlay V on W(1:8)
  [5] U(1:8) in X: the whole number
      [1] -> [2] by line 20: move A to W(9:8)
      [2] -> [3] by line 21: overlay V on W(9:8)
      [3] -> [5] by line 18: overlay U on V
  [6] OUT(1:8) in X: the whole number
      [1] -> [2] by line 20: move A to W(9:8)
      [2] -> [3] by line 21: overlay V on W(9:8)
      [3] -> [5] by line 18: overlay U on V
      [5] -> [6] by line 22: move U to OUT

New layouts
  A, length 8 -> 10
    field  position  width
    N      1         8 -> 10  holds [1]
  V, length 8 -> 10
    field  position  width
    X      1         8 -> 10  holds [3]
  U, length 8 -> 10
    field  position  width
    X      1         8 -> 10  holds [5]
  OUT, length 8 -> 10
    field  position  width
    X      1         8 -> 10  holds [6]
  W@16, length 16
    field   position  width
    filler  1         16     holds [4], gives up spare W@16(9:2)
  W@19, length 16
    field   position  width
    filler  1         16     holds [2], gives up spare W@19(1:2)

Fields that need attention
  none

Moves and overlays that need attention
  none

Slices that need attention
  line 17: W(1:8) becomes W(1:10)
  line 20: W(9:8) becomes W(7:10)
  line 21: W(9:8) becomes W(7:10)

Files that need attention
  OUTF: convert to the new layout of OUT, length 8 -> 10

Buffers that need attention
  none

Programs that need attention
  P: edit at line 17, line 20, line 21
