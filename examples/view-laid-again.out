A.N grows from 8 to 10 bytes.

Where the number goes
  [1] A(2:8) in N: the original
  [2] W@24(2:8) in filler: the whole number
      [1] -> [2] by line 24: move A to W
  [3] V(2:8) in ID: the whole number
      [1] -> [2] by line 24: move A to W
      [2] -> [3] by line 27: overlay V.ID on W(2:8)
  [4] W@22(2:8) in filler: the whole number
      [1] -> [2] by line 24: move A to W
      [2] -> [3] by line 27: overlay V.ID on W(2:8)
      [3] -> [4] by line 23: overlay V on W
  [5] OUT(1:8) in ID: the whole number
      [1] -> [2] by line 24: move A to W
      [2] -> [3] by line 27: overlay V.ID on W(2:8)
      [3] -> [5] by line 28: move V.ID to OUT.ID

New layouts
  A, length 9 -> 11
    field  position  width
    KIND   1         1
    N      2         8 -> 10  holds [1]
  V, length 9 -> 11
    field  position  width
    KIND   1         1
    ID     2         8 -> 10  holds [3]
  OUT, length 8 -> 10
    field  position  width
    ID     1         8 -> 10  holds [5]
  W@22, length 9 -> 11
    field   position  width
    filler  1         9 -> 11  holds [4]
  W@24, length 9 -> 11
    field   position  width
    filler  1         9 -> 11  holds [2]

Fields that need attention
  none

Moves and overlays that need attention
  line 22: move PRODUCT to W: fills the number at W@22(2:8) from bytes that aren't widened

Slices that need attention
  line 27: W(2:8) becomes W(2:10)

Files that need attention
  OUTF: convert to the new layout of OUT, length 8 -> 10

Buffers that need attention
  W: lengthen from 9 to 11 bytes, for W@22

Programs that need attention
  POST: edit at line 22, line 27
