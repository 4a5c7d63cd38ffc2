A.N grows from 8 to 10 bytes.
Only what concerns LAST is shown.

Where the number goes
  [1] A(1:8) in N: the original
  [8] R7(1:8) in X: the whole number
      [1] -> [2] by line 28: move A to R1
      [2] -> [3] by line 29: move R1 to R2
      [3] -> [4] by line 30: move R2 to R3
      [4] -> [5] by line 31: move R3 to R4
      [5] -> [6] by line 32: move R4 to R5
      [6] -> [7] by line 33: move R5 to R6
      [7] -> [8] by line 34: move R6 to R7
  [9] R8(1:8) in X: the whole number
      the chain of [8], and then
      [8] -> [9] by line 36: move R7 to R8

New layouts
  R7, length 8 -> 10
    field  position  width
    X      1         8 -> 10  holds [8]
  R8, length 8 -> 10
    field  position  width
    X      1         8 -> 10  holds [9]

Fields that need attention
  none

Moves and overlays that need attention
  none

Slices that need attention
  none

Files that need attention
  none

Buffers that need attention
  none

Programs that need attention
  LAST: rebuild
