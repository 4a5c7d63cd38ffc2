A.N grows from 8 to 10 bytes.

Where the number goes
  [1] A(1:8) in N: the original
  [2] R1(1:8) in X: the whole number
      [1] -> [2] by line 28: move A to R1
  [3] R2(1:8) in X: the whole number
      [1] -> [2] by line 28: move A to R1
      [2] -> [3] by line 29: move R1 to R2
  [4] R3(1:8) in X: the whole number
      [1] -> [2] by line 28: move A to R1
      [2] -> [3] by line 29: move R1 to R2
      [3] -> [4] by line 30: move R2 to R3
  [5] R4(1:8) in X: the whole number
      [1] -> [2] by line 28: move A to R1
      [2] -> [3] by line 29: move R1 to R2
      [3] -> [4] by line 30: move R2 to R3
      [4] -> [5] by line 31: move R3 to R4
  [6] R5(1:8) in X: the whole number
      [1] -> [2] by line 28: move A to R1
      [2] -> [3] by line 29: move R1 to R2
      [3] -> [4] by line 30: move R2 to R3
      [4] -> [5] by line 31: move R3 to R4
      [5] -> [6] by line 32: move R4 to R5
  [7] R6(1:8) in X: the whole number
      [1] -> [2] by line 28: move A to R1
      [2] -> [3] by line 29: move R1 to R2
      [3] -> [4] by line 30: move R2 to R3
      [4] -> [5] by line 31: move R3 to R4
      [5] -> [6] by line 32: move R4 to R5
      [6] -> [7] by line 33: move R5 to R6
  [8] R7(1:8) in X: the whole number
      the chain of [7], and then
      [7] -> [8] by line 34: move R6 to R7
  [9] R8(1:8) in X: the whole number
      the chain of [8], and then
      [8] -> [9] by line 36: move R7 to R8

New layouts
  A, length 8 -> 10
    field  position  width
    N      1         8 -> 10  holds [1]
  R1, length 8 -> 10
    field  position  width
    X      1         8 -> 10  holds [2]
  R2, length 8 -> 10
    field  position  width
    X      1         8 -> 10  holds [3]
  R3, length 8 -> 10
    field  position  width
    X      1         8 -> 10  holds [4]
  R4, length 8 -> 10
    field  position  width
    X      1         8 -> 10  holds [5]
  R5, length 8 -> 10
    field  position  width
    X      1         8 -> 10  holds [6]
  R6, length 8 -> 10
    field  position  width
    X      1         8 -> 10  holds [7]
  R7, length 8 -> 10
    field  position  width
    X      1         8 -> 10  holds [8]
  R8, length 8 -> 10
    field  position  width
    X      1         8 -> 10  holds [9]

Fields that need attention
  none

Moves and overlays that need attention
  none

Slices that need attention
  none

Files that need attention
  none

Buffers that need attention
  none

Programs that need attention
  LAST: rebuild
