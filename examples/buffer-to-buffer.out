A.N grows from 8 to 10 bytes.

Where the number goes
  [1] A(3:8) in N: the original
  [2] W@14(3:8) in filler: the whole number
      [1] -> [2] by line 14: move A to W
  [3] W@15(1:8) in filler: the whole number
      [1] -> [2] by line 14: move A to W
      [2] -> [3] by line 15: move W(3:8) to W
  [4] SAVE(1:8) in N: the whole number
      [1] -> [2] by line 14: move A to W
      [2] -> [3] by line 15: move W(3:8) to W
      [3] -> [4] by line 16: move W to SAVE
  [5] X@19(1:8) in filler: the whole number
      [1] -> [2] by line 14: move A to W
      [2] -> [3] by line 15: move W(3:8) to W
      [3] -> [4] by line 16: move W to SAVE
      [4] -> [5] by line 19: move SAVE to X
  [6] B(1:8) in N: the whole number
      [1] -> [2] by line 14: move A to W
      [2] -> [3] by line 15: move W(3:8) to W
      [3] -> [4] by line 16: move W to SAVE
      [4] -> [5] by line 19: move SAVE to X
      [5] -> [6] by line 20: move X to B
  [7] X@21(1:3) in filler: bytes 1 to 3 of the number
      [1] -> [2] by line 14: move A to W
      [2] -> [3] by line 15: move W(3:8) to W
      [3] -> [4] by line 16: move W to SAVE
      [4] -> [5] by line 19: move SAVE to X
      [5] -> [6] by line 20: move X to B
      [6] -> [7] by line 21: move B(1:3) to X

New layouts
  A, length 10 -> 12
    field  position  width
    KIND   1         2
    N      3         8 -> 10  holds [1]
  SAVE, length 8 -> 10
    field  position  width
    N      1         8 -> 10  holds [4]
  B, length 8 -> 10
    field  position  width
    N      1         8 -> 10  holds [6]
  W@14, length 10 -> 12
    field   position  width
    filler  1         10 -> 12  holds [2]
  W@15, length 10
    field   position  width
    filler  1         10     holds [3], gives up spare W@15(9:2)
  X@19, length 20
    field   position  width
    filler  1         20     holds [5], gives up spare X@19(9:2)

Fields that need attention
  none

Moves and overlays that need attention
  line 21: move B(1:3) to X: covers only part of the number at B(1:8)

Slices that need attention
  line 15: W(3:8) becomes W(3:10)
  line 21: B(1:3) cuts the number at B(1:8): choose its new bounds by hand

Files that need attention
  none

Buffers that need attention
  W: lengthen from 10 to 12 bytes, for W@14

Programs that need attention
  FIRST: edit at line 15
  SECOND: edit at line 21
