A.N grows from 8 to 10 bytes.

Where the number goes
  [1] A(1:8) in N: the original
  [2] B(1:8) in M: the whole number
      [1] -> [2] by line 17: move A.N to B.M
  [3] TAIL(1:1) in D: byte 8 of the number
      [1] -> [2] by line 17: move A.N to B.M
      [2] -> [3] by line 19: move B.M(8:1) to TAIL

New layouts
  A, length 10
    field    position  width
    N        1         8 -> 10  holds [1]
    group G  9 -> 11   2 -> 0
    filler   9 -> 11   2 -> 0   gives up spare A(9:2)
  B, length 15
    field    position  width
    M        1         8 -> 10  holds [2]
    group H  9 -> 11   7 -> 5
    filler   9 -> 11   2 -> 0   gives up spare B(9:2)
    X        11        5

Fields that need attention
  none

Moves and overlays that need attention
  line 18: move A.G to B.H: names a group that shrinks to nothing, at A(9:2)
  line 19: move B.M(8:1) to TAIL: covers only part of the number at B(1:8)

Slices that need attention
  line 19: B.M(8:1) cuts the number at B(1:8): choose its new bounds by hand
  line 20: TAIL(1:1) stays where it is, but holds part of the number

Files that need attention
  TAILS: TAIL keeps its layout, but holds part of the number
