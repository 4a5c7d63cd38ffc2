A.N grows from 8 to 10 bytes.

Where the number goes
  [1] A(1:8) in N: the original

New layouts
  A, length 22
    field    position  width
    N        1         8 -> 10  holds [1]
    group G  9 -> 11   9
    filler   9 -> 11   2
    X        11 -> 13  1
    filler   12 -> 14  2
    Y        14 -> 16  1
    filler   15 -> 17  2
    Z        17 -> 19  1
    filler   18 -> 20  1 -> 0   gives up spare A(18:1)
    K        19 -> 20  1
    filler   20 -> 21  3 -> 2   gives up spare A(20:1)

Fields that need attention
  none

Moves and overlays that need attention
  none

Slices that need attention
  none

Files that need attention
  AF: convert to the new layout of A, length 22
