A.N grows from 8 to 10 bytes.

Where the number goes
  [1] A(1:8) in N: the original
  [2] T(3:8) in N: the whole number
      [1] -> [2] by line 15: move A.N to T.N
  [3] W(1:8) in filler: the whole number
      [1] -> [3] by line 16: move A to W
  [4] P(1:8) in FROM: the whole number
      [1] -> [4] by line 18: move A.N to P.FROM
  [5] P(9:8) in TO: the whole number
      [1] -> [5] by line 19: move A.N to P.TO
  [6] W(3:8) in filler: the whole number
      [1] -> [2] by line 15: move A.N to T.N
      [2] -> [6] by line 17: move T to W

New layouts
  A, length 8 -> 10
    field  position  width
    N      1         8 -> 10  holds [1]
  T, length 10 -> 12
    field  position  width
    KIND   1         2
    N      3         8 -> 10  holds [2]
  W, length 10 -> 14
    field   position  width
    filler  1         10 -> 14  holds [3], holds [6]
  P, length 16 -> 20
    field  position  width
    FROM   1         8 -> 10  holds [4]
    TO     9 -> 11   8 -> 10  holds [5]

Fields that need attention
  none

Moves and overlays that need attention
  line 16: move A to W: covers only part of the number at W(3:8)
  line 17: move T to W: fills the number at W(1:8) from bytes that aren't widened

Slices that need attention
  none

Files that need attention
  none
