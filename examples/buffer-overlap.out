A.N can't be widened, since copies of the number overlap.

Where the number goes
  [1] A(1:8) in N: the original
  [2] T(3:8) in N: the whole number
      [1] -> [2] by line 14: move A.N to T.N
  [3] W@15(1:8) in filler: the whole number
      [1] -> [3] by line 15: move A to W
  [4] W@17(3:8) in filler: the whole number
      [1] -> [2] by line 14: move A.N to T.N
      [2] -> [4] by line 17: move T to W
  [5] C(1:8) in N: the whole number
      [1] -> [3] by line 15: move A to W
      [3] -> [5] by line 16: move W to C
  [6] C(3:8) in N, NAME: the whole number
      [1] -> [2] by line 14: move A.N to T.N
      [2] -> [4] by line 17: move T to W
      [4] -> [6] by line 18: move W to C

Copies that overlap
  C(1:8) and C(3:8)
