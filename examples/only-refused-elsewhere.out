A.N can't be widened, since copies of the number overlap.

Where the number goes
  [1] A(1:8) in N: the original
  [2] T(3:8) in N: the whole number
      [1] -> [2] by line 16: move A.N to T.N
  [3] C(1:8) in N: the whole number
      [1] -> [3] by line 17: move A to C
  [4] C(3:8) in N, NAME: the whole number
      [1] -> [2] by line 16: move A.N to T.N
      [2] -> [4] by line 18: move T to C

Copies that overlap
  C(1:8) and C(3:8)
