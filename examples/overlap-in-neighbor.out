A.N can't be widened, since copies of the number overlap.

Where the number goes
  [1] A(1:8) in N: the original
  [2] T(3:8) in N: the whole number
      [1] -> [2] by line 19: move A.N to T.N
  [3] U(5:8) in N: the whole number
      [1] -> [3] by line 20: move A.N to U.N
  [4] W(1:8) in filler: the whole number
      [1] -> [4] by line 21: move A to W
  [5] W(3:8) in filler: the whole number
      [1] -> [2] by line 19: move A.N to T.N
      [2] -> [5] by line 22: move T to W
  [6] W(5:8) in filler: the whole number
      [1] -> [3] by line 20: move A.N to U.N
      [3] -> [6] by line 23: move U to W
  [7] C(1:8) in N: the whole number
      [1] -> [4] by line 21: move A to W
      [4] -> [7] by line 24: move W to C
  [8] C(3:8) in N, NAME: the whole number
      [1] -> [2] by line 19: move A.N to T.N
      [2] -> [5] by line 22: move T to W
      [5] -> [8] by line 24: move W to C
  [9] C(5:8) in N, NAME: the whole number
      [1] -> [3] by line 20: move A.N to U.N
      [3] -> [6] by line 23: move U to W
      [6] -> [9] by line 24: move W to C

Copies that overlap
  C(1:8) and C(3:8)
  C(3:8) and C(5:8)
