A.N can't be widened, since copies of the number overlap.

Where the number goes
  [1] A(5:8) in N: the original
  [2] B(1:8) in M: the whole number
      [1] -> [2] by line 12: move A.N to B.M
  [3] W(1:8) in filler: the whole number
      [1] -> [2] by line 12: move A.N to B.M
      [2] -> [3] by line 13: move B to W
  [4] A(1:8) in K, N: the whole number
      [1] -> [2] by line 12: move A.N to B.M
      [2] -> [3] by line 13: move B to W
      [3] -> [4] by line 14: move W to A
  [5] B(1:4) in M: bytes 5 to 8 of the number
      [1] -> [2] by line 12: move A.N to B.M
      [2] -> [3] by line 13: move B to W
      [3] -> [4] by line 14: move W to A
      [4] -> [5] by line 12: move A.N to B.M
  [6] W(1:4) in filler: bytes 5 to 8 of the number
      [1] -> [2] by line 12: move A.N to B.M
      [2] -> [3] by line 13: move B to W
      [3] -> [4] by line 14: move W to A
      [4] -> [5] by line 12: move A.N to B.M
      [5] -> [6] by line 13: move B to W
  [7] A(1:4) in K: bytes 5 to 8 of the number
      [1] -> [2] by line 12: move A.N to B.M
      [2] -> [3] by line 13: move B to W
      [3] -> [4] by line 14: move W to A
      [4] -> [5] by line 12: move A.N to B.M
      [5] -> [6] by line 13: move B to W
      [6] -> [7] by line 14: move W to A

Copies that overlap
  A(1:8) and A(5:8)
