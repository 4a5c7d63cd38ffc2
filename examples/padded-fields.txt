record A
  N 8
end
record B
  REF 12
  AMOUNT 5
end
record C
  BRANCH 3
  REST 6
end
move A.N to B.REF
move A.N to C
file PAYMENTS of B
