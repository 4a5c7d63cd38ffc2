record A
  N 8
  filler 4
end
record B
  X 12
end
move A to B
move A.N to B.X
