record A
  K 4
  N 8
end
record B
  M 8
  X 4
end
record W
  filler 12
end
move A.N to B.M
move B to W
move W to A
