record A
  N 8
  group G
    filler 2
  end
end
record B
  M 8
  group H
    filler 2
    X 5
  end
end
record TAIL
  D 1
end
move A.N to B.M
move A.G to B.H
move B.M(8:1) to TAIL
slice TAIL(1:1)
file TAILS of TAIL
