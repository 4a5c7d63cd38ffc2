record A
  N 8
  group G
    filler 2
    X 1
    filler 2
    Y 1
    filler 2
    Z 1
  end
  filler 1
  K 1
  filler 3
end
record B
  filler 2
  X 1
  filler 2
  Y 1
  filler 2
  Z 1
end
move A.G to B
file AF of A
file BF of B
