record A
  N 8
end
record T
  KIND 2
  N 8
end
record C
  N 8
  NAME 4
end
record P
  SKU 8
end
program MIX
  move A.N to T.N
  move A to C
  move T to C
end
program STOCK
  slice P(1:4)
end
