record A
  N 8
end
record T
  KIND 2
  N 8
end
record C
  N 8
  filler 2
end
move A.N to T.N
move A to C
move T to C
