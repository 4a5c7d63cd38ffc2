record A
  N 8
end
record T
  KIND 2
  N 8
end
record C
  N 8
  NAME 4
end
buffer W 12
program MIX
  move A.N to T.N
  move A to W
  move W to C
  move T to W
  move W to C
end
