record A
  N 8
end
record T
  KIND 2
  N 8
end
record U
  KIND 4
  N 8
end
record W
  filler 28
end
record C
  N 8
  NAME 20
end
move A.N to T.N
move A.N to U.N
move A to W
move T to W
move U to W
move W to C
