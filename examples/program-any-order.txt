record A
  N 8
  filler 2
end
record B
  N 8
  filler 2
end
record C
  N 8
  filler 2
end
record D
  N 8
  filler 2
end
move C to D
program LATE
  move B to C
  move A to B
end
