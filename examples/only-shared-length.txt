record A
  N 8
  CODE 4
end
record B
  N 8
  CODE 4
end
record NOTE
  TEXT 20
end
record LOG
  TEXT 20
end
buffer W 12
buffer X 8
program COPY
  move A to W
  move W to B
  move A.N to X
end
program TRIM
  move NOTE to W
  move W to LOG
end
