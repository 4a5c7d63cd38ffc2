record A
  KIND 2
  N 8
end
record SAVE
  N 8
end
record B
  N 8
end
buffer W 10
buffer X 20
program FIRST
  move A to W
  move W(3:8) to W
  move W to SAVE
end
program SECOND
  move SAVE to X
  move X to B
  move B(1:3) to X
end
