record A
  N 8
end
record V
  BRANCH 3
  SERIAL 4
  CHECK 1
end
record H
  BRANCH 3
  filler 5
end
record W
  filler 4
  filler 4
end
move A to W
overlay H on A.N
overlay V on A.N
