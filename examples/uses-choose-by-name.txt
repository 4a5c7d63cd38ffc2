record A
  filler 2
  group G
    N 8
    filler 2
  end
end
buffer W 10
program SECOND
  move A.G to W
end
program FIRST
  move A to W
end
