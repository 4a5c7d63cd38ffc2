record A
  N 8
end
record B
  N 8
end
buffer W 8
program PUT
  move A to W
end
program GET
  move W to B
end
