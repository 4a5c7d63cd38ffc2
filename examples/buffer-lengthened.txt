buffer W 12
record A
  N 8
  CODE 4
end
record B
  N 8
  CODE 4
end
record NOTE
  TEXT 20
end
record LOG
  TEXT 20
end
record P
  SKU 12
end
program COPY
  move A to W
  move W to B
end
program TRIM
  move NOTE to W
  move W to LOG
end
program STOCK
  move P to W
  move W to P
end
