record A
  N 8
  NAME 20
  filler 4
end
record T
  KIND 2
  N 8
  AMT 9
  filler 4
end
record P
  SKU 8
  DESC 20
  filler 4
end
buffer W 80
file CUSTOMERS of A
file PRODUCTS of P
program POST
  move A.N to T.N
  move A to W
  move W to A
  move T to W
  move W to T
end
program STOCK
  move P to W
  move W to P
end
