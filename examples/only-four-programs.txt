record A
  N 8
  NAME 20
  filler 4
end
record T
  KIND 2
  N 8
  AMT 9
end
record L
  N 12
end
record IN
  N 8
end
record P
  SKU 8
  DESC 20
end
buffer W 80
file CUSTOMERS of A
file JOURNAL of T
file LETTERS of L
file PRODUCTS of P
program OPEN
  move IN.N to A.N
  slice A(9:20)
end
program POST
  move A.N to T.N
  move T to W
  slice W(11:9)
end
program MAIL
  move T.N to L.N
  slice T.N(1:4)
end
program STOCK
  move P to W
  move W to P
end
