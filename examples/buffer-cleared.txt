record A
  N 8
  CODE 4
end
record P
  SKU 8
  CODE 4
end
record VIEW
  N 8
  CODE 4
end
record OUT
  N 8
  CODE 4
end
buffer W 16
program PRINT
  clear W
  move A.N to W(1:8)
  move A.CODE to W(9:4)
  overlay VIEW on W
  move VIEW to OUT
  clear W
  move P.SKU to W(1:8)
  slice W(9:4)
  move W to P
end
