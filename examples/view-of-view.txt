record A
  N 8
end
record PRODUCT
  CODE 8
end
record V
  ID 8
end
record OUT
  ID 8
end
file OUTF of OUT
buffer W 16
record U
  ID 8
end
overlay U on V
program POST
  move PRODUCT to W
  overlay V on W(1:8)
  clear W
  move A to U
  overlay V on W(9:8)
  move W to OUT
end
