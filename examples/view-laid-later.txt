record A
  N 8
end
record PRODUCT
  CODE 8
end
record V
  ID 8
end
record OUT
  ID 8
end
file OUTF of OUT
buffer W 16
program POST
  move PRODUCT to W
  overlay V on W(1:8)
  move A to W
  move V to OUT
  overlay V on W(9:8)
end
