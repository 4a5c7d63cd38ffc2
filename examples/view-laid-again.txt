record A
  KIND 1
  N 8
end
record PRODUCT
  KIND 1
  CODE 8
end
record V
  KIND 1
  ID 8
end
record OUT
  ID 8
end
file OUTF of OUT
buffer W 9
record FLAG
  KIND 1
end
program POST
  move PRODUCT to W
  overlay V on W
  move A to W
  overlay V.KIND on W
  move V.KIND to FLAG
  overlay V.ID on W(2:8)
  move V.ID to OUT.ID
end
