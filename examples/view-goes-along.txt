record A
  N 8
end
record V
  X 8
end
record U
  X 8
end
record OUT
  X 8
end
file OUTF of OUT
buffer W 16
program P
  clear W
  overlay V on W(1:8)
  overlay U on V
  clear W
  move A to W(9:8)
  overlay V on W(9:8)
  move U to OUT
end
