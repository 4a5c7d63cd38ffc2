record A
  N 8
end
record V
  X 8
end
buffer W 8
program P
  move V to A
  clear W
  overlay V on W
end
