record A
  N 8
end
record R1
  X 8
end
record R2
  X 8
end
record R3
  X 8
end
record R4
  X 8
end
record R5
  X 8
end
record R6
  X 8
end
record R7
  X 8
end
record R8
  X 8
end
move A to R1
move R1 to R2
move R2 to R3
move R3 to R4
move R4 to R5
move R5 to R6
move R6 to R7
program LAST
  move R7 to R8
end
