record A
  N 8
end
record R
  N 8
  TAIL 2
  filler 4
end
record Q
  REST 14
end
record C
  BRANCH 3
  SERIAL 5
end
file ROUTES of R
file QUEUE of Q
file CARDS of C
move A to C
slice R(11:2)
program FILL
  move A.N to R.N
end
program SEND
  clear W
  move R.TAIL to W(1:2)
  slice C.BRANCH(1:2)
end
buffer W 4
