record A
  N 8
end
record P
  SKU 8
end
record VIEW
  N 8
end
record B
  N 8
end
buffer W 8
program LOOK
  move P to W
  overlay VIEW on W
  move A to W
  move VIEW.N to B.N
end
