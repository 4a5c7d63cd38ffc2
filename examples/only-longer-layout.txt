record A
  N 8
end
record HEADER
  KIND 1
end
record DETAIL
  KIND 1
  ID 8
end
record TAG
  KIND 1
end
file BATCH of HEADER
file CUSTOMERS of A
file TAGS of TAG
buffer W 9
overlay HEADER on DETAIL
program LOAD
  move A.N to DETAIL.ID
end
program SEND
  move DETAIL to W
  overlay TAG on W
end
