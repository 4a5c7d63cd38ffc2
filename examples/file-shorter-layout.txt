record A
  N 8
end
record HEADER
  KIND 1
end
record DETAIL
  KIND 1
  ID 8
end
record TAG
  KIND 1
end
file BATCH of HEADER
file CUSTOMERS of A
file TAGS of TAG
overlay HEADER on DETAIL
move DETAIL to TAG
move A.N to DETAIL.ID
