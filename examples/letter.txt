record CUSTOMER
  NUMBER   8
  NAME    20
  filler   4
end

record LETTER
  ACCOUNT  8
  NAME    20
end

move CUSTOMER to LETTER
slice LETTER(9:20)
file LETTERS of LETTER
