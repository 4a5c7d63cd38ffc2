# A customer's number is copied through a work area into a statement, a letter and a branch tally.

record CUSTOMER
  KIND      1
  NUMBER    8
  NAME     20
  filler    6
  BALANCE   9
end

record WORK
  filler   44
end

record STATEMENT
  KIND      1
  ACCOUNT   8
  NAME     20
  filler    6
  BALANCE   9
end

record LETTER
  ADDRESSEE 8
  filler    4     # This looks spare, but a program keeps a postcode in it.
  SALUTE    6
end

record POSTAL
  CODE      4
end

record TALLY
  BRANCH    3
  COUNT     5
end

move CUSTOMER to WORK
move WORK to STATEMENT
move STATEMENT.ACCOUNT to LETTER.ADDRESSEE
overlay POSTAL on LETTER(9:4)
move CUSTOMER(2:3) to TALLY.BRANCH

slice STATEMENT(10:20)    # A sort key.
slice STATEMENT(36:9)

file CUSTMAST of CUSTOMER
file LETTERS of LETTER
file TALLIES of TALLY
