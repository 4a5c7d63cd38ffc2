Where the number goes
  [1] CUSTOMER(2:8) in NUMBER: the original
  [2] WORK(2:8) in filler: the whole number
      [1] -> [2] by line 38: move CUSTOMER to WORK
  [3] TALLY(1:3) in BRANCH: bytes 1 to 3 of the number
      [1] -> [3] by line 42: move CUSTOMER(2:3) to TALLY.BRANCH
  [4] STATEMENT(2:8) in ACCOUNT: the whole number
      [1] -> [2] by line 38: move CUSTOMER to WORK
      [2] -> [4] by line 39: move WORK to STATEMENT
  [5] LETTER(1:8) in ADDRESSEE: the whole number
      [1] -> [2] by line 38: move CUSTOMER to WORK
      [2] -> [4] by line 39: move WORK to STATEMENT
      [4] -> [5] by line 40: move STATEMENT.ACCOUNT to LETTER.ADDRESSEE
