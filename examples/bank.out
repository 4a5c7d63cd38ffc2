CUSTOMER.NUMBER grows from 8 to 10 bytes.

Where the number goes
  [1] CUSTOMER(2:8) in NUMBER: the original
  [2] WORK(2:8) in filler: the whole number
      [1] -> [2] by line 38: move CUSTOMER to WORK
  [3] TALLY(1:3) in BRANCH: bytes 1 to 3 of the number
      [1] -> [3] by line 42: move CUSTOMER(2:3) to TALLY.BRANCH
  [4] STATEMENT(2:8) in ACCOUNT: the whole number
      [1] -> [2] by line 38: move CUSTOMER to WORK
      [2] -> [4] by line 39: move WORK to STATEMENT
  [5] LETTER(1:8) in ADDRESSEE: the whole number
      [1] -> [2] by line 38: move CUSTOMER to WORK
      [2] -> [4] by line 39: move WORK to STATEMENT
      [4] -> [5] by line 40: move STATEMENT.ACCOUNT to LETTER.ADDRESSEE

New layouts
  CUSTOMER, length 44
    field    position  width
    KIND     1         1
    NUMBER   2         8 -> 10  holds [1]
    NAME     10 -> 12  20
    filler   30 -> 32  6 -> 4   gives up spare CUSTOMER(30:2)
    BALANCE  36        9
  WORK, length 44
    field   position  width
    filler  1         44     holds [2], gives up spare WORK(30:2)
  STATEMENT, length 44
    field    position  width
    KIND     1         1
    ACCOUNT  2         8 -> 10  holds [4]
    NAME     10 -> 12  20
    filler   30 -> 32  6 -> 4   gives up spare STATEMENT(30:2)
    BALANCE  36        9
  LETTER, length 18 -> 20
    field      position  width
    ADDRESSEE  1         8 -> 10  holds [5]
    filler     9 -> 11   4
    SALUTE     13 -> 15  6

Fields that need attention
  none

Moves and overlays that need attention
  line 42: move CUSTOMER(2:3) to TALLY.BRANCH: covers only part of the number at CUSTOMER(2:8)

Slices that need attention
  line 41: LETTER(9:4) becomes LETTER(11:4)
  line 42: CUSTOMER(2:3) cuts the number at CUSTOMER(2:8): choose its new bounds by hand
  line 44: STATEMENT(10:20) becomes STATEMENT(12:20)

Files that need attention
  CUSTMAST: convert to the new layout of CUSTOMER, length 44
  LETTERS: convert to the new layout of LETTER, length 18 -> 20
  TALLIES: TALLY keeps its layout, but holds part of the number
