CUSTOMER.NUMBER grows from 8 to 10 bytes.

Where the number goes
  [1] CUSTOMER(1:8) in NUMBER: the original
  [2] LETTER(1:8) in ACCOUNT: the whole number
      [1] -> [2] by line 12: move CUSTOMER to LETTER

New layouts
  CUSTOMER, length 32
    field   position  width
    NUMBER  1         8 -> 10  holds [1]
    NAME    9 -> 11   20
    filler  29 -> 31  4 -> 2   gives up spare CUSTOMER(29:2)
  LETTER, length 28 -> 30
    field    position  width
    ACCOUNT  1         8 -> 10  holds [2]
    NAME     9 -> 11   20

Fields that need attention
  none

Moves and overlays that need attention
  none

Slices that need attention
  line 13: LETTER(9:20) becomes LETTER(11:20)

Files that need attention
  LETTERS: convert to the new layout of LETTER, length 28 -> 30
