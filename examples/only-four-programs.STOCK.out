A.N grows from 8 to 10 bytes.
Only what concerns STOCK is shown.

Where the number goes
  [1] A(1:8) in N: the original

New layouts
  none

Fields that need attention
  none

Moves and overlays that need attention
  none

Slices that need attention
  none

Files that need attention
  none

Buffers that need attention
  none

Programs that need attention
  none
