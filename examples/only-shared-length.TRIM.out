A.N grows from 8 to 10 bytes.
Only what concerns TRIM is shown.

Where the number goes
  [1] A(1:8) in N: the original

New layouts
  none

Fields that need attention
  none

Moves and overlays that need attention
  line 23: move NOTE to W: would no longer be cut at 12 bytes

Slices that need attention
  none

Files that need attention
  none

Buffers that need attention
  W: lengthen from 12 to 14 bytes, for W@18

Programs that need attention
  TRIM: edit at line 23
