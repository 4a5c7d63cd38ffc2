# Notes

## Rules that must always hold
"Listed" means in the full report, of which `--program` prints a part.
1. Every place that the number can reach is found.
2. Every affected field comes with a real chain of operations that leads from the original.
3. No field is widened just because it shares a record with the number.
4. Filler is consumed only if no operation in the inventory carries meaningful data through it.
5. In the new layouts, a move or an overlay puts each byte where it did before and still has both
   its sides, or else is listed for attention.
6. Every slice and file that the change would break is listed.
7. Whenever layouts are proposed, the field has exactly the width that was asked for. None are
   proposed if two whole copies share a byte and either ends in a named field.
8. A named field never gives up bytes, or shares a whole copy with another field, without that being
   listed.
9. Reordering whole programs, or the moves and overlays outside them, never changes a new width or
   position, or whether the inventory is refused.
10. When programs run their lines in order, however they lay their views, every place that the
    number reaches is found, within the limits on buffers that README.md names, or else the
    inventory is refused. Nothing passes between the uses of a buffer unless operations carry it.
11. A buffer's new length fits every use, and no move carries extra data because of that length
    without being listed.
12. Every width, position and line to edit that `--program` shows is the same as in the full report.
    It leaves out nothing that concerns that program, and no part of a refusal.

## Other rules
These are the ones that neither SPEC.md nor README.md gives.

### Reading the inventory
- Programs have their own set of names. A nested program is reported at its own first line, and so
  is one with no `end`.
- Every move treats its bytes as text. Nothing is aligned on the right or converted, as it would be
  between numeric fields.
- A file has one record, and carries nothing between records.

### Views
- A view that's laid over two areas, or two uses of a buffer, joins them. So `overlay V on A` and
  `overlay V on B` carry the number from A to B.
- In a program, a view of a view is laid over the buffer too, if the second overlay is in that
  program or outside all of them.
- Until a program lays a byte of a view, that byte lies wherever the overlays outside programs put
  it, all of them at once. With none, it lies on no use, and so on none that has ended.
- A move names all of both its sides, even if it's cut short. A slice in an overlay only says which
  bytes are laid, so they may lie on a use that has ended.
- If a program lays some of a view over itself, even through other views, all that it lays can be
  named only until the first of the uses under those bytes ends.

### Which bytes are spare
- Meaningful data is every byte of a named field or of a slice, and every byte that a chain of
  operations links to one, in either direction. That holds even if the field is only a work area, or
  the slice only picks out filler in a move. To keep such bytes spare, declare the work area as
  filler or as a buffer, and name the part of a record with a group.
- The one exception is the blanks that a move pads the number with, on any chain that brings a whole
  copy's last byte, whichever chain is printed. Even those are in use if the number can reach them,
  or if an operation that splits a number, or fills one from bytes that aren't widened, carries them
  or a byte that's joined to them. The blanks of a `clear` aren't padding.

### New layouts
- A field grows once for each whole copy that ends in it. The number grows into its padding, so a
  field that's wide enough need not grow. It still may, if filler is given up instead.
- A record takes the first spare bytes after the number, and then the nearest run before it. It
  takes what there is even if that isn't enough, and never gets shorter.
- Spare bytes are cut from both sides of an operation or from neither, unless that operation is
  listed for attention. Short records choose first, and no choice is undone, so the result isn't
  always the shortest possible. The uses of one buffer choose in the order of their programs' names,
  and then by line, so renaming a program can change which filler is used.
- A record can have up to 2^56 bytes, before and after the change. The new bytes count toward that,
  even if filler would make up for them.

### Files to check
- An overlay lays a file's whole record even if it names a field, a group or a slice that's all of
  it. If several longer records qualify, `--program` goes by the one that the line names.
