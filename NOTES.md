# Notes

## Open questions about the spec
- **Should the trace also run against a move?** The spec follows the number to "every place it can
  reach", so it doesn't. A move that feeds the number from a place that it never reaches is listed
  for attention, and its source isn't widened.
- **Do the operations run in the order listed?** They come from many programs, so we assume any
  order, any number of times. A buffer that two layouts share passes on what it gets from both.
- **Which end of the number gets the new bytes?** The spec doesn't say, so a place that gets only
  part of the number is listed and left as it is. If a whole number lies across several fields, the
  one with its last byte grows.
- **What is meaningful data?** We take every byte of a named field or of a slice, and every byte
  that a chain of operations links to one, in either direction.

## Rules that must always hold
1. Every place that the number can reach is found.
2. Every affected field comes with a real chain of operations that leads from the original.
3. No field is widened just because it shares a record with the number.
4. Filler is consumed only if no listed operation carries meaningful data through it.
5. In the new layouts, a move or an overlay puts each byte where it did before, or else is listed.
6. Every slice and file that the change would break is listed.

## Other rules
