// Proposes a new layout for each record.
import ./inventory { Inventory }
import ./resize { Resize }
import ./trace { Trace }

pub data TooLong { record: Text }

// Returns a Resize for each record, which makes room for `extra` bytes after each whole number.
pub fn plan(inventory: Inventory, trace: Trace, extra: Size) -> List<Resize> {
  var resizes = List<Resize>()
  for id, record in inventory.records {
    gaps = trace.copies[id].map(whole => whole.span.end)
    if i128(extra) * gaps.size > Size.largest() - record.size {
      fail TooLong { record: record.name }
    }

    resizes.push(Resize { extra, gaps })
  }

  resizes
}
