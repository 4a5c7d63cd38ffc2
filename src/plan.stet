// Proposes a new layout for each record.
import ./attention { operation_concern }
import ./cuts { choose_cuts }
import ./inventory { Inventory }
import ./operation_index { OperationIndex }
import ./padding { find_padding }
import ./resize { Resize }
import ./spare { find_spare }
import ./trace { Trace }

pub data TooLong { record: Text }

// Returns a Resize for each record, which adds `extra` bytes after each whole number, and takes out
// as much spare filler as it can to make up for them.
pub fn plan(inventory: Inventory, trace: Trace, extra: Size) -> List<Resize> {
  for id, record in inventory.records {
    if i128(extra) * trace.copies[id].size > Size.largest() - record.size {
      fail TooLong { record: record.name }
    }
  }

  index = OperationIndex(inventory, :both)
  lines_up = inventory.operations.map(operation => operation_concern(operation, trace) is none)
  spare = find_spare(inventory, index, trace, find_padding(inventory, trace, extra), lines_up)
  cuts = choose_cuts(inventory, index, trace, spare, lines_up, extra)
  List.filled_by(
    inventory.records.size,
    id => Resize(extra, trace.copies[id].map(whole => whole.span.end), cuts[id].runs),
  )
}
