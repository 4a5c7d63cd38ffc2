// Proposes a new layout for each record.
import ./attention { operation_concern }
import ./cuts { choose_cuts }
import ./inventory { Area, Inventory }
import ./operation_index { OperationIndex }
import ./padding { find_padding }
import ./resize { Resize }
import ./routes { Byte, can_end_number }
import ./spans { Span, SpanSet }
import ./spare { find_spare }
import ./trace { Trace, has_copy_at }

part proofs/plan

pub data TooLong { record: Text }

// New bytes go in after each whole number that the operations can bring about, and nowhere else.
spec fn has_exact_gaps(resizes: [Resize], inventory: Inventory, original: Area) -> Bool {
  every byte: Byte {
    (0 <= byte.record < resizes.size and resizes[byte.record].has_gap(byte.offset + 1))
      == can_end_number(byte, inventory.operations, original)
  }
}

// Rule 3. A field, a group or a record gets wider only if a whole number can end in it.
spec fn widens_only_holders(resizes: [Resize], inventory: Inventory, original: Area) -> Bool {
  every area: Area {
    if area.record < resizes.size
        and resizes[area.record].width(area.span.start, area.span.end)
          > area.span.end - area.span.start {
      any byte: Byte {
        byte.is_in(area) and can_end_number(byte, inventory.operations, original)
      }
    }
  }
}

// Returns a Resize for each record, which adds `extra` bytes after each whole number, and takes out
// as much spare filler as it can to make up for them.
pub fn plan(inventory: Inventory, trace: Trace, extra: Size) -> List<Resize> {
  require inventory.has_all_records()
  proved require trace.is_exact(inventory.operations), trace.copies.size == inventory.records.size
  claim if succeeds {
    result.size == inventory.records.size and every resize in result { resize.extra == extra }
  }

  claim if succeeds { has_exact_gaps(result, inventory, trace.original) }
  claim if succeeds { widens_only_holders(result, inventory, trace.original) }

  // It refuses nothing else.
  claim fails
    == any id, record in inventory.records { record.size + extra * trace.copies[id].size > 1 << 56 }

  for id, record in inventory.records {
    if i128(extra) * trace.copies[id].size > Size.largest() - record.size {
      fail TooLong { record: record.name }
    }
  }

  index = OperationIndex(inventory, :both)
  lines_up = inventory.operations.map(operation => operation_concern(operation, trace) is none)
  spare = find_spare(inventory, index, trace, find_padding(inventory, trace, extra), lines_up)
  cuts = choose_cuts(inventory, index, trace, spare, lines_up, extra)
  resizes = lay_out(trace, cuts, extra)
  proof gaps_explain_growth(resizes, inventory, trace.original)
  resizes
}

fn lay_out(trace: Trace, cuts: [SpanSet], extra: Size) -> List<Resize> {
  claim result.size == trace.copies.size
  claim every id, resize in result {
    id < cuts.size and resize.extra == extra and resize.cuts == cuts[id]
  }

  claim every byte: Byte {
    (0 <= byte.record < result.size and result[byte.record].has_gap(byte.offset + 1))
      == has_copy_at(trace.copies, byte.plus(1 - trace.width))
  }

  List.filled_by(
    trace.copies.size,
    id => Resize(extra, trace.copies[id].map(whole => whole.span.end), cuts[id]),
  )
}
