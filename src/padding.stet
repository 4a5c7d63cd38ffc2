// Finds the fields that are already wider than the number.
//
// A move into a longer field fills the rest of it with blanks, and later operations carry those
// along. The number can grow into them, as long as nothing else uses the same bytes.
import ./inventory { Inventory }
import ./routes { Byte }
import ./spans { Span, SpanSet }
import ./trace { Trace }

// It's one of the first `extra` bytes after a whole number, in the field where that number ends.
pub spec fn follows_a_copy(byte: Byte, inventory: Inventory, trace: Trace, extra: Int) -> Bool {
  record = inventory.records.get(byte.record) else return false
  copies = trace.copies.get(byte.record) else return false
  any field in record.fields {
    any whole in copies {
      field.span.start < whole.span.end <= byte.offset < min(field.span.end, whole.span.end + extra)
    }
  }
}

// Returns each record's blanks that follow a whole number in the same field, up to `extra` of them.
pub fn find_padding(inventory: Inventory, trace: Trace, extra: Size) -> List<SpanSet> {
  claim every byte: Byte {
    if byte.is_in_sets(result) { follows_a_copy(byte, inventory, trace, extra) }
  }

  blanks = blanks_after_steps(inventory, trace)
  var padding = List.filled(inventory.records.size, SpanSet())
  for id, record in inventory.records {
    for whole in trace.copies[id] {
      if blanks[whole.step] == 0 { continue }

      start = whole.span.end
      field = record.fields_in(Span { start: start - 1, end: start })[0]
      end = min(field.span.end, start + min(extra, blanks[whole.step]))
      if start < end { padding[id].add(Span { start, end }) }
    }
  }

  padding
}

// Returns how many blanks each step's chain leaves after its bytes.
fn blanks_after_steps(inventory: Inventory, trace: Trace) -> List<Size> {
  var blanks = List.filled(trace.steps.size, Size(0))
  for id, step in trace.steps {
    cause = step.cause else continue
    operation = inventory.operations[cause.operation]
    (near, far) = operation.sides(cause.is_reversed)
    end = trace.steps[cause.step].area.span.end
    if end > near.span.end { continue }

    room = far.span.end - step.area.span.end
    is_padded = operation.kind is :move and end + blanks[cause.step] >= near.span.end
    blanks[id] = if is_padded {
      room
    } else {
      min(room, min(blanks[cause.step], near.span.end - end))
    }
  }

  blanks
}
