// Finds the copies of the number that leave no right way to widen it.
//
// Copies that share a byte can't be there at the same time, yet each would get its own new bytes.
// Filler can take those, but a named field would get a width that nobody could use.
import ./inventory { Inventory, Record, RecordId }
import ./routes { Byte, can_end_number }
import ./rules { copies_overlap }
import ./spans { Span }
import ./trace { Trace, WholeCopy }

part proofs/overlaps

// Two whole copies that share a byte. At least one of them ends in a named field.
pub data Overlap { record: RecordId, first: Span, second: Span }

// Returns the overlaps that have no copy starting between their two, by record and then by
// position. A copy that overlaps any other overlaps the one next to it, so there's one if there's
// any overlap at all.
pub fn find_overlaps(inventory: Inventory, trace: Trace) -> List<Overlap> {
  proved require trace.is_exact(inventory.operations), trace.copies.size == inventory.records.size
  claim (result.size > 0) == copies_overlap(inventory, trace.original)

  var overlaps = List<Overlap>()
  for id, record in inventory.records {
    invariant (overlaps.size > 0) == any done in 0..id {
      any i in 1..trace.copies[done].size { overlaps_previous(done, i, inventory, trace) }
    }

    copies = trace.copies[id]
    spec had_any = overlaps.size > 0
    for i in 1..copies.size {
      invariant (overlaps.size > 0)
        == (had_any or any j in 1..i { overlaps_previous(id, j, inventory, trace) })

      (first, second) = (copies[i - 1].span, copies[i].span)
      if second.start < first.end
          and (ends_in_named_field(first, record) or ends_in_named_field(second, record)) {
        overlaps.push(Overlap { record: id, first, second })
      }
    }
  }

  proof neighbors_decide(inventory, trace)
  overlaps
}

fn ends_in_named_field(span: Span, record: Record) -> Bool {
  claim result == any field in record.fields {
    field.name is not none and field.span.start < span.end <= field.span.end
  }

  record.fields_in(Span { start: span.end - 1, end: span.end }).any(field => not field.is_filler())
}
