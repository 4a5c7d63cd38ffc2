// Finds the fields that are already wider than the number.
//
// A move into a longer field fills the rest of it with blanks, and later operations carry those
// along. The number can grow into them, as long as nothing else uses the same bytes.
import ./inventory { Area, Inventory, Operation }
import ./operation_index { OperationIndex }
import ./routes { Byte }
import ./spans { Span, SpanSet }
import ./trace { Trace }

// It's one of the first `extra` bytes after a whole number, in the field where that number ends.
pub spec fn follows_a_copy(byte: Byte, inventory: Inventory, trace: Trace, extra: Int) -> Bool {
  record = inventory.records.get(byte.record) else return false
  copies = trace.copies.get(byte.record) else return false
  any field in record.fields {
    any whole in copies {
      field.span.start < whole.span.end <= byte.offset < min(field.span.end, whole.span.end + extra)
    }
  }
}

// Returns each record's blanks that follow a whole number in the same field, up to `extra` of them.
pub fn find_padding(inventory: Inventory, trace: Trace, extra: Size) -> List<SpanSet> {
  claim every byte: Byte {
    if byte.is_in_sets(result) { follows_a_copy(byte, inventory, trace, extra) }
  }

  most = most_blanks(inventory, trace.original, extra)
  var padding = List.filled(inventory.records.size, SpanSet())
  for id, record in inventory.records {
    for whole in trace.copies[id] {
      last = last_byte(Area { record: id, span: whole.span })
      blanks = most.get(last) else panic("a chain brings each copy's last byte")
      if blanks == 0 { continue }

      start = whole.span.end
      field = record.fields_in(last.span)[0]
      end = min(field.span.end, start + min(extra, blanks))
      if start < end { padding[id].add(Span { start, end }) }
    }
  }

  padding
}

fn last_byte(area: Area) -> Area {
  Area { record: area.record, span: Span { start: area.span.end - 1, end: area.span.end } }
}

// Where a chain has brought the number's last byte, and how many blanks it leaves after it. `gains`
// counts the moves on the way that added to them.
data Chain { last: Area, blanks: Size, gains: Size }

// Returns none if the operation doesn't carry the last byte.
fn Chain.through(self, operation: Operation, is_reversed: Bool, limit: Size) -> Chain? {
  (near, far) = operation.sides(is_reversed)
  last = try @last.carried(near, far)
  rest = near.span.end - @last.span.end
  is_padded = operation.kind is :move and @blanks >= rest
  blanks = min(far.span.end - last.span.end, if is_padded { limit } else { min(@blanks, rest) })
  Chain { last, blanks, gains: @gains + Int(blanks > @blanks) }
}

// Any order gives the same answer. In this one, a place is followed at most once for each number of
// gains, however many chains reach it.
fn goes_first(a: Chain, b: Chain) -> Bool { (a.gains, -a.blanks) < (b.gains, -b.blanks) }

// Returns each place that the number's last byte reaches, with the most blanks that any chain
// leaves after it, up to `limit`. The trace's steps won't do, since it keeps only the first chain.
fn most_blanks(inventory: Inventory, original: Area, limit: Size) -> Map<Area, Size> {
  index = OperationIndex(inventory.operations, inventory.records.size, :where_data_leaves)
  var most = Map<Area, Size>(), waiting = Heap<Chain>(), found = List<Size>()
  most[last_byte(original)] = 0
  waiting.push(Chain { last: last_byte(original), blanks: 0, gains: 0 }, goes_first)

  while waiting.pop(goes_first) is some(chain) {
    if most.get(chain.last) != chain.blanks { continue }  // A better one has been found since.

    index.find(chain.last, edit found)
    for id in found {
      operation = inventory.operations[id]
      for is_reversed in [false, true] {
        if is_reversed and operation.kind is :move { continue }

        longer = chain.through(operation, is_reversed, limit) else continue
        if most.get(longer.last) is some(known) and known >= longer.blanks { continue }

        most[longer.last] = longer.blanks
        waiting.push(longer, goes_first)
      }
    }
  }

  most
}
