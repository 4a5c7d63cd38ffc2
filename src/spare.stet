// Finds the filler that no operation carries meaningful data through.
//
// Named fields and slices are in use. So is every byte that an operation joins to one in use,
// whichever way the data goes: filler that's moved into a named field must have held something.
import ./inventory { Area, Inventory, RecordId }
import ./operation_index { OperationIndex }
import ./spans { Span, SpanSet }

// `spare` only shrinks. `unspread` has each record's bytes that are known to be in use but haven't
// been followed yet, and `queue` has the records that have any. Gathering them by record merges
// neighboring runs, so a buffer that many records fill looks through its operations less often.
data Search { spare: List<SpanSet>, unspread: List<SpanSet>, queue: Deque<RecordId> }

// Returns each record's spare bytes. `index` has to have both sides of the operations. `padding`
// has the blanks after each record's numbers, which count as filler even in a named field.
pub fn find_spare(
  inventory: Inventory,
  index: OperationIndex,
  padding: [SpanSet],
) -> List<SpanSet> {
  var search = Search { spare: [], unspread: [], queue: Deque() }
  for id, record in inventory.records {
    var filler = SpanSet(), named = SpanSet()
    for field in record.fields {
      if field.is_filler() { filler.add(field.span) } else { named.add(field.span) }
    }

    for blanks in padding[id].runs { named.remove(blanks, run => filler.add(run)) }

    if not named.runs.is_empty() { search.queue.push_back(id) }
    search.spare.push(filler)
    search.unspread.push(named)
  }

  for slice in inventory.slices { search.mark_in_use(slice.area) }

  var found = List<Size>()
  while search.queue.pop_front() is some(record) {
    for span in replace(edit search.unspread[record], SpanSet()).runs {
      area = Area { record, span }
      index.find(area, edit found)
      for id in found {
        operation = inventory.operations[id]
        if area.carried(operation.source, operation.target) is some(to) { search.mark_in_use(to) }
        if area.carried(operation.target, operation.source) is some(to) { search.mark_in_use(to) }
      }
    }
  }

  search.spare
}

fn Search.mark_in_use(edit self, area: Area) {
  @spare[area.record].remove(area.span, run => {
    if @unspread[area.record].runs.is_empty() { @queue.push_back(area.record) }
    @unspread[area.record].add(run)
  })
}
