// Finds the filler that no operation carries meaningful data through.
//
// Named fields, slices and the bytes that the number reaches are in use. So is every byte that an
// operation joins to one in use, whichever way the data goes: filler that's moved into a named
// field must have held something.
import ./inventory { Area, Inventory, Record, RecordId }
import ./operation_index { OperationIndex }
import ./spans { Span, SpanSet }
import ./trace { Trace }

// `spare` only shrinks. `unspread` has each record's bytes that are known to be in use but haven't
// been followed yet, and `queue` has the records that have any. Gathering them by record merges
// neighboring runs, so a buffer that many records fill looks through its operations less often.
data Search { spare: List<SpanSet>, unspread: List<SpanSet>, queue: Deque<RecordId> }

// Returns each record's spare bytes. `index` has to have both sides of the operations. `padding`
// has the blanks after each record's numbers, which can be spare even in a named field. `lines_up`
// is false for each operation that's listed for attention.
pub fn find_spare(
  inventory: Inventory,
  index: OperationIndex,
  trace: Trace,
  padding: [SpanSet],
  lines_up: [Bool],
) -> List<SpanSet> {
  var spare = find_unused(inventory, index, trace, inventory.records.map(filler_of))
  if padding.all(blanks => blanks.runs.is_empty()) { return spare }

  // A listed operation's sides are cut separately, so one could lose bytes that a named field on
  // the other still has.
  var candidates = inventory.records.map(filler_of)
  add_each(edit candidates, padding)
  for id, operation in inventory.operations {
    if lines_up[id] { continue }

    (source, target) = operation.carried_areas()
    candidates[source.record].remove(source.span, _ => {})
    candidates[target.record].remove(target.span, _ => {})
  }

  add_each(edit spare, find_unused(inventory, index, trace, candidates))
  spare
}

fn filler_of(record: Record) -> SpanSet {
  var filler = SpanSet()
  for field in record.fields {
    if field.is_filler() { filler.add(field.span) }
  }

  filler
}

fn add_each(edit sets: [SpanSet], more: [SpanSet]) {
  for id in 0..sets.size {
    for run in more[id].runs { sets[id].add(run) }
  }
}

// Returns the candidates that aren't in use, supposing that every other byte is.
fn find_unused(
  inventory: Inventory,
  index: OperationIndex,
  trace: Trace,
  take candidates: List<SpanSet>,
) -> List<SpanSet> {
  var search = Search { spare: candidates, unspread: [], queue: Deque() }
  for id in 0..search.spare.size {
    search.unspread.push(search.spare[id].complement())
    search.queue.push_back(id)
  }

  for step in trace.steps { search.mark_in_use(step.area) }
  for slice in inventory.slices { search.mark_in_use(slice.area) }

  var found = List<Size>()
  while search.queue.pop_front() is some(record) {
    for span in replace(edit search.unspread[record], SpanSet()).runs {
      area = Area { record, span }
      index.find(area, edit found)
      for id in found {
        operation = inventory.operations[id]
        if area.carried(operation.source, operation.target) is some(to) { search.mark_in_use(to) }
        if area.carried(operation.target, operation.source) is some(to) { search.mark_in_use(to) }
      }
    }
  }

  search.spare
}

fn Search.mark_in_use(edit self, area: Area) {
  @spare[area.record].remove(area.span, run => {
    if @unspread[area.record].runs.is_empty() { @queue.push_back(area.record) }
    @unspread[area.record].add(run)
  })
}
