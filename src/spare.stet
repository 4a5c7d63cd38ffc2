// Finds the filler that no operation carries meaningful data through.
//
// Named fields, slices and the bytes that the number reaches are in use. So is every byte that an
// operation joins to one in use, whichever way the data goes: filler that's moved into a named
// field must have held something.
import ./inventory { Area, Inventory, Operation, Record, RecordId }
import ./operation_index { OperationIndex }
import ./routes { Byte, Route, are_linked, is_closed, is_link, joins, lands_on }
import ./spans { Span, SpanSet }
import ./trace { Trace }

part proofs/spare

// Each record's spare bytes.
pub type Spare { sets: List<SpanSet> }

pub spec fn Spare.has(self, byte: Byte) -> Bool { byte.is_in_sets(@sets) }

// The operation joins no spare byte to one that isn't.
pub spec fn Spare.is_closed(self, operation: Operation) -> Bool {
  every from: Byte, to: Byte {
    if lands_on(operation.source, operation.target, from, to) { @has(from) == @has(to) }
  }
}

// Returns the runs of the area's bytes that are spare, in order.
pub fn Spare.runs_in(self, area: Area) -> List<Span> {
  claim every offset: Int {
    (any run in result { run.has(offset) })
      == (area.span.has(offset) and @has(Byte { record: area.record, offset }))
  }

  @sets[area.record].runs_in(area.span)
}

// `spare` only shrinks. `unspread` has each record's bytes that are known to be in use but haven't
// been followed yet, and `queue` has the records that have any. Gathering them by record merges
// neighboring runs, so a buffer that many records fill looks through its operations less often.
data Search { spare: List<SpanSet>, unspread: List<SpanSet>, queue: Deque<RecordId> }

// No slice has any of these bytes, the number reaches none, and nothing joins them to others.
pub spec fn is_unused(spare: Spare, inventory: Inventory, trace: Trace) -> Bool {
  (every operation in inventory.operations { spare.is_closed(operation) }) and every byte: Byte {
    if spare.has(byte) {
      not byte.is_sliced(inventory.slices) and not any step in trace.steps { byte.is_in(step.area) }
    }
  }
}

// Only operations that line up carry this byte, or carry anything to it.
pub spec fn is_lined_up(byte: Byte, operations: [Operation], lines_up: [Bool]) -> Bool {
  every id, operation in operations {
    every other: Byte {
      if joins(operation, byte, other) { lines_up.get(id) == true }
    }
  }
}

// Only operations that line up carry a spare byte that's linked to a named field.
pub spec fn blanks_line_up(spare: Spare, inventory: Inventory, lines_up: [Bool]) -> Bool {
  every byte: Byte, named: Byte {
    if spare.has(byte)
        and are_linked(byte, named, inventory.operations)
        and not named.is_filler(inventory.records) {
      is_lined_up(byte, inventory.operations, lines_up)
    }
  }
}

// `index` has to have both sides of the operations. `padding`
// has the blanks after each record's numbers, which can be spare even in a named field. `lines_up`
// is false for each operation that splits or feeds a number.
pub fn find_spare(
  inventory: Inventory,
  index: OperationIndex,
  trace: Trace,
  padding: [SpanSet],
  lines_up: [Bool],
) -> Spare {
  proved require inventory.has_all_records(), index.covers(inventory.operations, :both)
  claim is_unused(result, inventory, trace)
  claim every byte: Byte {
    if result.has(byte) {
      byte.is_filler(inventory.records) or byte.is_in_sets(padding)
    }
  }

  claim blanks_line_up(result, inventory, lines_up)

  var spare = find_unused(inventory, index, trace, find_filler(inventory.records))
  proof links_stay_inside(spare, inventory.operations)
  if padding.all(blanks => blanks.runs.is_empty()) { return spare }

  // If an operation doesn't line up, its sides are cut separately, so one could lose bytes that a
  // named field on the other still has.
  var candidates = find_filler(inventory.records)
  add_each(edit candidates, padding)
  remove_unaligned(edit candidates, inventory.operations, lines_up)
  with_blanks = find_unused(inventory, index, trace, candidates)
  add_each(edit spare.sets, with_blanks.sets)
  spare
}

fn remove_unaligned(edit sets: List<SpanSet>, operations: [Operation], lines_up: [Bool]) {
  claim is_within(sets, old sets)
  claim every byte: Byte {
    if byte.is_in_sets(sets) { is_lined_up(byte, operations, lines_up) }
  }

  for id, operation in operations {
    if lines_up[id] { continue }

    (source, target) = operation.carried_areas()
    sets[source.record].remove(source.span)
    sets[target.record].remove(target.span)
  }
}

fn find_filler(records: [Record]) -> List<SpanSet> {
  claim result.size == records.size
  claim every byte: Byte {
    if byte.is_in_sets(result) { byte.is_filler(records) }
  }

  var filler = List.filled(records.size, SpanSet())
  for id, record in records {
    for field in record.fields {
      if field.is_filler() { filler[id].add(field.span) }
    }
  }

  filler
}

fn add_each(edit sets: List<SpanSet>, more: [SpanSet]) {
  require sets.size == more.size
  claim sets.size == more.size
  claim every byte: Byte {
    byte.is_in_sets(sets) == (byte.is_in_sets(old sets) or byte.is_in_sets(more))
  }

  for id in 0..more.size { sets[id].add_all(more[id]) }
}

// Returns the candidates that aren't in use, supposing that every other byte is.
fn find_unused(
  inventory: Inventory,
  index: OperationIndex,
  trace: Trace,
  take candidates: List<SpanSet>,
) -> Spare {
  proved require inventory.has_all_records(), index.covers(inventory.operations, :both)
  proved require candidates.size == inventory.records.size
  claim is_within(result.sets, old candidates) and is_unused(result, inventory, trace)

  spec operations = inventory.operations
  var search = Search(candidates, proof_only(operations))
  for done, step in trace.steps {
    invariant is_within(search.spare, old candidates) and search.is_on_track(operations)
    invariant every i in 0..done { search.has_marked(trace.steps[i].area) }

    search.mark_in_use(step.area)
  }

  spec without_steps = search.spare
  for done, slice in inventory.slices {
    invariant is_within(search.spare, without_steps) and search.is_on_track(operations)
    invariant every i in 0..done { search.has_marked(inventory.slices[i].area) }

    search.mark_in_use(slice.area)
  }

  spec without_slices = search.spare
  var found = List<Size>()
  while not search.queue.is_empty() {
    invariant is_within(search.spare, without_slices) and search.is_on_track(operations)

    search.spread_next(inventory.operations, index, edit found)
  }

  Spare { sets: search.spare }
}

fn Search.new(take spare: List<SpanSet>, operations: ProofOnly<[Operation]>) -> Search {
  proved require every operation in operations {
    operation.source.record < spare.size and operation.target.record < spare.size
  }

  claim result.spare == old spare and result.is_on_track(operations)

  unspread = spare.map(bytes => bytes.complement())
  var queue = Deque<RecordId>()
  for record in 0..spare.size {
    invariant queue.size == record and every i in 0..record { queue[i] == i }

    queue.push_back(record)
  }

  Search { spare, unspread, queue }
}

// Follows the bytes of the first record in the queue.
fn Search.spread_next(
  edit self,
  operations: [Operation],
  index: OperationIndex,
  edit found: List<Size>,
) {
  proved require @is_on_track(operations), index.covers(operations, :both)
  claim @is_on_track(operations) and is_within(@spare, old @spare)

  record = @queue.pop_front() else panic("the caller has looked at the queue")
  runs = replace(edit @unspread[record], SpanSet()).runs
  spec before = self
  for done, span in runs {
    invariant @only_marked(before)
    invariant every i in 0..done {
      every operation in operations { @has_spread(Area { record, span: runs[i] }, operation) }
    }

    @spread(Area { record, span }, operations, index, edit found)
  }
}

fn Search.spread(
  edit self,
  area: Area,
  operations: [Operation],
  index: OperationIndex,
  edit found: List<Size>,
) {
  proved require @is_queued(), index.covers(operations, :both)
  claim @only_marked(old self) and every operation in operations { @has_spread(area, operation) }

  index.find(area, edit found)
  for done, id in found {
    invariant every i in 0..done {
      found[i] < operations.size and @has_spread(area, operations[found[i]])
    }

    operation = operations[id]
    if area.carried(operation.source, operation.target) is some(to) { @mark_in_use(to) }
    if area.carried(operation.target, operation.source) is some(to) { @mark_in_use(to) }
  }
}

fn Search.mark_in_use(edit self, area: Area) {
  proved require @is_queued()
  claim @only_marked(old self) and @has_marked(area)

  was_queued = not @unspread[area.record].runs.is_empty()
  @spare[area.record].move_to(edit @unspread[area.record], area.span)
  if not was_queued and not @unspread[area.record].runs.is_empty() { @queue.push_back(area.record) }
}
