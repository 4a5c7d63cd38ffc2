// Finds the filler that no operation carries meaningful data through.
//
// Named fields, slices and the bytes that the number reaches are in use. So is every byte that an
// operation joins to one in use, whichever way the data goes: filler that's moved into a named
// field must have held something.
import ./homes { Homes }
import ./inventory { Area, AreaPair, Inventory, Operation, Record, RecordId }
import ./operation_index { OperationIndex }
import ./routes { Byte, Route, are_linked, is_link, joins, lands_on }
import ./spans { Span, SpanSet }
import ./trace { Trace }

part proofs/spare

// A byte is spare if its home is in the sets.
pub type Spare { homes: Homes, sets: List<SpanSet> }

pub spec fn Spare.has(self, byte: Byte) -> Bool { @homes.of(byte).is_in_sets(@sets) }

// The operation joins no spare byte to one that isn't.
pub spec fn Spare.is_closed(self, operation: Operation) -> Bool {
  every from: Byte, to: Byte {
    if lands_on(operation.source, operation.target, from, to) { @has(from) == @has(to) }
  }
}

// Returns the area's spare bytes, in order. Some of the runs may touch.
pub fn Spare.runs_in(self, area: Area) -> List<Span> {
  claim every offset: Int {
    (any run in result { run.has(offset) })
      == (area.span.has(offset) and @has(Byte { record: area.record, offset }))
  }

  @homes.bytes_at_home_in(@sets, area)
}

// `spare` only shrinks. `unspread` has each record's bytes that are known to be in use but haven't
// been followed yet, and `queue` has the records that have any. Gathering them by record merges
// neighboring runs, so a buffer that many records fill looks through its operations less often.
data Search { spare: List<SpanSet>, unspread: List<SpanSet>, queue: Deque<RecordId> }

spec fn is_free(byte: Byte, inventory: Inventory, trace: Trace) -> Bool {
  not byte.is_sliced(inventory.slices) and not any step in trace.steps { byte.is_in(step.area) }
}

// No slice has any of these bytes, the number reaches none, and nothing joins them to others.
pub spec fn is_unused(spare: Spare, inventory: Inventory, trace: Trace) -> Bool {
  (every operation in inventory.operations { spare.is_closed(operation) }) and every byte: Byte {
    if spare.has(byte) { is_free(byte, inventory, trace) }
  }
}

// Only operations that line up carry this byte, or carry anything to it.
pub spec fn is_lined_up(byte: Byte, operations: [Operation], lines_up: [Bool]) -> Bool {
  every id, operation in operations {
    every other: Byte {
      if joins(operation, byte, other) { lines_up.get(id) == true }
    }
  }
}

// Only operations that line up carry a spare byte that's linked to a named field.
pub spec fn blanks_line_up(spare: Spare, inventory: Inventory, lines_up: [Bool]) -> Bool {
  every byte: Byte, named: Byte {
    if spare.has(byte)
        and are_linked(byte, named, inventory.operations)
        and not named.is_filler(inventory.records) {
      is_lined_up(byte, inventory.operations, lines_up)
    }
  }
}

// `index` has to have both sides of the operations. `padding`
// has the blanks after each record's numbers, which can be spare even in a named field. `lines_up`
// is false for each operation that splits or feeds a number.
pub fn find_spare(
  inventory: Inventory,
  index: OperationIndex,
  trace: Trace,
  padding: [SpanSet],
  lines_up: [Bool],
) -> Spare {
  claim is_unused(result, inventory, trace)
  claim every byte: Byte {
    if result.has(byte) {
      byte.is_filler(inventory.records) or byte.is_in_sets(padding)
    }
  }

  claim blanks_line_up(result, inventory, lines_up)

  homes = Homes(inventory, index)
  sets = find_unused(inventory, homes, trace, find_filler(inventory.records))
  var spare = Spare { homes, sets }
  proof links_stay_inside(spare, inventory.operations)
  if padding.all(blanks => blanks.runs.is_empty()) { return spare }

  // If an operation doesn't line up, its sides are cut separately, so one could lose bytes that a
  // named field on the other still has.
  var candidates = find_filler(inventory.records)
  add_each(edit candidates, padding)
  remove_unaligned(edit candidates, inventory.operations, lines_up)
  with_blanks = find_unused(inventory, spare.homes, trace, candidates)
  add_each(edit spare.sets, with_blanks)
  spare
}

fn remove_unaligned(edit sets: List<SpanSet>, operations: [Operation], lines_up: [Bool]) {
  claim is_within(sets, old sets)
  claim every byte: Byte {
    if byte.is_in_sets(sets) { is_lined_up(byte, operations, lines_up) }
  }

  for id, operation in operations {
    if lines_up[id] { continue }

    (source, target) = operation.carried_areas()
    sets[source.record].remove(source.span)
    sets[target.record].remove(target.span)
  }
}

fn find_filler(records: [Record]) -> List<SpanSet> {
  claim result.size == records.size
  claim every byte: Byte {
    if byte.is_in_sets(result) { byte.is_filler(records) }
  }

  var filler = List.filled(records.size, SpanSet())
  for id, record in records {
    for field in record.fields {
      if field.is_filler() { filler[id].add(field.span) }
    }
  }

  filler
}

fn add_each(edit sets: List<SpanSet>, more: [SpanSet]) {
  require sets.size == more.size
  claim sets.size == more.size
  claim every byte: Byte {
    byte.is_in_sets(sets) == (byte.is_in_sets(old sets) or byte.is_in_sets(more))
  }

  for id in 0..more.size { sets[id].add_all(more[id]) }
}

// Returns the homes of the candidates that aren't in use, supposing that every other byte is.
fn find_unused(
  inventory: Inventory,
  homes: Homes,
  trace: Trace,
  take candidates: List<SpanSet>,
) -> List<SpanSet> {
  proved require candidates.size == homes.record_count()
  claim result.size == homes.record_count()
  claim every byte: Byte {
    if homes.of(byte).is_in_sets(result) {
      byte.is_in_sets(old candidates) and is_free(byte, inventory, trace)
    }
  }

  claim every operation in inventory.operations {
    every from: Byte, to: Byte {
      if lands_on(operation.source, operation.target, from, to) {
        homes.of(from).is_in_sets(result) == homes.of(to).is_in_sets(result)
      }
    }
  }

  remove_held(edit candidates, inventory, trace)
  largest_closed(homes.homes_within(candidates), homes.pairs_for(inventory.operations))
}

fn remove_held(edit sets: List<SpanSet>, inventory: Inventory, trace: Trace) {
  claim is_within(sets, old sets)
  claim every byte: Byte {
    if byte.is_in_sets(sets) { is_free(byte, inventory, trace) }
  }

  for step in trace.steps { sets[step.area.record].remove(step.area.span) }
  for slice in inventory.slices { sets[slice.area.record].remove(slice.area.span) }
}

// Takes out every byte that the pairs link to one that isn't in the sets.
fn largest_closed(take sets: List<SpanSet>, pairs: [AreaPair]) -> List<SpanSet> {
  proved require every pair in pairs {
    pair.source.record < sets.size and pair.target.record < sets.size
  }

  claim is_within(result, old sets) and every pair in pairs { is_closed_pair(result, pair) }

  index = OperationIndex.of_pairs(pairs, sets.size)
  var search = Search(sets, proof_only(pairs)), found = List<Size>()
  while not search.queue.is_empty() {
    invariant is_within(search.spare, old sets) and search.is_on_track(pairs)

    search.spread_next(pairs, index, edit found)
  }

  search.spare
}

fn Search.new(take spare: List<SpanSet>, pairs: ProofOnly<[AreaPair]>) -> Search {
  proved require every pair in pairs {
    pair.source.record < spare.size and pair.target.record < spare.size
  }

  claim result.spare == old spare and result.is_on_track(pairs)

  unspread = spare.map(bytes => bytes.complement())
  var queue = Deque<RecordId>()
  for record in 0..spare.size {
    invariant queue.size == record and every i in 0..record { queue[i] == i }

    queue.push_back(record)
  }

  Search { spare, unspread, queue }
}

// Follows the bytes of the first record in the queue.
fn Search.spread_next(edit self, pairs: [AreaPair], index: OperationIndex, edit found: List<Size>) {
  proved require @is_on_track(pairs), index.covers_pairs(pairs)
  claim @is_on_track(pairs) and is_within(@spare, old @spare)

  record = @queue.pop_front() else panic("the caller has looked at the queue")
  runs = replace(edit @unspread[record], SpanSet()).runs
  spec before = self
  for done, span in runs {
    invariant @only_marked(before)
    invariant every i in 0..done {
      every pair in pairs { @has_spread(Area { record, span: runs[i] }, pair) }
    }

    @spread(Area { record, span }, pairs, index, edit found)
  }
}

fn Search.spread(
  edit self,
  area: Area,
  pairs: [AreaPair],
  index: OperationIndex,
  edit found: List<Size>,
) {
  proved require @is_queued(), index.covers_pairs(pairs)
  claim @only_marked(old self) and every pair in pairs { @has_spread(area, pair) }

  index.find(area, edit found)
  for done, id in found {
    invariant every i in 0..done { found[i] < pairs.size and @has_spread(area, pairs[found[i]]) }

    pair = pairs[id]
    if area.carried(pair.source, pair.target) is some(to) { @mark_in_use(to) }
    if area.carried(pair.target, pair.source) is some(to) { @mark_in_use(to) }
  }
}

fn Search.mark_in_use(edit self, area: Area) {
  proved require @is_queued()
  claim @only_marked(old self) and @has_marked(area)

  was_queued = not @unspread[area.record].runs.is_empty()
  @spare[area.record].move_to(edit @unspread[area.record], area.span)
  if not was_queued and not @unspread[area.record].runs.is_empty() { @queue.push_back(area.record) }
}
