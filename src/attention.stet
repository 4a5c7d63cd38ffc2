// Decides which fields, operations, slices, files and programs someone has to look at once the
// layouts change.
import ./inventory { Area, DataFile, FixedSlice, Inventory, Operation, Program, Record, RecordId }
import ./resize { Resize }
import ./routes { Byte, lands_on }
import ./rules { new_width }
import ./spans { Span }
import ./trace { Trace, WholeCopy, has_copy_at }

pub type FieldConcern =
  | lies_across(Span)  // This whole number is in several fields, and we chose the last to grow.
  | gives_up(Span)     // A named field loses these bytes, which we took for blanks.

pub fn FieldConcern.span(self) -> Span {
  match self {
    :lies_across(span) | :gives_up(span) => span
  }
}

// The bytes are in a named field, and in another field too.
spec fn is_shared_with_named(span: Span, record: Record) -> Bool {
  any named in record.fields {
    named.name is not none
      and named.span.overlaps(span)
      and any other in record.fields { other.span != named.span and other.span.overlaps(span) }
  }
}

spec fn is_named_and_cut(offset: Int, record: Record, resize: Resize) -> Bool {
  resize.cuts.has(offset)
    and any field in record.fields { field.name is not none and field.span.has(offset) }
}

// Returns the guesses that a record's new layout makes, in the order of their old positions.
pub fn field_concerns(record: Record, copies: [WholeCopy], resize: Resize) -> List<FieldConcern> {
  // Rule 8.
  claim every whole in copies {
    if is_shared_with_named(whole.span, record) { result.has(:lies_across(whole.span)) }
  }

  claim every offset: Int {
    if is_named_and_cut(offset, record, resize) {
      any concern in result { concern is :gives_up(cut) and cut.has(offset) }
    }
  }

  var concerns = List<FieldConcern>()
  for whole in copies {
    if lies_across_fields(whole.span, record) { concerns.push(:lies_across(whole.span)) }
  }

  for cut in named_cuts(record, resize) { concerns.push(:gives_up(cut)) }

  concerns.sort_by_int(concern => concern.span().start)
  concerns
}

fn lies_across_fields(span: Span, record: Record) -> Bool {
  claim if is_shared_with_named(span, record) { result }

  fields = record.fields_in(span)
  fields.size > 1 and fields.any(field => not field.is_filler())
}

// Returns the runs that each named field gives up.
fn named_cuts(record: Record, resize: Resize) -> List<Span> {
  claim every offset: Int {
    if is_named_and_cut(offset, record, resize) {
      any cut in result { cut.has(offset) }
    }
  }

  var cuts = List<Span>()
  for field in record.fields {
    if not field.is_filler() { cuts += resize.cuts_in(field.span) }
  }

  cuts
}

pub type OperationConcern =
  | splits(WholeCopy)       // It takes, overwrites or blanks only a part of this number.
  | feeds(WholeCopy)        // It fills this number from bytes that weren't widened.
  | vanishes(Area)          // This side is a group of filler, and all of it is given up.
  | no_longer_cut_at(Size)  // It begins a use of this new length, and would now run past its end.

// Some whole number has bytes both inside and outside the first `count` bytes of the area.
spec fn splits_a_copy(area: Area, count: Int, trace: Trace) -> Bool {
  start = area.span.start
  area.record < trace.copies.size and any whole in trace.copies[area.record] {
    whole.span.start < start < whole.span.end or whole.span.start < start + count < whole.span.end
  }
}

// It splits no number, and each one that it fills comes from a number.
pub spec fn keeps_numbers_whole(operation: Operation, trace: Trace) -> Bool {
  Operation { source, target, kind, .. } = operation
  target_size = target.span.end - target.span.start
  carried = min(source.span.end - source.span.start, target_size)
  not splits_a_copy(source, carried, trace)
    and not splits_a_copy(target, carried, trace)
    and not (kind is :move and splits_a_copy(target, target_size, trace))
    and every from: Byte, to: Byte {
      if lands_on(source, target, from, to) and has_copy_at(trace.copies, to) {
        has_copy_at(trace.copies, from)
      }
    }
}

spec fn new_size(area: Area, resizes: [Resize]) -> Int {
  new_width(area, area.span.end - area.span.start, resizes)
}

// Returns none if the operation can stay as it is in the new layouts, apart from its slices.
// `buffer_lengths` has each buffer's new length.
pub fn operation_concern(
  operation: Operation,
  trace: Trace,
  resizes: [Resize],
  buffer_lengths: [Size],
) -> OperationConcern? {
  // Rule 5. Both its sides still have bytes, and it's one that `plan` claims to keep lined up.
  claim if result is none {
    number_concern(operation, trace) is none
      and every side in [operation.source, operation.target] {
        new_width(side, side.span.end - side.span.start, resizes) != 0
      }
  }

  // Rule 11. Each byte that it copies into a lengthened buffer is one that the use has room for.
  claim if result is none and operation.begins_use_of is some(buffer) {
    every k in 0..min(new_size(operation.source, resizes), buffer_lengths[buffer]) {
      k < new_size(operation.target, resizes)
    }
  }

  // That reason comes last, and is given only if the source and the buffer are both longer.
  claim if result is some(:no_longer_cut_at(length)) {
    number_concern(operation, trace) is none
      and length == new_size(operation.target, resizes)
      and length < new_size(operation.source, resizes)
      and operation.begins_use_of is some(buffer)
      and length < buffer_lengths[buffer]
  }

  if number_concern(operation, trace) is some(concern) { return concern }

  for side in [operation.source, operation.target] {
    if resizes[side.record].new_size(side.span) == 0 { return :vanishes(side) }
  }

  buffer = try operation.begins_use_of
  Operation { source, target, .. } = operation
  copied = min(resizes[source.record].new_size(source.span), buffer_lengths[buffer])
  use_length = resizes[target.record].new_size(target.span)
  if copied > use_length { :no_longer_cut_at(use_length) } else { none }
}

// Returns none if the operation will carry the same data as before, and the new bytes with it.
pub fn number_concern(operation: Operation, trace: Trace) -> OperationConcern? {
  claim if result is none { keeps_numbers_whole(operation, trace) }

  (source, target) = operation.carried_areas()
  if (split_copy(source, trace) else split_copy(target, trace)) is some(whole) {
    return :splits(whole)
  }

  // A move goes on to blank the rest of its target.
  if operation.kind is :move and split_copy(operation.target, trace) is some(whole) {
    return :splits(whole)
  }

  // Each number in the source is in the target too, so the first difference is one that only the
  // target has.
  sent = trace.copies_ending_in(source)
  received = trace.copies_ending_in(target)
  for i, whole in received {
    invariant i <= sent.size and every j in 0..i {
      sent[j].span.start - source.span.start == received[j].span.start - target.span.start
    }

    offset = whole.span.start - target.span.start
    if i == sent.size or sent[i].span.start - source.span.start != offset { return :feeds(whole) }
  }

  none
}

// Finds a whole number that has bytes both inside and outside the area.
fn split_copy(area: Area, trace: Trace) -> WholeCopy? {
  claim (result is not none) == splits_a_copy(area, area.span.size(), trace)

  copies = trace.copies[area.record]
  for edge in [area.span.start, area.span.end] {
    next = copies.get(copies.partition_point(whole => whole.span.end <= edge))
    if next is some(whole) and whole.span.start < edge { return whole }
  }

  none
}

pub type SliceConcern =
  | splits(WholeCopy)  // We can't tell which of the longer number's bytes it should have.
  | becomes(Span)      // Its new bounds, counted from the start of its base.
  | holds_part

// In the new layout, these bounds pick out the bytes that the slice has now.
spec fn picks_same_bytes(slice: FixedSlice, start: Int, end: Int, resize: Resize) -> Bool {
  base = resize.width(0, slice.base_start)
  base + start == resize.width(0, slice.area.span.start)
    and base + end == resize.width(0, slice.area.span.end)
}

pub fn slice_concern(slice: FixedSlice, trace: Trace, resizes: [Resize]) -> SliceConcern? {
  // Rule 6. A slice is left to the analysts just when it cuts through a number. Any other has the
  // same data afterward, with the bounds that it's given or else with those that it has.
  claim (result is some(:splits(_))) == splits_a_copy(slice.area, slice.area.span.size(), trace)
  claim match result {
    some(:splits(_)) => true
    some(:becomes(bounds)) =>
      picks_same_bytes(slice, bounds.start, bounds.end, resizes[slice.area.record])
    some(:holds_part) | none => picks_same_bytes(
      slice,
      slice.area.span.start - slice.base_start,
      slice.area.span.end - slice.base_start,
      resizes[slice.area.record],
    )
  }

  claim if result is none {
    every byte: Byte {
      not (byte.is_in(slice.area) and byte.is_in_sets(trace.parts))
    }
  }

  if split_copy(slice.area, trace) is some(whole) { return :splits(whole) }

  Area { record, span } = slice.area
  resize = resizes[record]
  base = resize.moved(slice.base_start)
  bounds = Span { start: resize.moved(span.start) - base, end: resize.moved(span.end) - base }
  if bounds != slice.bounds() { return :becomes(bounds) }

  if trace.parts[record].has_any(span) { :holds_part } else { none }
}

pub type FileConcern =
  | new_layout
  | holds_part
  | may_hold(RecordId)  // This record gets some of the number, and may be another of its layouts.

// The operation lays all of one record at the start of a longer one, which gets some of the number
// and isn't a use of a buffer.
spec fn shows_longer_layout(operation: Operation, inventory: Inventory, trace: Trace) -> Bool {
  Operation { kind, source, target, .. } = operation
  short = inventory.records.get(source.record) else return false
  long = inventory.records.get(target.record) else return false
  kind is :overlay
    and source.span.end - source.span.start == short.size
    and target.span.start == 0
    and long.size > short.size
    and ((trace.copies.get(target.record) is some(copies) and copies.size > 0)
      or (trace.parts.get(target.record) is some(parts) and parts.runs.size > 0))
    and long.lifetime is none
}

// Returns the first longer layout that's declared, for each record that has one.
pub fn find_longer_layouts(inventory: Inventory, trace: Trace) -> Map<RecordId, RecordId> {
  claim every operation in inventory.operations {
    if shows_longer_layout(operation, inventory, trace) {
      result.get(operation.source.record) is some(first) and first <= operation.target.record
    }
  }

  claim every short, long in result {
    any operation in inventory.operations {
      shows_longer_layout(operation, inventory, trace)
        and operation.source.record == short
        and operation.target.record == long
    }
  }

  var firsts = Map<RecordId, RecordId>()
  for operation in inventory.operations {
    if operation.kind is not :overlay or operation.target.span.start > 0 { continue }

    short = operation.source.record
    long = operation.target.record
    size = inventory.records[short].size
    if operation.source.span.size() != size or inventory.records[long].size <= size { continue }

    gets_number = not trace.copies[long].is_empty() or not trace.parts[long].runs.is_empty()
    if gets_number and not inventory.records[long].is_use() {
      firsts[short] = min(long, firsts.get(short) else long)
    }
  }

  firsts
}

pub fn file_concern(
  file: DataFile,
  trace: Trace,
  resizes: [Resize],
  longer_layouts: Map<RecordId, RecordId>,
) -> FileConcern? {
  // Rule 6. Unless a file is to be converted, its record neither gains nor loses a byte.
  claim if result != :new_layout {
    every offset: Size {
      not resizes[file.record].has_gap(offset) and not resizes[file.record].cuts.has(offset)
    }
  }

  claim if result is none or result is some(:may_hold(_)) {
    every offset: Size { not trace.parts[file.record].has(offset) }
  }

  claim if result is none { not longer_layouts.has(file.record) }
  claim if result is some(:may_hold(long)) { longer_layouts.get(file.record) == long }

  if not resizes[file.record].is_unchanged() { return :new_layout }
  if not trace.parts[file.record].runs.is_empty() { return :holds_part }

  :may_hold(try longer_layouts.get(file.record))
}

pub type ProgramConcern =
  | edit_at(List<Int>)  // The lines of its operations and slices that are listed, in order.
  | rebuild

pub fn program_concern(
  program: Program,
  inventory: Inventory,
  trace: Trace,
  resizes: [Resize],
  buffer_lengths: [Size],
) -> ProgramConcern? {
  // The lines to edit have each of the program's operations and slices that's listed.
  claim every id in program.operations {
    if operation_concern(inventory.operations[id], trace, resizes, buffer_lengths) is not none {
      result is some(:edit_at(lines)) and lines.has(inventory.operations[id].line)
    }
  }

  claim every id in program.slices {
    if slice_concern(inventory.slices[id], trace, resizes) is not none {
      result is some(:edit_at(lines)) and lines.has(inventory.slices[id].line)
    }
  }

  // A program that isn't listed names no record that changes, and no buffer that's lengthened.
  claim every record, resize in resizes {
    if inventory.names(program, record) and not resize.is_unchanged() { result is not none }
  }

  claim if result is none {
    every id in program.buffers { buffer_lengths[id] <= inventory.buffers[id].size }
  }

  operations = program.operations
    .filter(
      id => operation_concern(inventory.operations[id], trace, resizes, buffer_lengths) is not none
    )
    .map(id => inventory.operations[id].line)
  slices = program.slices
    .filter(id => slice_concern(inventory.slices[id], trace, resizes) is not none)
    .map(id => inventory.slices[id].line)

  var lines = (operations + slices).sorted()
  lines.dedup()
  if not lines.is_empty() { return :edit_at(lines) }

  names_a_change = inventory.named_records(program).any(id => not resizes[id].is_unchanged())
    or program.buffers.any(id => buffer_lengths[id] > inventory.buffers[id].size)
  if names_a_change { :rebuild } else { none }
}
