// Decides which operations, slices and files someone has to look at once the layouts change.
import ./inventory { Area, DataFile, FixedSlice, Operation }
import ./resize { Resize }
import ./routes { Byte, lands_on }
import ./spans { Span }
import ./trace { Trace, WholeCopy, has_copy_at }

pub type OperationConcern =
  | splits(WholeCopy)  // It takes, overwrites or blanks only a part of this number.
  | feeds(WholeCopy)   // It fills this number from bytes that weren't widened.

// Some whole number has bytes both inside and outside the first `count` bytes of the area.
spec fn splits_a_copy(area: Area, count: Int, trace: Trace) -> Bool {
  start = area.span.start
  area.record < trace.copies.size and any whole in trace.copies[area.record] {
    whole.span.start < start < whole.span.end or whole.span.start < start + count < whole.span.end
  }
}

// It splits no number, and each one that it fills comes from a number.
pub spec fn keeps_numbers_whole(operation: Operation, trace: Trace) -> Bool {
  Operation { source, target, kind, .. } = operation
  target_size = target.span.end - target.span.start
  carried = min(source.span.end - source.span.start, target_size)
  not splits_a_copy(source, carried, trace)
    and not splits_a_copy(target, carried, trace)
    and not (kind is :move and splits_a_copy(target, target_size, trace))
    and every from: Byte, to: Byte {
      if lands_on(source, target, from, to) and has_copy_at(trace.copies, to) {
        has_copy_at(trace.copies, from)
      }
    }
}

// Returns none if the operation will carry the same data as before, and the new bytes with it.
pub fn operation_concern(operation: Operation, trace: Trace) -> OperationConcern? {
  claim if result is none { keeps_numbers_whole(operation, trace) }

  (source, target) = operation.carried_areas()
  if (split_copy(source, trace) else split_copy(target, trace)) is some(whole) {
    return :splits(whole)
  }

  // A move goes on to blank the rest of its target.
  if operation.kind is :move and split_copy(operation.target, trace) is some(whole) {
    return :splits(whole)
  }

  // Each number in the source is in the target too, so the first difference is one that only the
  // target has.
  sent = trace.copies_ending_in(source)
  received = trace.copies_ending_in(target)
  for i, whole in received {
    invariant i <= sent.size and every j in 0..i {
      sent[j].span.start - source.span.start == received[j].span.start - target.span.start
    }

    offset = whole.span.start - target.span.start
    if i == sent.size or sent[i].span.start - source.span.start != offset { return :feeds(whole) }
  }

  none
}

// Finds a whole number that has bytes both inside and outside the area.
fn split_copy(area: Area, trace: Trace) -> WholeCopy? {
  claim (result is not none) == splits_a_copy(area, area.span.size(), trace)

  copies = trace.copies[area.record]
  for edge in [area.span.start, area.span.end] {
    next = copies.get(copies.partition_point(whole => whole.span.end <= edge))
    if next is some(whole) and whole.span.start < edge { return whole }
  }

  none
}

pub type SliceConcern =
  | splits(WholeCopy)  // We can't tell which of the longer number's bytes it should have.
  | becomes(Span)      // Its new bounds, counted from the start of its base.
  | holds_part

pub fn slice_concern(slice: FixedSlice, trace: Trace, resizes: [Resize]) -> SliceConcern? {
  if split_copy(slice.area, trace) is some(whole) { return :splits(whole) }

  Area { record, span } = slice.area
  resize = resizes[record]
  base = resize.moved(slice.base_start)
  bounds = Span { start: resize.moved(span.start) - base, end: resize.moved(span.end) - base }
  if bounds != slice.bounds() { return :becomes(bounds) }

  if trace.parts[record].has_any(span) { :holds_part } else { none }
}

pub type FileConcern = new_layout | holds_part

pub fn file_concern(file: DataFile, trace: Trace, resizes: [Resize]) -> FileConcern? {
  if not resizes[file.record].is_unchanged() { return :new_layout }

  if trace.parts[file.record].runs.is_empty() { none } else { :holds_part }
}
