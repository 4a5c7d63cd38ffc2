// Follows the number's bytes through moves and overlays, until they reach nothing new.
import ./inventory { Area, Inventory, Operation, RecordId }
import ./operation_index { OperationIndex }
import ./spans { Span, SpanSet }

// The operation that brought some bytes, and the earlier step that it took them from. They only go
// in reverse, from target to source, through an overlay.
pub data Cause { step: Size, operation: Size, is_reversed: Bool }

// Some bytes that hold the number, or a part of it.
pub data Step {
  area: Area,
  number_start: Int,  // Where the number's first byte is, or would be if it had come too.
  cause: Cause?,      // The original has none.
}

// A place that all of the number's bytes reach, in order, even if they come by different routes.
// `step` brought the last of them.
pub data WholeCopy { span: Span, step: Size }

// `copies` and `parts` have an item for each record. Its copies are in order, and may overlap.
pub data Trace {
  width: Size,
  steps: List<Step>,
  copies: List<List<WholeCopy>>,
  parts: List<SpanSet>,  // The bytes that get a part of the number without the rest.
}

// Returns the copies whose last byte is in the area.
pub fn Trace.copies_ending_in(self, area: Area) -> [WholeCopy] {
  copies = @copies[area.record][..]
  rest = copies[copies.partition_point(whole => whole.span.end <= area.span.start)..]
  rest[..rest.partition_point(whole => whole.span.end <= area.span.end)]
}

// The bytes reached so far, for each record and `number_start`.
type Reached = Map<(RecordId, Int), SpanSet>

// Laying `near` over `far` puts a byte of `before` on each byte of `after`, and it's the byte of
// the number that `after` says it is.
spec fn is_carried(before: Step, near: Area, far: Area, after: Step) -> Bool {
  shift = far.span.start - near.span.start
  before.area.record == near.record
    and after.area.record == far.record
    and after.number_start == before.number_start + shift
    and far.span.start <= after.area.span.start
    and after.area.span.end <= far.span.end
    and after.area.span.end - shift <= near.span.end
    and before.area.span.start <= after.area.span.start - shift
    and after.area.span.end - shift <= before.area.span.end
}

// The step is the original, or a listed operation brings it from one of the `earlier` steps.
spec fn is_real(step: Step, earlier: [Step], operations: [Operation], original: Area) -> Bool {
  cause = step.cause else return step.area == original and step.number_start == original.span.start
  before = earlier.get(cause.step) else return false
  operation = operations.get(cause.operation) else return false
  if cause.is_reversed {
    operation.kind is :overlay and is_carried(before, operation.target, operation.source, step)
  } else {
    is_carried(before, operation.source, operation.target, step)
  }
}

spec fn are_real(steps: [Step], operations: [Operation], original: Area) -> Bool {
  every i in 0..steps.size { is_real(steps[i], steps[..i], operations, original) }
}

spec fn is_reached(whole: WholeCopy, record: Int, steps: [Step]) -> Bool {
  step = steps.get(whole.step) else return false
  step.area.record == record and step.area.span.end == whole.span.end
}

pub fn trace(inventory: Inventory, original: Area) -> Trace {
  // Every place has a real chain of operations that leads from the original.
  claim are_real(result.steps, inventory.operations, original)

  // Sharing a record isn't enough to make a copy: one of those chains has to reach its last byte.
  claim result.copies.size == inventory.records.size
  claim every record in 0..result.copies.size {
    every whole in result.copies[record] { is_reached(whole, record, result.steps) }
  }

  var reached = Reached()
  steps = find_steps(inventory, original, edit reached)

  width = original.span.size()
  var copies = List.filled(inventory.records.size, List<WholeCopy>())
  var parts = List.filled(inventory.records.size, SpanSet())
  for id, step in steps {
    record = step.area.record
    runs = (reached.get((record, step.number_start)) else panic("each step is recorded")).runs
    if runs[0].size() < width {
      parts[record].add(step.area.span)
    } else if step.area.span.end == runs[0].end {
      copies[record].push(WholeCopy { span: runs[0], step: id })
    }
  }

  for edit list in copies {
    list.sort_by_int(whole => whole.span.start)
    list.dedup_by(whole => whole.span.start)
  }

  Trace { width, steps, copies, parts }
}

// Searches breadth first, so that each chain is as short as it can be.
fn find_steps(inventory: Inventory, original: Area, edit reached: Reached) -> List<Step> {
  claim are_real(result, inventory.operations, original)

  index = OperationIndex(inventory, :where_data_leaves)
  var steps = List<Step>(), found = List<Size>(), next: Size = 0
  first = Step { area: original, number_start: original.span.start, cause: none }
  add_if_new(edit steps, edit reached, first)

  while next < steps.size {
    step = steps[next]
    index.find(step.area, edit found)
    for id in found {
      operation = inventory.operations[id]
      for is_reversed in [false, true] {
        if is_reversed and operation.kind is :move { continue }

        after =
          step.follow(operation, Cause { step: next, operation: id, is_reversed }) else continue
        add_if_new(edit steps, edit reached, after)
      }
    }

    next += 1
  }

  steps
}

fn Step.follow(self, operation: Operation, cause: Cause) -> Step? {
  (near, far) = operation.sides(cause.is_reversed)
  area = try @area.carried(near, far)
  Step { area, number_start: @number_start + (far.span.start - near.span.start), cause }
}

fn add_if_new(edit steps: List<Step>, edit reached: Reached, step: Step) {
  edit bytes = reached.get_or_insert((step.area.record, step.number_start), SpanSet())
  if bytes.has_all(step.area.span) { return }

  bytes.add(step.area.span)
  steps.push(step)
}
