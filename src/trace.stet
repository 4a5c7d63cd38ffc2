// Follows the number's bytes through moves and overlays, until they reach nothing new.
import ./inventory { Area, Inventory, Operation, RecordId }
import ./operation_index { OperationIndex }
import ./routes { Byte, Route, can_get_digit, is_route, lands_on, sends }
import ./spans { Span, SpanSet }

part proofs/trace

// The operation that brought some bytes, and the earlier step that it took them from. They only go
// in reverse, from target to source, through an overlay.
pub data Cause { step: Size, operation: Size, is_reversed: Bool }

// Some bytes that hold the number, or a part of it.
pub data Step {
  area: Area,
  number_start: Int,  // Where the number's first byte is, or would be if it had come too.
  cause: Cause?,      // The original has none.
}

// A place that all of the number's bytes reach, in order, even if they come by different routes.
// `step` brought the last of them.
pub data WholeCopy { span: Span, step: Size }

// `copies` and `parts` have an item for each record. Its copies are in order, and may overlap.
pub data Trace {
  width: Size,
  steps: List<Step>,
  copies: List<List<WholeCopy>>,
  parts: List<SpanSet>,  // The bytes that get a part of the number without the rest.
}

// Returns the copies whose last byte is in the area.
pub fn Trace.copies_ending_in(self, area: Area) -> [WholeCopy] {
  copies = @copies[area.record][..]
  rest = copies[copies.partition_point(whole => whole.span.end <= area.span.start)..]
  rest[..rest.partition_point(whole => whole.span.end <= area.span.end)]
}

// The bytes reached so far, for each record and `number_start`.
type Reached = Map<(RecordId, Int), SpanSet>

type Search { steps: List<Step> = [], reached: Reached = Map() }
  claim is_recorded(@steps, @reached)

// Laying `near` over `far` puts a byte of `before` on each byte of `after`, and it's the byte of
// the number that `after` says it is.
spec fn is_carried(before: Step, near: Area, far: Area, after: Step) -> Bool {
  shift = far.span.start - near.span.start
  before.area.record == near.record
    and after.area.record == far.record
    and after.number_start == before.number_start + shift
    and far.span.start <= after.area.span.start
    and after.area.span.end <= far.span.end
    and after.area.span.end - shift <= near.span.end
    and before.area.span.start <= after.area.span.start - shift
    and after.area.span.end - shift <= before.area.span.end
}

// The step is the original, or a listed operation brings it from one of the `earlier` steps.
spec fn is_real(step: Step, earlier: [Step], operations: [Operation], original: Area) -> Bool {
  cause = step.cause else return step.area == original and step.number_start == original.span.start
  before = earlier.get(cause.step) else return false
  operation = operations.get(cause.operation) else return false
  if cause.is_reversed {
    operation.kind is :overlay and is_carried(before, operation.target, operation.source, step)
  } else {
    is_carried(before, operation.source, operation.target, step)
  }
}

spec fn are_real(steps: [Step], operations: [Operation], original: Area) -> Bool {
  every i in 0..steps.size { is_real(steps[i], steps[..i], operations, original) }
}

spec fn is_reached(whole: WholeCopy, record: Int, steps: [Step]) -> Bool {
  step = steps.get(whole.step) else return false
  step.area.record == record and step.area.span.end == whole.span.end
}

spec fn Step.has_digit(self, byte: Byte, digit: Int) -> Bool {
  byte.is_in(@area) and byte.offset == @number_start + digit
}

spec fn have_digit(steps: [Step], byte: Byte, digit: Int) -> Bool {
  any step in steps { step.has_digit(byte, digit) }
}

// The steps have each digit wherever it can go, and nowhere else.
spec fn are_exact(steps: [Step], operations: [Operation], original: Area) -> Bool {
  every byte: Byte, digit: Int {
    have_digit(steps, byte, digit) == can_get_digit(byte, digit, operations, original)
  }
}

pub fn trace(inventory: Inventory, original: Area) -> Trace {
  // Every place has a real chain of operations that leads from the original.
  claim are_real(result.steps, inventory.operations, original)

  // No place is missed.
  claim are_exact(result.steps, inventory.operations, original)

  // Sharing a record isn't enough to make a copy: one of those chains has to reach its last byte.
  claim result.copies.size == inventory.records.size
  claim every record in 0..result.copies.size {
    every whole in result.copies[record] { is_reached(whole, record, result.steps) }
  }

  Search { steps, reached } = find_steps(inventory, original)
  proof steps_are_exact(steps, inventory.operations, original)

  width = original.span.size()
  var copies = List.filled(inventory.records.size, List<WholeCopy>())
  var parts = List.filled(inventory.records.size, SpanSet())
  for id, step in steps {
    record = step.area.record
    runs = (reached.get((record, step.number_start)) else panic("each step is recorded")).runs
    if runs[0].size() < width {
      parts[record].add(step.area.span)
    } else if step.area.span.end == runs[0].end {
      copies[record].push(WholeCopy { span: runs[0], step: id })
    }
  }

  for edit list in copies {
    list.sort_by_int(whole => whole.span.start)
    list.dedup_by(whole => whole.span.start)
  }

  Trace { width, steps, copies, parts }
}

// Searches breadth first, so that each chain is as short as it can be.
fn find_steps(inventory: Inventory, original: Area) -> Search {
  claim are_real(result.steps, inventory.operations, original)
  claim begin_with(result.steps, original)
  claim are_followed(result.steps, result.steps.size, inventory.operations)

  index = OperationIndex(inventory, :where_data_leaves)
  var search = Search {}, found = List<Size>(), next: Size = 0
  search.add(Step { area: original, number_start: original.span.start, cause: none })

  while next < search.steps.size {
    invariant are_real(search.steps, inventory.operations, original)
    invariant begin_with(search.steps, original)
    invariant are_followed(search.steps, next, inventory.operations)

    spec before = search.steps
    index.find(search.steps[next].area, edit found)
    search.follow_each(next, found, inventory.operations, proof_only(original))
    proof one_more_is_followed(before, search.steps, next, found, inventory.operations)
    next += 1
  }

  search
}

// Adds the places that the operations in `ids` take one step's bytes to.
fn Search.follow_each(
  edit self,
  from: Size,
  ids: [Size],
  operations: [Operation],
  original: ProofOnly<Area>,
) {
  proved require from < @steps.size and are_real(@steps, operations, original)
  claim are_real(@steps, operations, original) and (old @steps).is_prefix_of(@steps)
  claim every id in ids {
    id < operations.size and is_followed(@steps, (old @steps)[from], operations[id])
  }

  spec step = @steps[from]
  for done, id in ids {
    invariant are_real(@steps, operations, original) and (old @steps).is_prefix_of(@steps)
    invariant every i in 0..done {
      ids[i] < operations.size and is_followed(@steps, step, operations[ids[i]])
    }

    @follow(Cause { step: from, operation: id, is_reversed: false }, operations, original)
    if operations[id].kind is :overlay {
      @follow(Cause { step: from, operation: id, is_reversed: true }, operations, original)
    }
  }
}

fn Search.follow(edit self, cause: Cause, operations: [Operation], original: ProofOnly<Area>) {
  require cause.step < @steps.size and cause.operation < operations.size
  proved require are_real(@steps, operations, original)
  proved require if cause.is_reversed { operations[cause.operation].kind is :overlay }
  claim are_real(@steps, operations, original) and (old @steps).is_prefix_of(@steps)
  claim is_passed_on(
    @steps,
    (old @steps)[cause.step],
    operations[cause.operation].sides(cause.is_reversed),
  )

  before = @steps[cause.step]
  (near, far) = operations[cause.operation].sides(cause.is_reversed)
  area = before.area.carried(near, far) else return
  number_start = before.number_start + (far.span.start - near.span.start)
  if @reached.get((area.record, number_start)) is some(bytes) and bytes.has_all(area.span) {
    return
  }

  @add(Step { area, number_start, cause })
}

fn Search.add(edit self, step: Step) {
  claim @steps == old @steps + [step]

  @reached.get_or_insert((step.area.record, step.number_start), SpanSet()).add(step.area.span)
  @steps.push(step)
}
