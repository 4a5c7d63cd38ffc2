// Follows the number's bytes through moves and overlays, until they reach nothing new.
import ./inventory { Area, Inventory, Operation, RecordId }
import ./operation_index { OperationIndex }
import ./routes { Byte, Route, can_get_digit, can_get_number, is_route, lands_on, sends }
import ./spans { Span, SpanSet }

part proofs/trace

// The operation that brought some bytes, and the earlier step that it took them from. They only go
// in reverse, from target to source, through an overlay.
pub data Cause { step: Size, operation: Size, is_reversed: Bool }

// Some bytes that hold the number, or a part of it.
pub data Step {
  area: Area,
  number_start: Int,  // Where the number's first byte is, or would be if it had come too.
  cause: Cause?,      // The original has none.
}

// A place that all of the number's bytes reach, in order, even if they come by different routes.
// `step` brought the last of them.
pub data WholeCopy { span: Span, step: Size }

// `copies` and `parts` have an item for each record. Its copies are in order, and may overlap.
pub type Trace {
  pub readonly original: Area,
  pub readonly width: Size,
  pub readonly steps: List<Step>,
  pub readonly copies: List<List<WholeCopy>>,
  pub readonly parts: List<SpanSet>,  // The bytes that get a part of the number without the rest.
}
  claim @width == @original.span.end - @original.span.start
  claim every copies in @copies { are_in_order(copies, @width) }

// Each has the number's width, and no two are in the same place.
pub spec fn are_in_order(copies: [WholeCopy], width: Int) -> Bool {
  every i, whole in copies {
    whole.span.end == whole.span.start + width
      and every j in 0..i { copies[j].span.start < whole.span.start }
  }
}

// Returns the copies whose last byte is in the area.
pub fn Trace.copies_ending_in(self, area: Area) -> [WholeCopy] {
  claim every first: Byte {
    (first.record == area.record and any whole in result { whole.span.start == first.offset })
      == (has_copy_at(@copies, first) and first.plus(@width - 1).is_in(area))
  }

  copies = @copies[area.record][..]
  rest = copies[copies.partition_point(whole => whole.span.end <= area.span.start)..]
  rest[..rest.partition_point(whole => whole.span.end <= area.span.end)]
}

// The bytes reached so far, for each record and `number_start`.
type Reached = Map<(RecordId, Int), SpanSet>

type Search { steps: List<Step> = [], reached: Reached = Map() }
  claim is_recorded(@steps, @reached)

// Laying `near` over `far` puts a byte of `before` on each byte of `after`, and it's the byte of
// the number that `after` says it is.
spec fn is_carried(before: Step, near: Area, far: Area, after: Step) -> Bool {
  shift = far.span.start - near.span.start
  before.area.record == near.record
    and after.area.record == far.record
    and after.number_start == before.number_start + shift
    and far.span.start <= after.area.span.start
    and after.area.span.end <= far.span.end
    and after.area.span.end - shift <= near.span.end
    and before.area.span.start <= after.area.span.start - shift
    and after.area.span.end - shift <= before.area.span.end
}

// The step is the original, or a listed operation brings it from one of the `earlier` steps.
spec fn is_real(step: Step, earlier: [Step], operations: [Operation], original: Area) -> Bool {
  cause = step.cause else return step.area == original and step.number_start == original.span.start
  before = earlier.get(cause.step) else return false
  operation = operations.get(cause.operation) else return false
  if cause.is_reversed {
    operation.kind is :overlay and is_carried(before, operation.target, operation.source, step)
  } else {
    is_carried(before, operation.source, operation.target, step)
  }
}

spec fn are_real(steps: [Step], operations: [Operation], original: Area) -> Bool {
  every i in 0..steps.size { is_real(steps[i], steps[..i], operations, original) }
}

spec fn is_reached(whole: WholeCopy, record: Int, steps: [Step]) -> Bool {
  step = steps.get(whole.step) else return false
  step.area.record == record
    and step.area.span.end == whole.span.end
    and step.number_start == whole.span.start
}

spec fn Step.has_digit(self, byte: Byte, digit: Int) -> Bool {
  byte.is_in(@area) and byte.offset == @number_start + digit
}

spec fn have_digit(steps: [Step], byte: Byte, digit: Int) -> Bool {
  any step in steps { step.has_digit(byte, digit) }
}

// The steps have each digit wherever it can go, and nowhere else.
spec fn are_exact(steps: [Step], operations: [Operation], original: Area) -> Bool {
  every byte: Byte, digit: Int {
    have_digit(steps, byte, digit) == can_get_digit(byte, digit, operations, original)
  }
}

pub spec fn has_copy_at(copies: [List<WholeCopy>], first: Byte) -> Bool {
  0 <= first.record < copies.size
    and any whole in copies[first.record] { whole.span.start == first.offset }
}

// It has every digit and every whole number that the operations can bring about, and no others.
pub spec fn Trace.is_exact(self, operations: [Operation]) -> Bool {
  are_exact(@steps, operations, @original) and every first: Byte {
    has_copy_at(@copies, first) == can_get_number(first, operations, @original)
  }
}

// `parts` has just the bytes of those `steps` whose number isn't whole, even with `all_steps`.
spec fn are_parts(parts: [SpanSet], steps: [Step], all_steps: [Step], width: Int) -> Bool {
  every byte: Byte {
    byte.is_in_sets(parts) == any step in steps {
      byte.is_in(step.area) and not have_number(all_steps, step.first_digit(), width)
    }
  }
}

spec fn Step.first_digit(self) -> Byte { Byte { record: @area.record, offset: @number_start } }

spec fn have_number(steps: [Step], first: Byte, width: Int) -> Bool {
  opaque

  every digit in 0..width { have_digit(steps, first.plus(digit), digit) }
}

pub fn trace(inventory: Inventory, original: Area) -> Trace {
  // Every place has a real chain of operations that leads from the original.
  claim are_real(result.steps, inventory.operations, original)

  // No place is missed, and a whole copy has all of the number's bytes.
  claim result.original == original and result.is_exact(inventory.operations)
  claim are_parts(result.parts, result.steps, result.steps, result.width)

  // Sharing a record isn't enough to make a copy: one of those chains has to reach its last byte.
  claim result.copies.size == inventory.records.size
  claim every record in 0..result.copies.size {
    every whole in result.copies[record] { is_reached(whole, record, result.steps) }
  }

  search = find_steps(inventory, original)
  width = original.span.size()
  proof steps_are_exact(search.steps, inventory.operations, original)
  proof steps_fit(search.steps, inventory.operations, original)
  (copies, parts) = search.copies_and_parts(width, inventory.records.size)
  Trace { original, width, steps: search.steps, copies, parts }
}

fn Search.copies_and_parts(
  self,
  width: Size,
  record_count: Size,
) -> (List<List<WholeCopy>>, List<SpanSet>) {
  proved require width > 0 and every step in @steps { step.fits(width) }
  claim result.0.size == record_count and are_parts(result.1, @steps, @steps, width)
  claim every first: Byte {
    has_copy_at(result.0, first) == have_number(@steps, first, width)
  }

  claim every record, copies in result.0 {
    are_in_order(copies, width) and every whole in copies { is_reached(whole, record, @steps) }
  }

  var copies = List.filled(record_count, List<WholeCopy>())
  var parts = List.filled(record_count, SpanSet())
  for id, step in @steps {
    invariant copies.size == record_count and are_parts(parts, @steps[..id], @steps, width)
    invariant are_copies(copies, @steps, id, width)

    match @whole_span(step, width) {
      none => parts[step.area.record].add(step.area.span)
      some(span) => if step.area.span.end == span.end {
        copies[step.area.record].push(WholeCopy { span, step: id })
      }
    }
  }

  spec unsorted = copies
  for record in 0..copies.size {
    invariant copies.size == unsorted.size
    invariant every r in 0..record { is_tidied(copies[r], unsorted[r]) }
    invariant every r in record..copies.size { copies[r] == unsorted[r] }

    tidy(edit copies[record])
  }

  proof copies_are_exact(copies, unsorted, @steps, width)
  (copies, parts)
}

// Returns where the whole number is, if the rest of it reaches the bytes around the step's.
fn Search.whole_span(self, step: Step, width: Size) -> Span? {
  proved require every each in @steps { each.fits(width) }
  claim (result is not none) == have_number(@steps, step.first_digit(), width)
  claim if result is some(span) {
    span.start == step.number_start and span.end == span.start + width
  }

  bytes = @reached.get((step.area.record, step.number_start)) else panic("each step is recorded")
  run = bytes.runs[0]
  proof first_run_decides(bytes, @steps, step.first_digit(), width)
  if run.size() < width { none } else { run }
}

// Sorts the copies, and keeps the first that was found in each place.
fn tidy(edit copies: List<WholeCopy>) {
  claim is_tidied(copies, old copies)

  copies.sort_by_int(whole => whole.span.start)
  proof dedup_tidies(copies)
  copies.dedup_by(whole => whole.span.start)
}

// Searches breadth first, so that each chain is as short as it can be.
fn find_steps(inventory: Inventory, original: Area) -> Search {
  claim are_real(result.steps, inventory.operations, original)
  claim begin_with(result.steps, original)
  claim are_followed(result.steps, result.steps.size, inventory.operations)

  index = OperationIndex(inventory.operations, inventory.records.size, :where_data_leaves)
  var search = Search {}, found = List<Size>(), next: Size = 0
  search.add(Step { area: original, number_start: original.span.start, cause: none })

  while next < search.steps.size {
    invariant are_followed(search.steps, next, inventory.operations)

    spec before = search.steps
    index.find(search.steps[next].area, edit found)
    search.follow_each(next, found, inventory.operations, proof_only(original))
    proof one_more_is_followed(before, search.steps, next, found, inventory.operations)
    next += 1
  }

  search
}

// Adds the places that the operations in `ids` take one step's bytes to.
fn Search.follow_each(
  edit self,
  from: Size,
  ids: [Size],
  operations: [Operation],
  original: ProofOnly<Area>,
) {
  proved require from < @steps.size and are_real(@steps, operations, original)
  claim are_real(@steps, operations, original) and (old @steps).is_prefix_of(@steps)
  claim every id in ids {
    id < operations.size and is_followed(@steps, (old @steps)[from], operations[id])
  }

  for id in ids {
    @follow(Cause { step: from, operation: id, is_reversed: false }, operations, original)
    if operations[id].kind is :overlay {
      @follow(Cause { step: from, operation: id, is_reversed: true }, operations, original)
    }
  }
}

fn Search.follow(edit self, cause: Cause, operations: [Operation], original: ProofOnly<Area>) {
  require cause.step < @steps.size and cause.operation < operations.size
  proved require are_real(@steps, operations, original)
  proved require if cause.is_reversed { operations[cause.operation].kind is :overlay }
  claim are_real(@steps, operations, original) and (old @steps).is_prefix_of(@steps)
  claim is_passed_on(
    @steps,
    (old @steps)[cause.step],
    operations[cause.operation].sides(cause.is_reversed),
  )

  before = @steps[cause.step]
  (near, far) = operations[cause.operation].sides(cause.is_reversed)
  area = before.area.carried(near, far) else return
  number_start = before.number_start + (far.span.start - near.span.start)
  if @reached.get((area.record, number_start)) is some(bytes) and bytes.has_all(area.span) {
    return
  }

  @add(Step { area, number_start, cause })
}

fn Search.add(edit self, step: Step) {
  claim @steps == old @steps + [step]

  @reached.get_or_insert((step.area.record, step.number_start), SpanSet()).add(step.area.span)
  @steps.push(step)
}
