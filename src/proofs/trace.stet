// Why the trace is exact.
part of trace

// `reached` has just the bytes of the steps.
spec fn is_recorded(steps: [Step], reached: Reached) -> Bool {
  every record: RecordId, number_start: Int, offset: Size {
    (reached.get((record, number_start)) is some(bytes) and bytes.has(offset))
      == have_digit(steps, Byte { record, offset }, offset - number_start)
  }
}

spec fn begin_with(steps: [Step], original: Area) -> Bool {
  steps.size > 0 and steps[0].area == original and steps[0].number_start == original.span.start
}

// The steps have each digit that goes from `step`, in the first side, to the second side.
spec fn is_passed_on(steps: [Step], step: Step, sides: (Area, Area)) -> Bool {
  every from: Byte, to: Byte {
    if from.is_in(step.area) and lands_on(sides.0, sides.1, from, to) {
      have_digit(steps, to, from.offset - step.number_start)
    }
  }
}

spec fn is_followed(steps: [Step], step: Step, operation: Operation) -> Bool {
  is_passed_on(steps, step, (operation.source, operation.target))
    and if operation.kind is :overlay {
      is_passed_on(steps, step, (operation.target, operation.source))
    }
}

// No operation takes the first `count` steps anywhere new.
spec fn are_followed(steps: [Step], count: Int, operations: [Operation]) -> Bool {
  count <= steps.size and every i in 0..count {
    every operation in operations { is_followed(steps, steps[i], operation) }
  }
}

spec fn touches(side: Area, area: Area) -> Bool {
  side.record == area.record and side.span.overlaps(area.span)
}

// It's enough to follow the operations that touch a step.
proof fn one_more_is_followed(
  before: [Step],
  after: [Step],
  next: Size,
  found: [Size],
  operations: [Operation],
) {
  require next < before.size, before.is_prefix_of(after), are_followed(before, next, operations)
  require every id, operation in operations {
    if touches(operation.source, before[next].area)
        or (operation.kind is :overlay and touches(operation.target, before[next].area)) {
      any each in found { each == id }
    }
  }

  require every id in found {
    id < operations.size and is_followed(after, before[next], operations[id])
  }

  claim are_followed(after, next + 1, operations)
}

proof fn route_is_found(
  route: [Byte],
  from: Byte,
  to: Byte,
  digit: Int,
  steps: [Step],
  operations: [Operation],
) {
  require are_followed(steps, steps.size, operations)
  require is_route(route, operations, from, to), have_digit(steps, from, digit)
  decreases route.size
  claim have_digit(steps, to, digit)

  if route.size > 1 {
    route_is_found(route[..route.size - 1], from, route[route.size - 2], digit, steps, operations)
  }
}

// Walks back along a step's chain, from one of its bytes.
spec fn route_to(
  byte: Byte,
  id: Int,
  steps: [Step],
  operations: [Operation],
  original: Area,
) -> [Byte] {
  require are_real(steps, operations, original), 0 <= id < steps.size, byte.is_in(steps[id].area)
  decreases id
  claim result.size > 0
    and is_route(result, operations, result[0], byte)
    and result[0].is_in(original)
  claim result[0].offset - original.span.start == byte.offset - steps[id].number_start

  cause = steps[id].cause else return [byte]
  before = steps[cause.step]
  offset = byte.offset - steps[id].number_start + before.number_start
  route_to(Byte { record: before.area.record, offset }, cause.step, steps, operations, original)
    + [byte]
}

proof fn steps_are_exact(steps: [Step], operations: [Operation], original: Area) {
  require are_real(steps, operations, original), begin_with(steps, original)
  require are_followed(steps, steps.size, operations)
  claim are_exact(steps, operations, original)

  prove every byte: Byte, digit: Int {
    have_digit(steps, byte, digit) == can_get_digit(byte, digit, operations, original)
  } by {
    digit_is_exact(byte, digit, steps, operations, original)
  }
}

proof fn digit_is_exact(
  byte: Byte,
  digit: Int,
  steps: [Step],
  operations: [Operation],
  original: Area,
) {
  require are_real(steps, operations, original), begin_with(steps, original)
  require are_followed(steps, steps.size, operations)
  claim have_digit(steps, byte, digit) == can_get_digit(byte, digit, operations, original)

  from = Byte { record: original.record, offset: original.span.start + digit }
  if steps.find_where(step => step.has_digit(byte, digit)) is some(id) {
    route = Route { bytes: route_to(byte, id, steps, operations, original) }
    prove from.is_in(original) and is_route(route.bytes, operations, from, byte)
  } else if from.is_in(original) {
    prove every route: Route {
      if is_route(route.bytes, operations, from, byte) { have_digit(steps, byte, digit) }
    } by {
      route_is_found(route.bytes, from, byte, digit, steps, operations)
    }
  }
}

spec fn Step.fits(self, width: Int) -> Bool {
  @number_start <= @area.span.start and @area.span.end <= @number_start + width
}

proof fn steps_fit(steps: [Step], operations: [Operation], original: Area) {
  require are_real(steps, operations, original)
  claim every id in 0..steps.size { steps[id].fits(original.span.size()) }
}

// `bytes` are those that one number's digits reach. Runs never touch, so it's whole only if the
// first run is.
proof fn first_run_decides(bytes: SpanSet, steps: [Step], first: Byte, width: Size) {
  require bytes.runs.size > 0, every step in steps { step.fits(width) }
  require every offset: Size {
    bytes.has(offset)
      == have_digit(steps, Byte { record: first.record, offset }, offset - first.offset)
  }

  claim first.offset <= bytes.runs[0].start and bytes.runs[0].end <= first.offset + width
  claim (bytes.runs[0].size() == width) == have_number(steps, first, width)

  run = bytes.runs[0]
  prove bytes.has(run.start) and bytes.has(run.end - 1) and not bytes.has(run.end)
}

// They're the whole numbers whose last bytes the first `count` steps bring.
spec fn are_copies(copies: [List<WholeCopy>], steps: [Step], count: Int, width: Int) -> Bool {
  count <= steps.size
    and (every record, list in copies {
      every whole in list {
        whole.span.end == whole.span.start + width
          and is_reached(whole, record, steps)
          and have_number(steps, Byte { record, offset: whole.span.start }, width)
      }
    })
    and every id in 0..count {
      if have_number(steps, steps[id].first_digit(), width)
          and steps[id].area.span.end == steps[id].number_start + width {
        has_copy_at(copies, steps[id].first_digit())
      }
    }
}

spec fn is_tidied(after: [WholeCopy], before: [WholeCopy]) -> Bool {
  (every whole in after {
    any found in before { found == whole }
  })
    and (every found in before {
      any whole in after { whole.span.start == found.span.start }
    })
    and every i in 0..after.size {
      every j in 0..i { after[j].span.start < after[i].span.start }
    }
}

proof fn dedup_tidies(copies: [WholeCopy]) {
  require every i in 0..copies.size {
    every j in 0..i { copies[j].span.start <= copies[i].span.start }
  }

  decreases copies.size
  claim is_tidied(copies.deduped_by(whole => whole.span.start), copies)

  if copies.size > 0 { dedup_tidies(copies[..copies.size - 1]) }
}

proof fn copies_are_exact(
  copies: [List<WholeCopy>],
  unsorted: [List<WholeCopy>],
  steps: [Step],
  width: Size,
) {
  require width > 0, every step in steps { step.fits(width) }
  require are_copies(unsorted, steps, steps.size, width), copies.size == unsorted.size
  require every record in 0..copies.size { is_tidied(copies[record], unsorted[record]) }
  claim every first: Byte {
    has_copy_at(copies, first) == have_number(steps, first, width)
  }

  claim every record, list in copies {
    are_in_order(list, width) and every whole in list { is_reached(whole, record, steps) }
  }
}
