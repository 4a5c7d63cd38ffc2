// Why the trace is exact.
part of trace

spec fn is_recorded(steps: [Step], reached: Reached) -> Bool {
  every record: RecordId, number_start: Int, offset: Size {
    (reached.get((record, number_start)) is some(bytes) and bytes.has(offset))
      == have_digit(steps, Byte { record, offset }, offset - number_start)
  }
}

spec fn begin_with(steps: [Step], original: Area) -> Bool {
  steps.size > 0 and steps[0].area == original and steps[0].number_start == original.span.start
}

// The steps have each digit that goes from `step`, in the first side, to the second side.
spec fn is_passed_on(steps: [Step], step: Step, sides: (Area, Area)) -> Bool {
  every from: Byte, to: Byte {
    if from.is_in(step.area) and lands_on(sides.0, sides.1, from, to) {
      have_digit(steps, to, from.offset - step.number_start)
    }
  }
}

spec fn is_followed(steps: [Step], step: Step, operation: Operation) -> Bool {
  is_passed_on(steps, step, (operation.source, operation.target))
    and if operation.kind is :overlay {
      is_passed_on(steps, step, (operation.target, operation.source))
    }
}

// No operation takes the first `count` steps anywhere new.
spec fn are_followed(steps: [Step], count: Int, operations: [Operation]) -> Bool {
  count <= steps.size and every i in 0..count {
    every operation in operations { is_followed(steps, steps[i], operation) }
  }
}

spec fn touches(side: Area, area: Area) -> Bool {
  side.record == area.record and side.span.overlaps(area.span)
}

// It's enough to follow the operations that touch a step.
proof fn one_more_is_followed(
  before: [Step],
  after: [Step],
  next: Size,
  found: [Size],
  operations: [Operation],
) {
  require next < before.size, before.is_prefix_of(after), are_followed(before, next, operations)
  require every id, operation in operations {
    if touches(operation.source, before[next].area)
        or (operation.kind is :overlay and touches(operation.target, before[next].area)) {
      any each in found { each == id }
    }
  }

  require every id in found {
    id < operations.size and is_followed(after, before[next], operations[id])
  }

  claim are_followed(after, next + 1, operations)
}

proof fn route_is_found(
  route: [Byte],
  from: Byte,
  to: Byte,
  digit: Int,
  steps: [Step],
  operations: [Operation],
) {
  require are_followed(steps, steps.size, operations)
  require is_route(route, operations, from, to), have_digit(steps, from, digit)
  decreases route.size
  claim have_digit(steps, to, digit)

  if route.size > 1 {
    route_is_found(route[..route.size - 1], from, route[route.size - 2], digit, steps, operations)
  }
}

// Walks back along a step's chain, from one of its bytes.
spec fn route_to(
  byte: Byte,
  id: Int,
  steps: [Step],
  operations: [Operation],
  original: Area,
) -> [Byte] {
  require are_real(steps, operations, original), 0 <= id < steps.size, byte.is_in(steps[id].area)
  decreases id
  claim result.size > 0
    and is_route(result, operations, result[0], byte)
    and result[0].is_in(original)
  claim result[0].offset - original.span.start == byte.offset - steps[id].number_start

  cause = steps[id].cause else return [byte]
  before = steps[cause.step]
  offset = byte.offset - steps[id].number_start + before.number_start
  route_to(Byte { record: before.area.record, offset }, cause.step, steps, operations, original)
    + [byte]
}

proof fn steps_are_exact(steps: [Step], operations: [Operation], original: Area) {
  require are_real(steps, operations, original), begin_with(steps, original)
  require are_followed(steps, steps.size, operations)
  claim are_exact(steps, operations, original)

  prove every byte: Byte, digit: Int {
    have_digit(steps, byte, digit) == can_get_digit(byte, digit, operations, original)
  } by {
    digit_is_exact(byte, digit, steps, operations, original)
  }
}

proof fn digit_is_exact(
  byte: Byte,
  digit: Int,
  steps: [Step],
  operations: [Operation],
  original: Area,
) {
  require are_real(steps, operations, original), begin_with(steps, original)
  require are_followed(steps, steps.size, operations)
  claim have_digit(steps, byte, digit) == can_get_digit(byte, digit, operations, original)

  from = Byte { record: original.record, offset: original.span.start + digit }
  if steps.find_where(step => step.has_digit(byte, digit)) is some(id) {
    route = Route { bytes: route_to(byte, id, steps, operations, original) }
    prove from.is_in(original) and is_route(route.bytes, operations, from, byte)
  } else if from.is_in(original) {
    prove every route: Route {
      if is_route(route.bytes, operations, from, byte) { have_digit(steps, byte, digit) }
    } by {
      route_is_found(route.bytes, from, byte, digit, steps, operations)
    }
  }
}
