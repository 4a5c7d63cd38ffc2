// What the rules mean, a byte at a time. Only claims use these terms, and they call none of the
// code that they judge.
import ./inventory { Area, FixedSlice, Operation, Record }
import ./spans { SpanSet }

pub spec data Byte { record: Int, offset: Int }

pub spec fn Byte.plus(self, distance: Int) -> Byte { Byte { ..self, offset: @offset + distance } }

pub spec fn Byte.is_in(self, area: Area) -> Bool {
  @record == area.record and area.span.start <= @offset < area.span.end
}

// `sets` has an item for each record.
pub spec fn Byte.is_in_sets(self, sets: [SpanSet]) -> Bool {
  0 <= @record < sets.size and sets[@record].has(@offset)
}

// Laying `near` over `far`, first byte on first byte, puts `from` on `to`.
pub spec fn lands_on(near: Area, far: Area, from: Byte, to: Byte) -> Bool {
  from.is_in(near) and to.is_in(far) and from.offset - near.span.start == to.offset - far.span.start
}

// Data goes forward through a move, and both ways through an overlay.
pub spec fn sends(operation: Operation, from: Byte, to: Byte) -> Bool {
  lands_on(operation.source, operation.target, from, to)
    or (operation.kind is :overlay and lands_on(operation.target, operation.source, from, to))
}

// The bytes that some data goes through on its way, one operation after another.
pub spec data Route { bytes: List<Byte> }

pub spec fn is_route(route: [Byte], operations: [Operation], from: Byte, to: Byte) -> Bool {
  route.size > 0 and route[0] == from and route[route.size - 1] == to and every i in 1..route.size {
    any operation in operations { sends(operation, route[i - 1], route[i]) }
  }
}

// Some route brings this digit of the original to the byte. Digits are bytes, counted from 0.
pub spec fn can_get_digit(byte: Byte, digit: Int, operations: [Operation], original: Area) -> Bool {
  opaque

  from = Byte { record: original.record, offset: original.span.start + digit }
  from.is_in(original) and any route: Route { is_route(route.bytes, operations, from, byte) }
}

// Every digit of the original can get to its place in a number that begins at `first`.
pub spec fn can_get_number(first: Byte, operations: [Operation], original: Area) -> Bool {
  every digit in 0..original.span.end - original.span.start {
    can_get_digit(first.plus(digit), digit, operations, original)
  }
}

pub spec fn can_end_number(last: Byte, operations: [Operation], original: Area) -> Bool {
  can_get_number(last.plus(original.span.start + 1 - original.span.end), operations, original)
}

pub spec fn joins(operation: Operation, a: Byte, b: Byte) -> Bool {
  lands_on(operation.source, operation.target, a, b)
    or lands_on(operation.source, operation.target, b, a)
}

// Like a route, but it can also run against a move.
pub spec fn is_link(link: [Byte], operations: [Operation], from: Byte, to: Byte) -> Bool {
  link.size > 0 and link[0] == from and link[link.size - 1] == to and every i in 1..link.size {
    any operation in operations { joins(operation, link[i - 1], link[i]) }
  }
}

// A byte is linked to itself too.
pub spec fn are_linked(a: Byte, b: Byte, operations: [Operation]) -> Bool {
  opaque

  any link: Route { is_link(link.bytes, operations, a, b) }
}

// The operation joins no byte of the sets to one outside them.
pub spec fn is_closed(sets: [SpanSet], operation: Operation) -> Bool {
  every from: Byte, to: Byte {
    if lands_on(operation.source, operation.target, from, to) {
      from.is_in_sets(sets) == to.is_in_sets(sets)
    }
  }
}

pub spec fn Byte.is_filler(self, records: [Record]) -> Bool {
  0 <= @record < records.size and any field in records[@record].fields {
    field.name is none and field.span.start <= @offset < field.span.end
  }
}

pub spec fn Byte.is_named(self, records: [Record]) -> Bool {
  0 <= @record < records.size and any field in records[@record].fields {
    field.name is not none and field.span.start <= @offset < field.span.end
  }
}

pub spec fn Byte.is_sliced(self, slices: [FixedSlice]) -> Bool {
  any slice in slices { @is_in(slice.area) }
}

pub proof fn digit_goes_on(
  id: Size,
  from: Byte,
  to: Byte,
  digit: Int,
  operations: [Operation],
  original: Area,
) {
  require id < operations.size,
    sends(operations[id], from, to),
    can_get_digit(from, digit, operations, original)
  claim can_get_digit(to, digit, operations, original)

  first = Byte { record: original.record, offset: original.span.start + digit }
  prove every route: Route {
    if is_route(route.bytes, operations, first, from) {
      can_get_digit(to, digit, operations, original)
    }
  } by {
    longer = Route { bytes: route.bytes + [to] }
    prove is_route(longer.bytes, operations, first, to)
  }
}
