// What holds as the search for bytes in use goes on.
part of spare

spec fn is_within(sets: [SpanSet], others: [SpanSet]) -> Bool {
  sets.size == others.size and every byte: Byte {
    if byte.is_in_sets(sets) { byte.is_in_sets(others) }
  }
}

spec fn Search.has_marked(self, area: Area) -> Bool {
  every byte: Byte {
    if byte.is_in(area) { not byte.is_in_sets(@spare) }
  }
}

// The byte is in use, and no longer waits to be followed.
spec fn Search.is_done_with(self, byte: Byte) -> Bool {
  not byte.is_in_sets(@spare) and not byte.is_in_sets(@unspread)
}

spec fn Search.is_queued(self) -> Bool {
  every record, bytes in @unspread {
    bytes.runs.size == 0 or any queued in @queue { queued == record }
  }
}

spec fn pair_joins(pair: AreaPair, a: Byte, b: Byte) -> Bool {
  lands_on(pair.source, pair.target, a, b) or lands_on(pair.source, pair.target, b, a)
}

// The pair joins no byte of the sets to one outside them.
spec fn is_closed_pair(sets: [SpanSet], pair: AreaPair) -> Bool {
  every from: Byte, to: Byte {
    if lands_on(pair.source, pair.target, from, to) { from.is_in_sets(sets) == to.is_in_sets(sets) }
  }
}

// No byte that the search is done with is joined to a spare one.
spec fn Search.is_on_track(self, pairs: [AreaPair]) -> Bool {
  @is_queued() and every pair in pairs {
    every a: Byte, b: Byte {
      if pair_joins(pair, a, b) and @is_done_with(a) { not b.is_in_sets(@spare) }
    }
  }
}

// The only change since `before` is that more bytes are in use, and wait to be followed.
spec fn Search.only_marked(self, before: Search) -> Bool {
  @is_queued()
    and is_within(@spare, before.spare)
    and every byte: Byte { @is_done_with(byte) == before.is_done_with(byte) }
}

// Each byte that the pair joins to the area is known to be in use.
spec fn Search.has_spread(self, area: Area, pair: AreaPair) -> Bool {
  every a: Byte, b: Byte {
    if a.is_in(area) and pair_joins(pair, a, b) { not b.is_in_sets(@spare) }
  }
}

pub proof fn links_stay_inside(spare: Spare, operations: [Operation]) {
  require every operation in operations { spare.is_closed(operation) }
  claim every a: Byte, b: Byte {
    if are_linked(a, b, operations) { spare.has(a) == spare.has(b) }
  } by {
    prove every link: Route {
      if is_link(link.bytes, operations, a, b) { spare.has(a) == spare.has(b) }
    } by {
      link_stays_inside(link.bytes, a, b, spare, operations)
    }
  }
}

proof fn link_stays_inside(
  link: [Byte],
  from: Byte,
  to: Byte,
  spare: Spare,
  operations: [Operation],
) {
  require is_link(link, operations, from, to)
  require every operation in operations { spare.is_closed(operation) }
  decreases link.size
  claim spare.has(from) == spare.has(to)

  if link.size > 1 {
    link_stays_inside(link[..link.size - 1], from, link[link.size - 2], spare, operations)
  }
}
