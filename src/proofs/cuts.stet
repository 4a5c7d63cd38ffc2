// Why only spare bytes are cut, and the same ones from both sides of an operation.
part of cuts

spec fn Joins.is_sound(self) -> Bool {
  @index.covers(@inventory.operations, :both)
    and every operation in @inventory.operations { @spare.is_closed(operation) }
}

spec fn are_sound(accounts: [Account], joins: Joins) -> Bool {
  are_within(accounts, joins.spare) and are_in_step(accounts, joins)
}

spec fn Turn.has_only_spare(self, joins: Joins) -> Bool {
  every offset: Size {
    if @candidates.has(offset) { joins.spare.has(Byte { record: @record, offset }) }
  }
}

spec fn Turn.shrank_from(self, before: Turn) -> Bool {
  @record == before.record and @candidates.is_within(before.candidates)
}

spec fn are_within(accounts: [Account], spare: Spare) -> Bool {
  every byte: Byte {
    if is_cut(byte, accounts) { spare.has(byte) }
  }
}

spec fn is_cut(byte: Byte, accounts: [Account]) -> Bool {
  0 <= byte.record < accounts.size and accounts[byte.record].cuts.has(byte.offset)
}

spec fn have_same_cuts(a: [Account], b: [Account]) -> Bool {
  a.size == b.size and every i in 0..a.size { a[i].cuts == b[i].cuts }
}

spec fn Joins.tie(self, from: Byte, to: Byte) -> Bool {
  any id, operation in @inventory.operations {
    @lines_up.get(id) == true and lands_on(operation.source, operation.target, from, to)
  }
}

// Bytes that are tied together are both cut, or neither is.
spec fn are_in_step(accounts: [Account], joins: Joins) -> Bool {
  every from: Byte, to: Byte {
    if joins.tie(from, to) { is_cut(from, accounts) == is_cut(to, accounts) }
  }
}

spec fn is_in_runs(byte: Byte, starts: [RunStart], size: Int) -> Bool {
  any start in starts {
    byte.record == start.0 and start.1 <= byte.offset < start.1 + size
  }
}

spec fn is_spare(area: Area, joins: Joins) -> Bool {
  every byte: Byte {
    if byte.is_in(area) { joins.spare.has(byte) }
  }
}

spec fn are_spare(starts: [RunStart], size: Int, joins: Joins) -> Bool {
  every byte: Byte {
    if is_in_runs(byte, starts, size) { joins.spare.has(byte) }
  }
}

// The areas have one size, and laying `near` over `far` puts spare bytes only on spare ones.
spec fn keeps_spare(near: Area, far: Area, joins: Joins) -> Bool {
  near.span.end - near.span.start == far.span.end - far.span.start and every from: Byte, to: Byte {
    if lands_on(near, far, from, to) and joins.spare.has(from) { joins.spare.has(to) }
  }
}

proof fn spare_lands_on_spare(near: Area, far: Area, joins: Joins) {
  require keeps_spare(near, far, joins)
  claim every to: Byte {
    if to.is_in(far) and joins.spare.has(byte_over(to, near, far)) { joins.spare.has(to) }
  }
}

spec fn byte_over(to: Byte, near: Area, far: Area) -> Byte {
  Byte { record: near.record, offset: near.span.start + (to.offset - far.span.start) }
}

// However many bytes are taken from the front of each run, none is tied to one that's left.
spec fn JoinedRuns.is_complete(self, joins: Joins) -> Bool {
  every size: Size, from: Byte, to: Byte {
    if size <= @size and joins.tie(from, to) {
      is_in_runs(from, @starts, size) == is_in_runs(to, @starts, size)
    }
  }
}

spec fn GrowingRuns.grew_from(self, before: GrowingRuns) -> Bool {
  before.starts.is_prefix_of(@starts) and @size <= before.size
}

// The run is clear of `near`, or else it's inside it, and its match in `far` is one of the runs.
spec fn GrowingRuns.has_followed(self, run: RunStart, near: Area, far: Area) -> Bool {
  (record, start) = run
  end = min(near.span.end, near.span.start + (far.span.end - far.span.start))
  near.record != record
    or end <= start
    or start + @size <= near.span.start
    or (near.span.start <= start and any other in @starts {
      other.0 == far.record and other.1 == far.span.start + (start - near.span.start)
    })
}

spec fn GrowingRuns.has_followed_operation(self, run: RunStart, id: Int, joins: Joins) -> Bool {
  operation = joins.inventory.operations.get(id) else return true
  if joins.lines_up.get(id) == true {
    @has_followed(run, operation.source, operation.target)
      and @has_followed(run, operation.target, operation.source)
  }
}

spec fn GrowingRuns.has_followed_all(self, run: RunStart, joins: Joins) -> Bool {
  every id in 0..joins.inventory.operations.size { @has_followed_operation(run, id, joins) }
}

proof fn followed_runs_are_complete(runs: GrowingRuns, joins: Joins) {
  require every run in runs.starts { runs.has_followed_all(run, joins) }
  claim every size: Size, from: Byte, to: Byte {
    if size <= runs.size and joins.tie(from, to) {
      is_in_runs(from, runs.starts, size) == is_in_runs(to, runs.starts, size)
    }
  }
}
