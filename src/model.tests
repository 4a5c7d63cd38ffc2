// The spec's rules, a byte at a time, as slowly and plainly as we can write them.
import ./samples { Place, Sample, for_samples }

// Returns each (record, offset, byte of the number) that the operations can bring about.
pub fn reachable(sample: Sample) -> Set<(Int, Int, Int)> {
  number = sample.number()
  var facts = Set<(Int, Int, Int)>()
  for digit in 0..number.size() { facts.add((number.record, number.start + digit, digit)) }

  loop {
    before = facts.size
    for operation in sample.operations {
      for (source, target) in operation.byte_pairs() {
        for digit in 0..number.size() {
          if facts.has((source.0, source.1, digit)) { facts.add((target.0, target.1, digit)) }
          if operation.is_overlay and facts.has((target.0, target.1, digit)) {
            facts.add((source.0, source.1, digit))
          }
        }
      }
    }

    if facts.size == before { return facts }
  }
}

// Returns the offsets in a record at which the whole number can start, in order.
pub fn whole_starts(sample: Sample, facts: Set<(Int, Int, Int)>, record: Int) -> List<Int> {
  digits = List.filled_by(sample.number().size(), digit => digit)
  List
    .filled_by(sample.record_size(record), start => start)
    .filter(start => digits.all(digit => facts.has((record, start + digit, digit))))
}

// Returns (record, start, later start) for every two whole numbers that share a byte, if either
// ends in a named field. They're in order.
pub fn overlaps(sample: Sample) -> List<(Int, Int, Int)> {
  facts = reachable(sample)
  width = sample.number().size()
  var pairs = List<(Int, Int, Int)>()
  for record, fields in sample.records {
    starts = whole_starts(sample, facts, record)
    named = starts.filter(
      start => fields.any(field => field.is_named and field.start < start + width <= field.end)
    )

    for first in starts {
      for second in starts.filter(start => first < start < first + width) {
        if named.has(first) or named.has(second) { pairs.push((record, first, second)) }
      }
    }
  }

  pairs
}

// Runs a check on the samples that get layouts.
pub fn for_accepted_samples<E>(seed: u32, check: fn(Sample) fails E) {
  for_samples(seed, sample => {
    if overlaps(sample).is_empty() { check(sample) }
  })
}

// Returns the first longer record that gets any of the number, and that an overlay lays all of this
// one at the start of.
pub fn longer_layout(sample: Sample, facts: Set<(Int, Int, Int)>, record: Int) -> Int? {
  size = sample.record_size(record)
  List.filled_by(sample.records.size, other => other).first_where(other => {
    starts = List.filled_by(size, k => ((record, k), (other, k)))
    sample.record_size(other) > size
      and facts.any(fact => fact.0 == other)
      and sample.operations.any(each => each.is_overlay and each.byte_pairs() == starts)
  })
}

// Returns each (record, offset) that's in a named field or a slice, or is joined to one. A named
// field's padding isn't in use of itself.
pub fn in_use(sample: Sample, padding: Set<(Int, Int)>) -> Set<(Int, Int)> {
  var used = Set<(Int, Int)>()
  for record, fields in sample.records {
    for field in fields.filter(field => field.is_named) {
      for offset in field.start..field.end {
        if not padding.has((record, offset)) { used.add((record, offset)) }
      }
    }
  }

  for slice in sample.slices {
    for offset in slice.start..slice.end { used.add((slice.record, offset)) }
  }

  loop {
    before = used.size
    for operation in sample.operations {
      for (source, target) in operation.byte_pairs() {
        if used.has(source) or used.has(target) { used.extend([source, target]) }
      }
    }

    if used.size == before { return used }
  }
}

// Returns each (record, offset) that a move's blanks can reach, and that a whole number in the same
// field would grow into. The program takes only those that come with the number, so it may find
// fewer.
pub fn padding(sample: Sample) -> Set<(Int, Int)> {
  var blanks = Set<(Int, Int)>()
  for move in sample.operations.filter(operation => not operation.is_overlay) {
    for offset in move.target.start + move.source.size()..move.target.end {
      blanks.add((move.target.record, offset))
    }
  }

  loop {
    before = blanks.size
    for operation in sample.operations {
      for (source, target) in operation.byte_pairs() {
        if blanks.has(source) { blanks.add(target) }
        if operation.is_overlay and blanks.has(target) { blanks.add(source) }
      }
    }

    if blanks.size == before { break }
  }

  facts = reachable(sample)
  blanks.retain(((record, offset)) => whole_starts(sample, facts, record).any(start => {
    end = start + sample.number().size()
    end <= offset < end + sample.extra
      and sample.records[record].any(field => field.start < end and offset < field.end)
  }))

  for (record, offset, _) in facts { blanks.swap_remove((record, offset)) }

  blanks
}

// Where a chain has brought the number's last byte, and how many blanks it has left after it.
data Tail { record: Int, last: Int, blanks: Int }

fn Tail.sent(self, near: Place, far: Place, pads: Bool) -> Tail? {
  at = @last - near.start
  if @record != near.record or not (0 <= at < min(near.size(), far.size())) { return none }

  var blanks = 0
  for k in at + 1..far.size() {
    is_blank = if k < near.size() { k <= at + @blanks } else { pads }
    if not is_blank { break }
    blanks += 1
  }

  Tail { record: far.record, last: far.start + at, blanks }
}

// Returns how each chain can end.
fn tails(sample: Sample) -> List<Tail> {
  number = sample.number()
  var found: List<Tail> = [Tail { record: number.record, last: number.end - 1, blanks: 0 }]
  var next = 0
  while next < found.size {
    for operation in sample.operations {
      samples.SampleOperation { source, target, is_overlay, .. } = operation
      if found[next].sent(source, target, not is_overlay) is some(tail) { found.push_unique(tail) }
      if is_overlay and found[next].sent(target, source, false) is some(tail) {
        found.push_unique(tail)
      }
    }

    next += 1
  }

  found
}

// Returns each (record, offset) that a chain leaves blank after a whole number, and that the number
// would grow into without leaving its field.
pub fn padding_by_chains(sample: Sample) -> Set<(Int, Int)> {
  facts = reachable(sample)
  var bytes = Set<(Int, Int)>()
  for tail in tails(sample) {
    Tail { record, last, blanks } = tail
    if not whole_starts(sample, facts, record).has(last + 1 - sample.number().size()) { continue }

    for offset in last + 1..=last + min(blanks, sample.extra) {
      if sample.records[record].any(field => field.start <= last and offset < field.end) {
        bytes.add((record, offset))
      }
    }
  }

  bytes
}

// Lays a record out again. Item i is the new offset of what starts or ends at the old offset i.
pub fn new_offsets(
  sample: Sample,
  facts: Set<(Int, Int, Int)>,
  cut: Set<(Int, Int)>,
  record: Int,
) -> List<Int> {
  starts = whole_starts(sample, facts, record)
  var offsets: List<Int> = [0], size = 0
  for offset in 0..sample.record_size(record) {
    if not cut.has((record, offset)) { size += 1 }
    if starts.has(offset + 1 - sample.number().size()) { size += sample.extra }
    offsets.push(size)
  }

  offsets
}
