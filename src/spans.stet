// Ranges of bytes, and sets of them. Offsets count from 0 here, and from 1 in what people read.

// The bytes from `start` up to, but not including, `end`.
pub data Span { start: Size, end: Size } where start < end

pub fn Span.size(self) -> Size { @end - @start }

pub fn Span.has(self, offset: Int) -> Bool { @start <= offset < @end }

pub fn Span.shifted(self, distance: Int) -> Span {
  Span { start: @start + distance, end: @end + distance }
}

pub spec fn Span.overlaps(self, other: Span) -> Bool { @start < other.end and other.start < @end }

// Returns the bytes that are in both spans, or none if there are none.
pub fn Span.overlap(self, other: Span) -> Span? {
  claim every offset: Int {
    (result is some(both) and both.has(offset)) == (@has(offset) and other.has(offset))
  }

  start = max(@start, other.start)
  end = min(@end, other.end)
  if start < end { Span { start, end } } else { none }
}

// Returns the spans that overlap `within`, out of some that are in order and don't overlap.
pub fn overlapping(runs: [Span], within: Span) -> [Span] {
  rest = runs[runs.partition_point(run => run.end <= within.start)..]
  rest[..rest.partition_point(run => run.start < within.end)]
}

// A set of offsets, kept as its unbroken runs in order, so that a long run costs no more than a
// short one.
pub type SpanSet { pub readonly runs: List<Span> = [] }
  claim every i in 0..@runs.size {
    every j in i + 1..@runs.size { @runs[i].end < @runs[j].start }
  }

pub spec fn SpanSet.has(self, offset: Int) -> Bool {
  any run in @runs { run.start <= offset < run.end }
}

pub spec fn SpanSet.is_within(self, other: SpanSet) -> Bool {
  every offset: Size {
    if @has(offset) { other.has(offset) }
  }
}

pub fn SpanSet.new() -> SpanSet { SpanSet {} }

pub fn SpanSet.has_any(self, span: Span) -> Bool {
  claim result == any run in @runs { run.overlaps(span) }

  not overlapping(@runs, span).is_empty()
}

pub fn SpanSet.has_all(self, span: Span) -> Bool {
  claim if result {
    every offset in span.start..span.end { @has(offset) }
  }

  overlapping(@runs, span) is [run] and run.start <= span.start and span.end <= run.end
}

// Returns the runs of the span's offsets that are in the set, in order.
pub fn SpanSet.runs_in(self, span: Span) -> List<Span> {
  claim every offset: Int {
    (any run in result { run.has(offset) }) == (@has(offset) and span.has(offset))
  }

  overlapping(@runs, span).filter_map(run => run.overlap(span))
}

// Returns the runs of the span's offsets that aren't in the set, in order.
pub fn SpanSet.gaps_in(self, span: Span) -> List<Span> {
  claim every offset in span.start..span.end {
    @has(offset) or any gap in result { gap.has(offset) }
  }

  var gaps = List<Span>(), start = span.start
  for run in overlapping(@runs, span) {
    if start < run.start { gaps.push(Span { start, end: run.start }) }
    start = run.end
  }

  if start < span.end { gaps.push(Span { start, end: span.end }) }
  gaps
}

pub fn SpanSet.add(edit self, span: Span) {
  claim every offset: Size { @has(offset) == ((old self).has(offset) or span.has(offset)) }

  first = @runs.partition_point(run => run.end < span.start)
  past = @runs.partition_point(run => run.start <= span.end)
  if first == past { return @insert(first, span) }

  start = min(span.start, @runs[first].start)
  end = max(span.end, @runs[past - 1].end)
  @runs[first] = Span { start, end }
  @runs.remove_range(first + 1, past)
}

pub fn SpanSet.add_all(edit self, other: SpanSet) {
  claim every offset: Size {
    @has(offset) == ((old self).has(offset) or other.has(offset))
  }

  for run in other.runs { @add(run) }
}

pub fn SpanSet.remove(edit self, span: Span) {
  claim every offset: Size {
    @has(offset) == ((old self).has(offset) and not span.has(offset))
  }

  first = @runs.partition_point(run => run.end <= span.start)
  past = @runs.partition_point(run => run.start < span.end)
  if first == past { return }

  start = @runs[first].start
  end = @runs[past - 1].end
  @runs.remove_range(first, past)

  // That took out all of `start..end`, so the parts outside the span have to go back.
  prove every offset: Size {
    @has(offset) == ((old self).has(offset) and not (start <= offset < end))
  }

  if span.end < end { @insert(first, Span { start: span.end, end }) }
  if start < span.start { @insert(first, Span { start, end: span.start }) }
}

// Adds a run that touches no other.
fn SpanSet.insert(edit self, at: Size, run: Span) {
  proved require at <= @runs.size
  proved require every i, other in @runs {
    if i < at { other.end < run.start } else { run.end < other.start }
  }

  claim @runs == (old @runs)[..at] + [run] + (old @runs)[at..]
  claim every offset: Size { @has(offset) == ((old self).has(offset) or run.has(offset)) }

  @runs.insert(at, run)
}

// Removes the span's offsets, and adds those that were in the set to `other`.
pub fn SpanSet.move_to(edit self, edit other: SpanSet, span: Span) {
  claim every offset: Size {
    @has(offset) == ((old self).has(offset) and not span.has(offset))
  }

  claim every offset: Size {
    other.has(offset) == ((old other).has(offset) or ((old self).has(offset) and span.has(offset)))
  }

  first = @runs.partition_point(run => run.end <= span.start)
  past = @runs.partition_point(run => run.start < span.end)
  for at in first..past {
    other.add(Span { start: max(@runs[at].start, span.start), end: min(@runs[at].end, span.end) })
  }

  @remove(span)
}

// Returns the offsets that a span can have and this set doesn't.
pub fn SpanSet.complement(self) -> SpanSet {
  claim every offset: Size {
    result.has(offset) == (offset < Size.largest() and not @has(offset))
  }

  var others = SpanSet { runs: [Span { start: 0, end: Size.largest() }] }
  for run in @runs { others.remove(run) }

  others
}
