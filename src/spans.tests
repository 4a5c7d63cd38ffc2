type Small = Int where 0 <= it < 12
data Change { is_add: Bool, start: Small, more: Small }

test "a SpanSet agrees with a flag for each offset" (changes: List<Change>) {
  var set = SpanSet(), flags = [false; 24]
  for change in changes {
    span = Span { start: change.start, end: change.start + change.more + 1 }
    expect set.has_any(span) == flags[span.start..span.end].any(flag => flag)
    expect set.has_all(span) == flags[span.start..span.end].all(flag => flag)
    for offset, flag in flags {
      expect set.gaps_in(span).count(gap => gap.has(offset)) == Int(span.has(offset) and not flag)
    }

    if change.is_add {
      set.add(span)
    } else {
      var removed = SpanSet()
      set.move_to(edit removed, span)
      for offset, flag in flags {
        expect removed.runs.count(run => run.has(offset)) == Int(flag and span.has(offset))
      }
    }

    flags[span.start..span.end].fill(change.is_add)
    for offset, flag in flags { expect set.runs.any(run => run.has(offset)) == flag }
    for i in 1..set.runs.size { expect set.runs[i - 1].end < set.runs[i].start }
  }
}
