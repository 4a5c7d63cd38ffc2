import ./model
import ./samples { for_samples }
import ./stages { trace_sample, trace_text }

fn Trace.starts(self) -> List<List<Int>> {
  @copies.map(list => list.map(whole => Int(whole.span.start)))
}

const layouts = """
  record A
    KIND 2
    NUMBER 8
    NAME 10
  end
  record B
    filler 20
  end
  record C
    FIRST 4
    SECOND 4
  end

  """

fn trace_with(statements: Str) -> Trace { trace_text(layouts + statements, "A.NUMBER").reach }

test "the number travels inside a record, and through filler" {
  expect trace_with("move B(3:8) to C\nmove A to B").starts() == [[2], [2], [0]]
}

test "a neighbor doesn't carry the number, and a move doesn't carry it backward" {
  result = trace_with("move A.NAME to B\nmove C to A.NUMBER")
  expect result.steps.size == 1
}

test "an overlay carries it both ways" {
  overlay = each("overlay C on A.NUMBER", "overlay A.NUMBER on C")
  expect trace_with(overlay).starts() == [[2], [], [0]]
}

test "halves that are put back in order make a whole number, and swapped ones don't" {
  split = "move A.NUMBER to C\n"
  in_order = trace_with(split + "move C.FIRST to B(1:4)\nmove C.SECOND to B(5:4)")
  expect in_order.starts() == [[2], [0], [0]] and in_order.parts[1].runs == []

  swapped = trace_with(split + "move C.FIRST to B(5:4)\nmove C.SECOND to B(1:4)")
  expect swapped.starts() == [[2], [], [0]] and swapped.parts[1].runs == [Span { start: 0, end: 8 }]
}

test "a move that shifts a record onto itself comes to an end" {
  result = trace_with("move A.NUMBER to B\nmove B(1:16) to B(5:16)")
  expect result.starts() == [[2], [0, 4, 8, 12], []]
  expect result.parts[1].runs == [Span { start: 16, end: 20 }]
}

test "the trace finds just what following single bytes finds" (seed: u32) {
  set_time_limit(120s)  // With --coverage, it also tries the trace's claims on each call.
  for_samples(seed, sample => {
    result = trace_sample(sample).reach
    var facts = Set<(Int, Int, Int)>()
    for step in result.steps {
      for offset in step.area.span.start..step.area.span.end {
        facts.add((step.area.record, offset, offset - step.number_start))
      }
    }

    expect facts == model.reachable(sample)
    for record, starts in result.starts() {
      expect starts == model.whole_starts(sample, facts, record)
      for whole in result.copies[record] {
        step = result.steps[whole.step]
        expect step.area.record == record and step.number_start == whole.span.start
        expect step.area.span.end == whole.span.end
      }
    }
  })
}
