// How the rules follow from what each stage claims.
part of plan

proof fn gaps_explain_growth(resizes: [Resize], inventory: Inventory, original: Area) {
  require has_exact_gaps(resizes, inventory, original)
  claim widens_only_holders(resizes, inventory, original)

  prove every area: Area {
    if growth(area, resizes) > 0 {
      any byte: Byte {
        byte.is_in(area) and can_end_number(byte, inventory.operations, original)
      }
    }
  } by {
    byte = Byte {
      record: area.record,
      offset: last_gap(resizes[area.record], area.span.start, area.span.end) - 1,
    }

    prove byte.is_in(area) and can_end_number(byte, inventory.operations, original)
  }
}

spec fn last_gap(resize: Resize, start: Int, end: Int) -> Int {
  require start <= end, resize.width(start, end) > end - start
  decreases end - start
  claim start < result <= end and resize.has_gap(result)

  if resize.has_gap(end) { end } else { last_gap(resize, start, end - 1) }
}

proof fn unlisted_operation_works(
  id: Size,
  resizes: [Resize],
  cuts: [SpanSet],
  inventory: Inventory,
  trace: Trace,
) {
  require id < inventory.operations.size, inventory.has_all_records()
  require trace.is_exact(inventory.operations), keeps_numbers_whole(inventory.operations[id], trace)
  require resizes.size == inventory.records.size,
    every resize in resizes { resize.extra == resizes[0].extra }
  require has_exact_gaps(resizes, inventory, trace.original)
  require is_closed(cuts, inventory.operations[id]),
    every byte: Byte { is_cut(byte, resizes) == byte.is_in_sets(cuts) }
  claim still_lines_up(inventory.operations[id], resizes)
  claim writes_whole_numbers(inventory.operations[id], inventory, trace.original)

  Operation { source, target, .. } = inventory.operations[id]
  prove every from: Byte, to: Byte {
    if lands_on(source, target, from, to) {
      has_gap_after(from, resizes) == has_gap_after(to, resizes)
    }
  } by {
    numbers_end_together(id, from, to, inventory.operations, trace)
  }

  prove every from: Byte, to: Byte {
    if lands_on(source, target, from, to) {
      new_width(source, from.offset - source.span.start, resizes)
        == new_width(target, to.offset - target.span.start, resizes)
    }
  } by {
    widths_agree(source, target, from.offset - source.span.start, resizes)
  }
}

proof fn numbers_end_together(
  id: Size,
  from: Byte,
  to: Byte,
  operations: [Operation],
  trace: Trace,
) {
  require id < operations.size, lands_on(operations[id].source, operations[id].target, from, to)
  require trace.is_exact(operations), keeps_numbers_whole(operations[id], trace)
  claim can_end_number(from, operations, trace.original)
    == can_end_number(to, operations, trace.original)

  sent = from.plus(1 - trace.width)
  received = to.plus(1 - trace.width)
  if has_copy_at(trace.copies, sent) {
    prove sent.is_in(operations[id].source)
    prove every digit in 0..trace.width {
      routes.can_get_digit(received.plus(digit), digit, operations, trace.original)
    } by {
      routes.digit_goes_on(
        id,
        sent.plus(digit),
        received.plus(digit),
        digit,
        operations,
        trace.original,
      )
    }
  } else {
    prove not has_copy_at(trace.copies, received)
  }
}

proof fn widths_agree(source: Area, target: Area, count: Int, resizes: [Resize]) {
  require 0 <= count <= min(source.span.size(), target.span.size())
  require source.record < resizes.size, target.record < resizes.size
  require resizes[source.record].extra == resizes[target.record].extra
  require every from: Byte, to: Byte {
    if lands_on(source, target, from, to) {
      is_cut(from, resizes) == is_cut(to, resizes)
        and has_gap_after(from, resizes) == has_gap_after(to, resizes)
    }
  }

  decreases count
  claim new_width(source, count, resizes) == new_width(target, count, resizes)

  if count > 0 {
    widths_agree(source, target, count - 1, resizes)
    from = Byte { record: source.record, offset: source.span.start + count - 1 }
    to = Byte { record: target.record, offset: target.span.start + count - 1 }
    prove lands_on(source, target, from, to)
    prove is_cut(from, resizes) == is_cut(to, resizes)
      and has_gap_after(from, resizes) == has_gap_after(to, resizes)
  }
}
