// How the rules follow from what each stage claims.
part of plan

proof fn gaps_explain_growth(resizes: [Resize], inventory: Inventory, original: Area) {
  require has_exact_gaps(resizes, inventory, original)
  claim widens_only_holders(resizes, inventory, original)

  prove every area: Area {
    if growth(area, resizes) > 0 {
      any byte: Byte {
        byte.is_in(area) and can_end_number(byte, inventory.operations, original)
      }
    }
  } by {
    byte = Byte {
      record: area.record,
      offset: last_gap(resizes[area.record], area.span.start, area.span.end) - 1,
    }

    prove byte.is_in(area) and can_end_number(byte, inventory.operations, original)
  }
}

spec fn last_gap(resize: Resize, start: Int, end: Int) -> Int {
  require start <= end, resize.width(start, end) > end - start
  decreases end - start
  claim start < result <= end and resize.has_gap(result)

  if resize.has_gap(end) { end } else { last_gap(resize, start, end - 1) }
}

proof fn unlisted_operation_works(
  id: Size,
  resizes: [Resize],
  cuts: [SpanSet],
  inventory: Inventory,
  trace: Trace,
) {
  require id < inventory.operations.size, inventory.has_all_records()
  require trace.is_exact(inventory.operations), keeps_numbers_whole(inventory.operations[id], trace)
  require resizes.size == inventory.records.size,
    every resize in resizes { resize.extra == resizes[0].extra }
  require has_exact_gaps(resizes, inventory, trace.original)
  require is_closed(cuts, inventory.operations[id]),
    every byte: Byte { is_cut(byte, resizes) == byte.is_in_sets(cuts) }
  claim still_lines_up(inventory.operations[id], resizes)
  claim writes_whole_numbers(inventory.operations[id], inventory, trace.original)

  Operation { source, target, .. } = inventory.operations[id]
  prove every from: Byte, to: Byte {
    if lands_on(source, target, from, to) {
      has_gap_after(from, resizes) == has_gap_after(to, resizes)
    }
  } by {
    numbers_end_together(id, from, to, inventory.operations, trace)
  }

  prove every from: Byte, to: Byte {
    if lands_on(source, target, from, to) {
      new_width(source, from.offset - source.span.start, resizes)
        == new_width(target, to.offset - target.span.start, resizes)
    }
  } by {
    widths_agree(source, target, from.offset - source.span.start, resizes)
  }
}

proof fn numbers_end_together(
  id: Size,
  from: Byte,
  to: Byte,
  operations: [Operation],
  trace: Trace,
) {
  require id < operations.size, lands_on(operations[id].source, operations[id].target, from, to)
  require trace.is_exact(operations), keeps_numbers_whole(operations[id], trace)
  claim can_end_number(from, operations, trace.original)
    == can_end_number(to, operations, trace.original)

  sent = from.plus(1 - trace.width)
  received = to.plus(1 - trace.width)
  if has_copy_at(trace.copies, sent) {
    prove every digit in 0..trace.width {
      routes.can_get_digit(received.plus(digit), digit, operations, trace.original)
    } by {
      routes.digit_goes_on(
        id,
        sent.plus(digit),
        received.plus(digit),
        digit,
        operations,
        trace.original,
      )
    }
  }
}

proof fn widths_agree(source: Area, target: Area, count: Int, resizes: [Resize]) {
  require 0 <= count <= min(source.span.size(), target.span.size())
  require source.record < resizes.size, target.record < resizes.size
  require resizes[source.record].extra == resizes[target.record].extra
  require every from: Byte, to: Byte {
    if lands_on(source, target, from, to) {
      is_cut(from, resizes) == is_cut(to, resizes)
        and has_gap_after(from, resizes) == has_gap_after(to, resizes)
    }
  }

  decreases count
  claim new_width(source, count, resizes) == new_width(target, count, resizes)

  if count > 0 {
    widths_agree(source, target, count - 1, resizes)
    from = Byte { record: source.record, offset: source.span.start + count - 1 }
    to = Byte { record: target.record, offset: target.span.start + count - 1 }
    prove lands_on(source, target, from, to)
    prove is_cut(from, resizes) == is_cut(to, resizes)
      and has_gap_after(from, resizes) == has_gap_after(to, resizes)
  }
}

spec fn are_chosen(cuts: [SpanSet], spare: Spare, lines_up: [Bool], inventory: Inventory) -> Bool {
  blanks_line_up(spare, inventory, lines_up)
    and (every byte: Byte {
      if byte.is_in_sets(cuts) { spare.has(byte) }
    })
    and every id, operation in inventory.operations {
      if lines_up.get(id) == true { is_closed(cuts, operation) }
    }
}

proof fn cuts_lose_no_data(
  resizes: [Resize],
  cuts: [SpanSet],
  spare: Spare,
  lines_up: [Bool],
  inventory: Inventory,
  trace: Trace,
) {
  require trace.is_exact(inventory.operations), is_unused(spare, inventory, trace)
  require are_chosen(cuts, spare, lines_up, inventory)
  require every byte: Byte { is_cut(byte, resizes) == byte.is_in_sets(cuts) }
  claim loses_no_data(resizes, inventory, trace.original)

  links_stay_inside(spare, inventory.operations)
  prove every cut: Byte, named: Byte, link: Route {
    if cut.is_in_sets(cuts)
        and is_link(link.bytes, inventory.operations, cut, named)
        and not named.is_filler(inventory.records) {
      named.is_in_sets(cuts)
    }
  } by {
    whole_link_is_cut(link, cut, named, cuts, spare, lines_up, inventory)
  }
}

// Every operation on the way to a named field lines up, so each passes the cut on.
proof fn whole_link_is_cut(
  link: Route,
  cut: Byte,
  named: Byte,
  cuts: [SpanSet],
  spare: Spare,
  lines_up: [Bool],
  inventory: Inventory,
) {
  require are_chosen(cuts, spare, lines_up, inventory),
    is_link(link.bytes, inventory.operations, cut, named)
  require cut.is_in_sets(cuts), not named.is_filler(inventory.records)
  decreases link.bytes.size
  claim named.is_in_sets(cuts)

  if link.bytes.size > 1 {
    whole_link_is_cut(
      Route { bytes: link.bytes[1..] },
      link.bytes[1],
      named,
      cuts,
      spare,
      lines_up,
      inventory,
    )
  }
}

proof fn named_fields_are_kept(resizes: [Resize], inventory: Inventory, trace: Trace, extra: Size) {
  require resizes.size == inventory.records.size, every resize in resizes { resize.extra == extra }
  require every byte: Byte {
    has_gap_after(byte, resizes) == has_copy_at(trace.copies, byte.plus(1 - trace.width))
  }

  require every byte: Byte {
    if is_cut(byte, resizes) {
      byte.is_filler(inventory.records) or follows_a_copy(byte, inventory, trace, extra)
    }
  }

  claim keeps_named_fields(resizes, inventory)

  prove every id, copies in trace.copies {
    every whole in copies {
      has_gap_after(Byte { record: id, offset: whole.span.end - 1 }, resizes)
    }
  }

  prove every id, record in inventory.records {
    every field in record.fields {
      if field.name is not none { is_kept(field.span, resizes[id]) }
    }
  } by {
    fields_are_in_order(record)
    prove every offset in field.span.start..field.span.end {
      if resizes[id].cuts.has(offset) { is_replaced(offset, field.span.start, resizes[id]) }
    } by {
      byte = Byte { record: id, offset }
      prove is_cut(byte, resizes) and not byte.is_filler(inventory.records)
      prove follows_a_copy(byte, inventory, trace, extra)
    }

    new_bytes_make_up_for_cuts(resizes[id], field.span.start, field.span.end)
  }
}

proof fn new_bytes_make_up_for_cuts(resize: Resize, start: Int, end: Int) {
  require start <= end,
    every offset in start..end {
      if resize.cuts.has(offset) { is_replaced(offset, start, resize) }
    }

  decreases end - start
  claim resize.width(start, end) >= end - start
  claim every gap in resize.gaps {
    if start < gap <= end { resize.width(start, end) >= gap + resize.extra - start }
  }

  if start < end { new_bytes_make_up_for_cuts(resize, start, end - 1) }
}

// Any other copy that ended in the original would overlap it, and none of its bytes is cut.
proof fn original_grows_once(resizes: [Resize], inventory: Inventory, original: Area, extra: Size) {
  require resizes.size == inventory.records.size, every resize in resizes { resize.extra == extra }
  require has_exact_gaps(resizes, inventory, original), loses_no_data(resizes, inventory, original)
  require not copies_overlap(inventory, original)
  claim if is_named_field(original, inventory) { growth(original, resizes) == extra }

  if is_named_field(original, inventory) {
    Area { record, span } = original
    first = Byte { record, offset: span.start }
    last = Byte { record, offset: span.end - 1 }
    prove every digit in 0..span.size() {
      routes.can_get_digit(first.plus(digit), digit, inventory.operations, original)
    } by {
      route = Route { bytes: [first.plus(digit)] }
      prove routes.is_route(route.bytes, inventory.operations, first.plus(digit), first.plus(digit))
    }

    prove can_end_number(last, inventory.operations, original)
    prove every offset in span.start..span.end {
      resizes[record].byte_width(offset) == if offset == last.offset { 1 + extra } else { 1 }
    } by {
      byte = Byte { record, offset }
      prove routes.can_get_digit(
        first.plus(offset - span.start),
        offset - span.start,
        inventory.operations,
        original,
      )
      prove byte.is_named(inventory.records) and not is_cut(byte, resizes)
      prove has_gap_after(byte, resizes) == (offset == last.offset)
    }

    plain_bytes_keep_their_width(resizes[record], span.start, span.end - 1)
  }
}

proof fn plain_bytes_keep_their_width(resize: Resize, start: Int, end: Int) {
  require start <= end, every offset in start..end { resize.byte_width(offset) == 1 }
  decreases end - start
  claim resize.width(start, end) == end - start

  if start < end { plain_bytes_keep_their_width(resize, start, end - 1) }
}
