// How the rules follow from what each stage claims.
part of plan

proof fn gaps_explain_growth(resizes: [Resize], inventory: Inventory, original: Area) {
  require has_exact_gaps(resizes, inventory, original)
  claim widens_only_holders(resizes, inventory, original)

  prove every area: Area {
    if area.record < resizes.size
        and resizes[area.record].width(area.span.start, area.span.end)
          > area.span.end - area.span.start {
      any byte: Byte {
        byte.is_in(area) and can_end_number(byte, inventory.operations, original)
      }
    }
  } by {
    byte = Byte {
      record: area.record,
      offset: last_gap(resizes[area.record], area.span.start, area.span.end) - 1,
    }

    prove byte.is_in(area) and can_end_number(byte, inventory.operations, original)
  }
}

spec fn last_gap(resize: Resize, start: Int, end: Int) -> Int {
  require start <= end, resize.width(start, end) > end - start
  decreases end - start
  claim start < result <= end and resize.has_gap(result)

  if resize.has_gap(end) { end } else { last_gap(resize, start, end - 1) }
}
