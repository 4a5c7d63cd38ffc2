// Why it's enough to compare each copy with the one before it.
part of overlaps

spec fn last_byte(record: Int, whole: WholeCopy) -> Byte {
  Byte { record, offset: whole.span.end - 1 }
}

spec fn overlaps_previous(record: Int, i: Int, inventory: Inventory, trace: Trace) -> Bool {
  copies = trace.copies.get(record) else return false
  0 < i < copies.size
    and copies[i].span.start < copies[i - 1].span.end
    and (last_byte(record, copies[i - 1]).is_named(inventory.records)
      or last_byte(record, copies[i]).is_named(inventory.records))
}

spec fn neighbors_overlap(inventory: Inventory, trace: Trace) -> Bool {
  any record, copies in trace.copies {
    any i in 1..copies.size { overlaps_previous(record, i, inventory, trace) }
  }
}

proof fn neighbors_decide(inventory: Inventory, trace: Trace) {
  require trace.is_exact(inventory.operations)
  claim neighbors_overlap(inventory, trace) == copies_overlap(inventory, trace.original)

  prove every record, copies in trace.copies {
    every i in 1..copies.size {
      if overlaps_previous(record, i, inventory, trace) {
        copies_overlap(inventory, trace.original)
      }
    }
  } by {
    prove can_end_number(last_byte(record, copies[i]), inventory.operations, trace.original)
  }
}
