// What the rules in NOTES.md ask of the new layouts. `plan` claims each of them. They speak only of
// the inventory and the answer, and not of what the trace or any other stage found.
import ./inventory { Area, Inventory, Operation }
import ./resize { Resize }
import ./routes { Byte, are_linked, can_end_number, can_get_digit, can_get_number, lands_on }
import ./spans { Span }

pub spec fn is_cut(byte: Byte, resizes: [Resize]) -> Bool {
  0 <= byte.record < resizes.size and resizes[byte.record].cuts.has(byte.offset)
}

pub spec fn has_gap_after(byte: Byte, resizes: [Resize]) -> Bool {
  0 <= byte.record < resizes.size and resizes[byte.record].has_gap(byte.offset + 1)
}

// The new width of the area's first `count` bytes.
pub spec fn new_width(area: Area, count: Int, resizes: [Resize]) -> Int {
  resize = resizes.get(area.record) else return count
  resize.width(area.span.start, area.span.start + count)
}

pub spec fn growth(area: Area, resizes: [Resize]) -> Int {
  width = area.span.end - area.span.start
  new_width(area, width, resizes) - width
}

// Rule 1. New bytes go in after each whole number that the operations can bring about, and nowhere
// else.
pub spec fn has_exact_gaps(resizes: [Resize], inventory: Inventory, original: Area) -> Bool {
  every byte: Byte {
    has_gap_after(byte, resizes) == can_end_number(byte, inventory.operations, original)
  }
}

// Rule 3. A field, a group or a record gets wider only if a whole number can end in it.
pub spec fn widens_only_holders(resizes: [Resize], inventory: Inventory, original: Area) -> Bool {
  every area: Area {
    if growth(area, resizes) > 0 {
      any byte: Byte {
        byte.is_in(area) and can_end_number(byte, inventory.operations, original)
      }
    }
  }
}

// Rule 4. Take a byte that's cut, or any byte that operations link it to, in either direction. No
// slice has it, the number can't reach it, and no named field keeps it.
pub spec fn loses_no_data(resizes: [Resize], inventory: Inventory, original: Area) -> Bool {
  every cut: Byte, byte: Byte {
    if is_cut(cut, resizes) and (byte == cut or are_linked(cut, byte, inventory.operations)) {
      not byte.is_sliced(inventory.slices)
        and (byte.is_filler(inventory.records) or is_cut(byte, resizes))
        and not any digit: Int { can_get_digit(byte, digit, inventory.operations, original) }
    }
  }
}

// It's one of the first `extra` bytes after a gap that's past `start`, so a new byte takes its
// place.
pub spec fn is_replaced(offset: Int, start: Int, resize: Resize) -> Bool {
  any gap in resize.gaps { start < gap <= offset < gap + resize.extra }
}

// Rule 4's exception goes no further than this. A named field gives up only the bytes that a number
// in it grows into, and never gets narrower.
pub spec fn keeps_named_fields(resizes: [Resize], inventory: Inventory) -> Bool {
  resizes.size == inventory.records.size and every id, record in inventory.records {
    every field in record.fields {
      if field.name is not none { is_kept(field.span, resizes[id]) }
    }
  }
}

pub spec fn is_kept(field: Span, resize: Resize) -> Bool {
  resize.width(field.start, field.end) >= field.end - field.start
    and every offset in field.start..field.end {
      if resize.cuts.has(offset) { is_replaced(offset, field.start, resize) }
    }
}

// Rule 5, for what an operation carries. Each byte still lands where it did, unless it's cut from
// both sides, and new bytes land on new bytes.
pub spec fn still_lines_up(operation: Operation, resizes: [Resize]) -> Bool {
  every from: Byte, to: Byte {
    if lands_on(operation.source, operation.target, from, to) {
      is_cut(from, resizes) == is_cut(to, resizes)
        and has_gap_after(from, resizes) == has_gap_after(to, resizes)
        and new_width(operation.source, from.offset - operation.source.span.start, resizes)
          == new_width(operation.target, to.offset - operation.target.span.start, resizes)
    }
  }
}

// A whole number can have bytes on both sides of this offset.
pub spec fn is_inside_number(
  record: Int,
  offset: Int,
  inventory: Inventory,
  original: Area,
) -> Bool {
  any first: Byte {
    first.record == record
      and first.offset < offset < first.offset + (original.span.end - original.span.start)
      and can_get_number(first, inventory.operations, original)
  }
}

// Rule 5, for what an operation writes. It copies over all of a number, blanks all of it, or leaves
// it alone, so there's no doubt about what the new bytes should get.
pub spec fn writes_whole_numbers(
  operation: Operation,
  inventory: Inventory,
  original: Area,
) -> Bool {
  Area { record, span } = operation.target
  copied_end = min(span.end, span.start + (operation.source.span.end - operation.source.span.start))
  not is_inside_number(record, span.start, inventory, original)
    and not is_inside_number(record, copied_end, inventory, original)
    and if operation.kind is :move { not is_inside_number(record, span.end, inventory, original) }
}

// Rule 7. Two whole numbers can share a byte, and one of them ends in a named field.
pub spec fn copies_overlap(inventory: Inventory, original: Area) -> Bool {
  any last: Byte, other: Byte {
    last.record == other.record
      and 0 < other.offset - last.offset < original.span.end - original.span.start
      and can_end_number(last, inventory.operations, original)
      and can_end_number(other, inventory.operations, original)
      and (last.is_named(inventory.records) or other.is_named(inventory.records))
  }
}

pub spec fn is_named_field(area: Area, inventory: Inventory) -> Bool {
  area.record < inventory.records.size and any field in inventory.records[area.record].fields {
    field.name is not none and field.span == area.span
  }
}
