// Proposes a new layout for each record.
import ./attention { keeps_numbers_whole, number_concern }
import ./cuts { choose_cuts }
import ./inventory { Area, Inventory, Operation, fields_are_in_order }
import ./operation_index { OperationIndex }
import ./overlaps { Overlap, find_overlaps }
import ./padding { find_padding, follows_a_copy }
import ./resize { Resize }
import ./routes { Byte, Route, are_linked, can_end_number, is_closed, is_link, lands_on }
import ./rules {
  copies_overlap, growth, has_exact_gaps, has_gap_after, is_cut, is_kept, is_named_field,
  is_replaced, keeps_named_fields, loses_no_data, new_width, still_lines_up, widens_only_holders,
  writes_whole_numbers,
}
import ./spans { Span, SpanSet }
import ./spare { Spare, blanks_line_up, find_spare, is_unused, links_stay_inside }
import ./trace { Trace, has_copy_at }

part proofs/plan

pub data Overlapping { overlaps: List<Overlap> }
pub data TooLong { record: Text }

// Returns a Resize for each record, which adds `extra` bytes after each whole number, and takes out
// as much spare filler as it can to make up for them.
pub fn plan(inventory: Inventory, trace: Trace, extra: Size) -> List<Resize> {
  require inventory.has_all_records()
  proved require trace.is_exact(inventory.operations), trace.copies.size == inventory.records.size
  claim if succeeds {
    result.size == inventory.records.size and every resize in result { resize.extra == extra }
  }

  // Rule 7. The number's own field gets just the width that was asked for.
  claim if succeeds and is_named_field(trace.original, inventory) {
    growth(trace.original, result) == extra
  }

  claim if succeeds { has_exact_gaps(result, inventory, trace.original) }
  claim if succeeds { widens_only_holders(result, inventory, trace.original) }
  claim if succeeds { loses_no_data(result, inventory, trace.original) }
  claim if succeeds { keeps_named_fields(result, inventory) }
  claim if succeeds {
    every operation in inventory.operations {
      if number_concern(operation, trace) is none {
        still_lines_up(operation, result)
          and writes_whole_numbers(operation, inventory, trace.original)
      }
    }
  }

  // It refuses overlapping copies first. Otherwise it refuses only a record that would be too long
  // before any filler is cut.
  claim (fails Overlapping) == copies_overlap(inventory, trace.original)
  claim if not copies_overlap(inventory, trace.original) {
    fails == any id, record in inventory.records {
      record.size + extra * trace.copies[id].size > 1 << 56
    }
  }

  overlaps = find_overlaps(inventory, trace)
  if not overlaps.is_empty() { fail Overlapping { overlaps } }

  for id, record in inventory.records {
    if i128(extra) * trace.copies[id].size > Size.largest() - record.size {
      fail TooLong { record: record.name }
    }
  }

  index = OperationIndex(inventory.operations, inventory.records.size, :both)
  lines_up = inventory.operations.map(operation => number_concern(operation, trace) is none)
  spare = find_spare(inventory, index, trace, find_padding(inventory, trace, extra), lines_up)
  cuts = choose_cuts(inventory, index, trace, spare, lines_up, extra)
  resizes = lay_out(trace, cuts, extra)
  proof gaps_explain_growth(resizes, inventory, trace.original)
  proof cuts_lose_no_data(resizes, cuts, spare, lines_up, inventory, trace)
  proof original_grows_once(resizes, inventory, trace.original, extra)
  proof named_fields_are_kept(resizes, inventory, trace, extra)
  prove every id in 0..lines_up.size {
    if lines_up[id] {
      still_lines_up(inventory.operations[id], resizes)
        and writes_whole_numbers(inventory.operations[id], inventory, trace.original)
    }
  } by {
    unlisted_operation_works(id, resizes, cuts, inventory, trace)
  }

  resizes
}

fn lay_out(trace: Trace, cuts: [SpanSet], extra: Size) -> List<Resize> {
  claim result.size == trace.copies.size
  claim every id, resize in result {
    id < cuts.size and resize.extra == extra and resize.cuts == cuts[id]
  }

  claim every byte: Byte {
    has_gap_after(byte, result) == has_copy_at(trace.copies, byte.plus(1 - trace.width))
  }

  List.filled_by(
    trace.copies.size,
    id => Resize(extra, trace.copies[id].map(whole => whole.span.end), cuts[id]),
  )
}
