// Finds the operations that touch some bytes, without looking at the record's other operations.
import ./inventory { Area, Inventory, RecordId }
import ./spans { Span }

// One side of an operation. A record's entries are sorted by where they start, and searched as a
// balanced tree whose root is the middle one. `furthest_end` covers an entry and all those below
// it.
data Entry { record: RecordId, span: Span, operation: Size, furthest_end: Size = 0 }

// The entries of record r are those from `firsts[r]` up to `firsts[r + 1]`.
pub type OperationIndex { entries: List<Entry>, firsts: List<Size> }

// Which sides of the operations to index. Data leaves a move's source, and both sides of an
// overlay.
pub type Sides = where_data_leaves | both

pub fn OperationIndex.new(inventory: Inventory, sides: Sides) -> OperationIndex {
  var entries = List<Entry>()
  for id, operation in inventory.operations {
    entries.push(entry_for(operation.source, id))
    if sides is :both or operation.kind is :overlay {
      entries.push(entry_for(operation.target, id))
    }
  }

  entries.sort_by_int(entry => entry.span.start)
  entries.sort_by_int(entry => entry.record)

  var firsts: List<Size> = [0], past: Size = 0
  for record in 0..inventory.records.size {
    first = past
    while past < entries.size and entries[past].record == record { past += 1 }
    _ = set_furthest_ends(edit entries[first..past])
    firsts.push(past)
  }

  OperationIndex { entries, firsts }
}

fn entry_for(side: Area, operation: Size) -> Entry {
  Entry { record: side.record, span: side.span, operation }
}

// Returns the root's furthest end.
fn set_furthest_ends(edit tree: [Entry]) -> Size {
  if tree.is_empty() { return 0 }

  root = tree.size / 2
  left = set_furthest_ends(edit tree[..root])
  right = set_furthest_ends(edit tree[root + 1..])
  tree[root].furthest_end = max(tree[root].span.end, max(left, right))
  tree[root].furthest_end
}

// Replaces `found` with the positions of the operations that have an indexed side in `area`. One
// that has both sides there is listed twice.
pub fn OperationIndex.find(self, area: Area, edit found: List<Size>) {
  found.clear()
  search(@entries[@firsts[area.record]..@firsts[area.record + 1]], area.span, edit found)
}

fn search(tree: [Entry], span: Span, edit found: List<Size>) {
  root = tree.size / 2
  if tree.is_empty() or tree[root].furthest_end <= span.start { return }

  search(tree[..root], span, edit found)
  if tree[root].span.start >= span.end { return }

  if tree[root].span.end > span.start { found.push(tree[root].operation) }
  search(tree[root + 1..], span, edit found)
}
