// Finds the operations that touch some bytes, without looking at the record's other operations.
import ./inventory { Area, AreaPair, Operation, RecordId }
import ./spans { Span }

part proofs/operation_index

// One side of an operation. A record's entries are sorted by where they start, and searched as a
// balanced tree whose root is the middle one. `furthest_end` covers an entry and all those below
// it.
data Entry { record: RecordId, span: Span, operation: Size, furthest_end: Size = 0 }

// The entries of record r are those from `firsts[r]` up to `firsts[r + 1]`.
pub type OperationIndex { entries: List<Entry>, firsts: List<Size> }
  claim has_trees(@entries, @firsts)

// Which sides of the operations to index. Data leaves a move's source, and both sides of an
// overlay.
pub type Sides = sources | where_data_leaves | both

spec fn has_side(entries: [Entry], side: Area, operation: Int) -> Bool {
  any entry in entries {
    entry.record == side.record and entry.span == side.span and entry.operation == operation
  }
}

spec fn has_sides(entries: [Entry], operations: [Operation], sides: Sides) -> Bool {
  every id, operation in operations {
    has_side(entries, operation.source, id)
      and if sides is :both or (sides is :where_data_leaves and operation.kind is :overlay) {
        has_side(entries, operation.target, id)
      }
  }
}

pub spec fn OperationIndex.has(self, side: Area, operation: Int) -> Bool {
  has_side(@entries, side, operation)
}

pub spec fn OperationIndex.covers(self, operations: [Operation], sides: Sides) -> Bool {
  has_sides(@entries, operations, sides)
}

pub spec fn OperationIndex.covers_pairs(self, pairs: [AreaPair]) -> Bool {
  every id, pair in pairs { @has(pair.source, id) and @has(pair.target, id) }
}

pub fn OperationIndex.new(
  operations: [Operation],
  record_count: Size,
  sides: Sides,
) -> OperationIndex {
  claim result.covers(operations, sides)

  index_entries(operation_entries(operations, sides), record_count)
}

// Indexes both areas of each pair, as if they were an operation's sides.
pub fn OperationIndex.of_pairs(pairs: [AreaPair], record_count: Size) -> OperationIndex {
  claim result.covers_pairs(pairs)

  var entries = List<Entry>()
  for id, pair in pairs {
    entries.push(entry_for(pair.source, id))
    entries.push(entry_for(pair.target, id))
  }

  index_entries(entries, record_count)
}

fn index_entries(take unsorted: List<Entry>, record_count: Size) -> OperationIndex {
  claim keeps_sides(result.entries, old unsorted)

  var entries = sort_entries(unsorted)
  var firsts: List<Size> = [0], past: Size = 0
  for record in 0..record_count {
    invariant firsts.size == record + 1 and firsts[record] == past

    first = past
    while past < entries.size and entries[past].record == record {
      invariant first <= past <= entries.size
        and every i in first..past { entries[i].record == record }

      past += 1
    }

    _ = set_furthest_ends(edit entries[first..past])
    firsts.push(past)
  }

  OperationIndex { entries, firsts }
}

fn operation_entries(operations: [Operation], sides: Sides) -> List<Entry> {
  claim has_sides(result, operations, sides)

  var entries = List<Entry>()
  for id, operation in operations {
    entries.push(entry_for(operation.source, id))
    if sides is :both or (sides is :where_data_leaves and operation.kind is :overlay) {
      entries.push(entry_for(operation.target, id))
    }
  }

  entries
}

fn sort_entries(take entries: List<Entry>) -> List<Entry> {
  claim keeps_sides(result, old entries) and is_sorted(result)

  entries.sort_by_int(entry => entry.span.start)
  entries.sort_by_int(entry => entry.record)
  entries
}

fn entry_for(side: Area, operation: Size) -> Entry {
  Entry { record: side.record, span: side.span, operation }
}

// Returns the root's furthest end.
fn set_furthest_ends(edit tree: [Entry]) -> Size {
  claim have_same_sides(tree, old tree) and is_tree(tree)
  claim every entry in tree { entry.span.end <= result }

  if tree.is_empty() { return 0 }

  root = tree.size / 2
  left = set_furthest_ends(edit tree[..root])
  right = set_furthest_ends(edit tree[root + 1..])
  tree[root].furthest_end = max(tree[root].span.end, max(left, right))
  tree[root].furthest_end
}

// Replaces `found` with the positions of the operations that have an indexed side in `area`. One
// that has both sides there is listed twice.
pub fn OperationIndex.find(self, area: Area, edit found: List<Size>) {
  // No indexed side that touches the area is missed.
  claim every side: Area, operation: Size {
    if @has(side, operation) and side.record == area.record and side.span.overlaps(area.span) {
      found.has(operation)
    }
  }

  found.clear()
  search(@entries[@firsts[area.record]..@firsts[area.record + 1]], area.span, edit found)
}

fn search(tree: [Entry], span: Span, edit found: List<Size>) {
  proved require is_tree(tree)
  proved require every i in 0..tree.size {
    every j in i + 1..tree.size { tree[i].span.start <= tree[j].span.start }
  }

  claim every operation in old found { found.has(operation) }
  claim every entry in tree {
    if entry.span.overlaps(span) { found.has(entry.operation) }
  }

  root = tree.size / 2
  if tree.is_empty() or tree[root].furthest_end <= span.start { return }

  search(tree[..root], span, edit found)
  if tree[root].span.start >= span.end { return }

  if tree[root].span.end > span.start { found.push(tree[root].operation) }
  search(tree[root + 1..], span, edit found)
}
