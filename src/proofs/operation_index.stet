// The order that a search of the index relies on.
part of operation_index

spec fn is_sorted(entries: [Entry]) -> Bool {
  every i in 0..entries.size {
    every j in i + 1..entries.size {
      entries[i].record < entries[j].record
        or (entries[i].record == entries[j].record
          and entries[i].span.start <= entries[j].span.start)
    }
  }
}

spec fn is_tree(tree: [Entry]) -> Bool {
  if tree.is_empty() { return true }

  root = tree.size / 2
  (every entry in tree { entry.span.end <= tree[root].furthest_end })
    and is_tree(tree[..root])
    and is_tree(tree[root + 1..])
}

// `firsts` divides the sorted entries by record, and each record's are a tree.
spec fn has_trees(entries: [Entry], firsts: [Size]) -> Bool {
  is_sorted(entries)
    and (every record, first in firsts {
      first <= entries.size and every i, entry in entries { (i < first) == (entry.record < record) }
    })
    and every record in 1..firsts.size {
      firsts[record - 1] <= firsts[record] and is_tree(entries[firsts[record - 1]..firsts[record]])
    }
}

// They differ only in their furthest ends.
spec fn have_same_sides(a: [Entry], b: [Entry]) -> Bool {
  a.size == b.size and every i in 0..a.size {
    a[i].record == b[i].record and a[i].span == b[i].span and a[i].operation == b[i].operation
  }
}

spec fn keeps_sides(entries: [Entry], before: [Entry]) -> Bool {
  every entry in before {
    has_side(entries, Area { record: entry.record, span: entry.span }, entry.operation)
  }
}
