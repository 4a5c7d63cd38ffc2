// Finds a view that's named where it isn't laid over the use that's current.
//
// An overlay joins a record to one use of a buffer, but the real view stays where it is, and sees
// what the other uses hold. So does a view of that view.
import ./inventory { Inventory, Mention, Record, RecordId }
import ./placements { Layers, find_left_behind }
import ./spans { Span, SpanSet }

// If the bytes that are named were left on a use that has ended, `overlay` is what put them there.
pub data StaleView { line: Int, view: RecordId, overlay: Size? }

// The records that are laid over each record.
type Views = Map<RecordId, Set<RecordId>>

// Returns the first, by its line.
pub fn find_stale_view(inventory: Inventory) -> StaleView? {
  if inventory.buffers.is_empty() { return none }

  outside = operations_outside_programs(inventory)
  shared_views = find_views(inventory, outside)
  layers = Layers(inventory, outside)
  for program in inventory.programs {
    allowed =
      allowed_lines(find_views(inventory, program.operations), shared_views, inventory.records)
    if allowed.is_empty() { continue }

    var stale = List<StaleView>()
    if find_left_behind(inventory, program, layers, Set.of(allowed.keys())) is some(left) {
      stale.push(StaleView { line: left.line, view: left.view, overlay: left.overlay })
    }

    // Every line that names a view also needs a current use that it's laid over, above or below.
    for Mention { line, record } in inventory.mentions(program) {
      if allowed.get(record) is some(lines) and not lines.has_any(at(line)) {
        stale.push(StaleView { line, view: record, overlay: none })
      }
    }

    if stale.min_by(each => each.line) is some(first) { return first }
  }

  none
}

fn at(line: Int) -> Span { Span { start: line, end: line + 1 } }

fn operations_outside_programs(inventory: Inventory) -> List<Size> {
  inside = Set.of(inventory.programs.flat_map(program => program.operations))
  List.filled_by(inventory.operations.size, id => Size(id)).filter(id => not inside.has(id))
}

fn find_views(inventory: Inventory, operations: [Size]) -> Views {
  var views: Views = Map()
  for id in operations {
    operation = inventory.operations[id]
    if operation.kind is :overlay {
      views.get_or_insert(operation.target.record, Set()).add(operation.source.record)
    }
  }

  views
}

// The lines at which a program may name each record that it lays over a buffer. A record that's
// laid over just one other shares that one's lines, so many views of one view cost little.
type Allowed = Map<RecordId, Frozen<SpanSet>>

// The lines spread from the uses to their views, and on to the views of those.
fn allowed_lines(own_views: Views, shared_views: Views, records: [Record]) -> Allowed {
  var allowed: Allowed = Map(), changed = Set<RecordId>()
  for base, views in own_views {
    var lines = SpanSet()
    lines.add(records[base].lifetime else continue)
    pass_on(Frozen.of(lines), views, edit allowed, edit changed)
  }

  while not changed.is_empty() {
    for base in replace(edit changed, Set()) {
      lines = allowed.get(base) else panic("it has changed")
      if own_views.get(base) is some(views) { pass_on(lines, views, edit allowed, edit changed) }
      if shared_views.get(base) is some(views) { pass_on(lines, views, edit allowed, edit changed) }
    }
  }

  allowed
}

fn pass_on(
  lines: Frozen<SpanSet>,
  views: Set<RecordId>,
  edit allowed: Allowed,
  edit changed: Set<RecordId>,
) {
  for view in views {
    if edit allowed.get(view) is some(known) {
      if lines.runs.all(run => known.has_all(run)) { continue }

      known.edit_value(set => set.add_all(lines))
    } else {
      allowed[view] = lines
    }

    changed.add(view)
  }
}
