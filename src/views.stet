// Finds the first line that names a stale view.
//
// An overlay lays a *view* over a *base*. The trace joins a view to just the uses of a buffer that
// it's laid over, but the real view stays where it is, and sees what later uses hold. The number
// could be missed that way, so a program may not name a view in either of these cases:
//
// - It's *left behind*: a move or a slice names a byte that lies on a use that has ended.
// - It has *no current use*: no use that the program lays it over, above or below, is current.
//
// Both are about a program's *buffer views*, which are the records that it lays over a use, even
// through other views. The overlays outside every program are *shared*, and count in each one.
//
// view_graph.stet goes by whole records, in any order. It finds the buffer views, and the lines at
// which each has a current use. placements.stet goes by bytes, in the order of the lines, and finds
// those that are left behind. This module takes each line to both.
import ./inventory { Area, Inventory, Operation, Program, RecordId }
import ./placements { Tracker }
import ./spans { Span }
import ./view_graph { BufferViews, ViewGraph }

// If the view is left behind, `overlay` is what put those bytes on the use that has ended.
pub data StaleView { line: Int, view: RecordId, overlay: Size? }

pub fn find_stale_view(inventory: Inventory) -> StaleView? {
  if inventory.buffers.is_empty() { return none }

  graph = ViewGraph(inventory)
  for program in inventory.programs {
    if find_in_program(inventory, graph, program) is some(stale) { return stale }
  }

  none
}

fn find_in_program(inventory: Inventory, graph: ViewGraph, program: Program) -> StaleView? {
  views = graph.buffer_views(program)
  if views.is_empty() { return none }

  var tracker = Tracker(inventory, graph, views)
  for Statement { line, areas, overlay } in statements(inventory, program) {
    // A line may be stale in both ways. This one comes first, since it has an overlay to suggest.
    if overlay is some(id) {
      tracker.lay(id)
    } else {
      for area in areas {
        cause = tracker.left_behind_by(area, line) else continue
        return StaleView { line, view: area.record, overlay: cause }
      }
    }

    for area in areas {
      if lacks_current_use(views, area.record, line) {
        return StaleView { line, view: area.record, overlay: none }
      }
    }
  }

  none
}

fn lacks_current_use(views: BufferViews, record: RecordId, line: Int) -> Bool {
  views.get(record) is some(lines) and not lines.has_any(Span { start: line, end: line + 1 })
}

// A line of a program, and the areas that it names. If it's an overlay, `overlay` is its position
// in the inventory's operations.
data Statement { line: Int, areas: List<Area>, overlay: Size? = none }

// Returns the program's moves, overlays and the slices that stand alone, in order.
fn statements(inventory: Inventory, program: Program) -> List<Statement> {
  var found = program.operations.map(id => {
    Operation { line, kind, source, target, .. } = inventory.operations[id]
    Statement { line, areas: [source, target], overlay: if kind is :overlay { id } else { none } }
  })

  operation_lines = Set.of(found.map(statement => statement.line))
  for id in program.slices {
    slice = inventory.slices[id]
    if not operation_lines.has(slice.line) {
      found.push(Statement { line: slice.line, areas: [slice.area] })
    }
  }

  found.sort_by_int(statement => statement.line)
  found
}
