// Finds a view that's named where it isn't laid over the use that's current.
//
// An overlay joins a record to one use of a buffer, but the real view stays where it is, and sees
// what the other uses hold. So does a view of that view.
import ./inventory { Inventory, Mention, RecordId }
import ./placements { find_left_behind }
import ./spans { Span }
import ./view_graph { ViewGraph }

// If the bytes that are named were left on a use that has ended, `overlay` is what put them there.
pub data StaleView { line: Int, view: RecordId, overlay: Size? }

// Returns the first, by its line.
pub fn find_stale_view(inventory: Inventory) -> StaleView? {
  if inventory.buffers.is_empty() { return none }

  graph = ViewGraph(inventory)
  for program in inventory.programs {
    allowed = graph.buffer_views(program)
    if allowed.is_empty() { continue }

    var stale = List<StaleView>()
    if find_left_behind(inventory, program, graph, allowed) is some(left) {
      stale.push(StaleView { line: left.line, view: left.view, overlay: left.overlay })
    }

    // Every line that names a view also needs a current use that it's laid over, above or below.
    for Mention { line, record } in inventory.mentions(program) {
      if allowed.get(record) is some(lines) and not lines.has_any(at(line)) {
        stale.push(StaleView { line, view: record, overlay: none })
      }
    }

    if stale.min_by(each => each.line) is some(first) { return first }
  }

  none
}

fn at(line: Int) -> Span { Span { start: line, end: line + 1 } }
