// Says which records are laid over which, whatever the order of the lines. views.stet explains the
// terms.
import graph
import ./inventory { Area, Inventory, Program, RecordId }
import ./operation_index { OperationIndex }
import ./spans { SpanSet }

// Overlays, as positions in the inventory's operations, by their base and then their view.
type Overlays = Map<RecordId, Map<RecordId, List<Size>>>

fn group_overlays(inventory: Inventory, operations: [Size]) -> Overlays {
  var overlays: Overlays = Map()
  for id in operations {
    operation = inventory.operations[id]
    if operation.kind is :overlay {
      edit by_view = overlays.get_or_insert(operation.target.record, Map())
      by_view.get_or_insert(operation.source.record, []).push(id)
    }
  }

  overlays
}

// It's made once, and serves every program.
pub type ViewGraph {
  inventory: read Inventory,
  shared_ids: List<Size>,        // The shared overlays, as positions in the inventory's operations.
  shared: Overlays,              // They can be looked up by their records,
  shared_index: OperationIndex,  // or by their views' bytes, which gives positions in `shared_ids`.
  base_counts: List<Size>,       // How many records they lay each record over.
  clusters: List<u32>,
  cycles: List<u32>,
}

pub fn ViewGraph.new(inventory: Inventory) -> ViewGraph {
  from inventory

  Inventory { records, operations, .. } = inventory
  shared_ids = find_shared_overlays(inventory)
  shared = group_overlays(inventory, shared_ids)
  var base_counts = List.filled(records.size, Size(0))
  for _, by_view in shared {
    for view, _ in by_view { base_counts[view] += 1 }
  }

  edges = operations
    .filter(
      operation => operation.kind is :overlay and not records[operation.target.record].is_use()
    )
    .map(overlay => (Int(overlay.source.record), Int(overlay.target.record)))
  overlays =
    graph.Graph.from_edges(records.size, edges) else panic("operations name records that exist")
  ViewGraph {
    inventory,
    shared_index: OperationIndex(shared_ids.map(id => operations[id]), records.size, :sources),
    shared_ids,
    shared,
    base_counts,
    clusters: overlays.connected_components().labels,
    cycles: overlays.strongly_connected_components().labels,
  }
}

fn find_shared_overlays(inventory: Inventory) -> List<Size> {
  var is_in_program = List.filled(inventory.operations.size, false)
  for program in inventory.programs {
    for id in program.operations { is_in_program[id] = true }
  }

  List
    .filled_by(inventory.operations.size, id => Size(id))
    .filter(id => inventory.operations[id].kind is :overlay and not is_in_program[id])
}

// Records are in one cluster if any overlays connect them, other than through a use. Laying a view
// can't move a byte of another cluster.
pub fn ViewGraph.cluster_of(self, record: RecordId) -> u32 { @clusters[record] }

// They're the same record, or each is somewhere laid over the other, even through other views.
pub fn ViewGraph.are_in_one_cycle(self, a: RecordId, b: RecordId) -> Bool {
  @cycles[a] == @cycles[b]
}

// One program's buffer views, each with the lines at which a use that it's laid over is current. A
// view of just one record shares that one's lines, so many views of one view cost little.
pub type BufferViews = Map<RecordId, Frozen<SpanSet>>

// The lines spread from the uses to their views, and on to the views of those.
pub fn ViewGraph.buffer_views(self, program: Program) -> BufferViews {
  own = group_overlays(@inventory, program.operations)
  var views: BufferViews = Map(), changed = Set<RecordId>()
  for base, by_view in own {
    var lines = SpanSet()
    lines.add(@inventory.records[base].lifetime else continue)
    pass_on(Frozen.of(lines), by_view, edit views, edit changed)
  }

  while not changed.is_empty() {
    for base in replace(edit changed, Set()) {
      lines = views.get(base) else panic("it has changed")
      if own.get(base) is some(by_view) { pass_on(lines, by_view, edit views, edit changed) }
      if @shared.get(base) is some(by_view) { pass_on(lines, by_view, edit views, edit changed) }
    }
  }

  views
}

fn pass_on(
  lines: Frozen<SpanSet>,
  by_view: Map<RecordId, List<Size>>,
  edit views: BufferViews,
  edit changed: Set<RecordId>,
) {
  for view, _ in by_view {
    if edit views.get(view) is some(known) {
      if lines.runs.all(run => known.has_all(run)) { continue }

      known.edit_value(set => set.add_all(lines))
    } else {
      views[view] = lines
    }

    changed.add(view)
  }
}

// Returns at least the shared overlays that lay some of the area over one of the views. A record
// may be laid over very many others, and then it's quicker to go by the views.
pub fn ViewGraph.shared_overlays_of(self, area: Area, views: BufferViews) -> List<Size> {
  var found = List<Size>()
  if views.size < @base_counts[area.record] {
    for base, _ in views {
      by_view = @shared.get(base) else continue
      if by_view.get(area.record) is some(ids) { found.extend(ids) }
    }

    return found
  }

  @shared_index.find(area, edit found)
  found.map(at => @shared_ids[at])
}
