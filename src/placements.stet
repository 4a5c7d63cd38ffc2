// Follows where each byte of a view lies as a program runs, to find those that are left behind.
// views.stet explains the terms.
//
// A byte lies where the program's last overlay of it put it, and until then where the shared
// overlays do. If that's on another view, it goes along when that view is laid again. `Placements`
// keeps those overlays, and follows some bytes down through them to the uses that they lie on.
//
// Following a long chain of views at each line would be slow, so `SafeBytes` remembers the bytes
// that passed, and from which line they have to be checked again. `Tracker` keeps the two in step.
import sorted { SortedMap }
import ./inventory { Area, Inventory, Operation, RecordId }
import ./spans { Span, SpanSet }
import ./view_graph { BufferViews, ViewGraph }

// It has to be given one program's lines, in order. Each cluster has its own safe bytes, so that
// forgetting those of one costs the others nothing.
pub type Tracker { placements: Placements, safe_by_cluster: Map<u32, SafeBytes> = Map() }

pub fn Tracker.new(inventory: Inventory, graph: ViewGraph, views: BufferViews) -> Tracker {
  from inventory, graph, views

  Tracker { placements: Placements { inventory, graph, views } }
}

pub fn Tracker.lay(edit self, overlay: Size) {
  Operation { source, line, .. } = @placements.inventory.operations[overlay]
  if not @placements.views.has(source.record) { return }

  @placements.lay(overlay)
  cluster = @placements.graph.cluster_of(source.record)
  if edit @safe_by_cluster.get(cluster) is some(safe) { safe.recheck_from(line, source) }
}

// Returns an overlay that put some of the area on a use that has ended by this line, if any did.
pub fn Tracker.left_behind_by(edit self, area: Area, line: Int) -> Size? {
  if not @placements.views.has(area.record) { return none }

  cluster = @placements.graph.cluster_of(area.record)
  edit safe = @safe_by_cluster.get_or_insert(cluster, SafeBytes {})
  safe.run_rechecks(@placements, line)
  safe.check(@placements, area, line)?.overlay
}

// Some bytes of a view, and the overlay that says where they lie. With none, they follow no view
// and lie on no use.
data Placement { span: Span, overlay: Size? }

// The overlay puts these bytes right on a use, which has ended by the line `expiry`.
data BytesOnUse { area: Area, overlay: Size, expiry: Int }

// What a program has laid so far. The placements don't overlap, and each is kept by its record and
// end.
data Placements {
  inventory: read Inventory,
  graph: read ViewGraph,
  views: read BufferViews,
  by_end: SortedMap<(RecordId, Size), Placement> = SortedMap(),
}

fn Placements.within(self, area: Area) -> List<Placement> {
  var found = List<Placement>()
  for entry in @by_end.iter().greater_than((area.record, area.span.start)) {
    if entry.key.0 != area.record or entry.value.span.start >= area.span.end { break }
    found.push(entry.value)
  }

  found
}

fn Placements.put(edit self, record: RecordId, start: Size, end: Size, overlay: Size?) {
  if start < end {
    _ = @by_end.put((record, end), Placement { span: Span { start, end }, overlay })
  }
}

fn Placements.lay(edit self, id: Size) {
  Area { record, span } = @inventory.operations[id].source
  overlay = @deciding_overlay(id)
  for placement in @within(Area { record, span }) {
    _ = @by_end.remove((record, placement.span.end))
    @put(record, placement.span.start, span.start, placement.overlay)
    @put(record, span.end, placement.span.end, placement.overlay)
  }

  @put(record, span.start, span.end, overlay)
}

// That's the overlay itself, unless it lays a view over itself, even through others. The view would
// then follow itself around, and hide the uses that it's still on, so we tie it to the first to
// end.
fn Placements.deciding_overlay(self, id: Size) -> Size? {
  (view, base) = @inventory.operations[id].carried_areas()
  if not @graph.are_in_one_cycle(view.record, base.record) { return id }

  var seen: Seen = Map()
  on_uses = @follow(base, edit seen)
  if not (seen.get(view.record) is some(bytes) and bytes.has_any(view.span)) { return id }

  on_uses.min_by(each => each.expiry)?.overlay
}

// The bytes of each record that have been followed.
type Seen = Map<RecordId, SpanSet>

// Follows the bytes down through the views under them, apart from those that have been seen.
fn Placements.follow(self, first: Area, edit seen: Seen) -> List<BytesOnUse> {
  var on_uses = List<BytesOnUse>(), waiting: List<Area> = [first]
  while waiting.pop() is some(next) {
    if not @views.has(next.record) { continue }

    edit known = seen.get_or_insert(next.record, SpanSet())
    for span in known.gaps_in(next.span) {
      for (area, id) in @overlays_of(Area { record: next.record, span }) {
        Operation { source, target, .. } = @inventory.operations[id]
        if @inventory.records[target.record].lifetime is some(lines) {
          on_uses.push(BytesOnUse { area, overlay: id, expiry: lines.end })
        } else if area.carried(source, target) is some(base) {
          waiting.push(base)
        }
      }
    }

    known.add(next.span)
  }

  on_uses
}

// Returns parts of the area, each with an overlay that may say where it lies.
fn Placements.overlays_of(self, area: Area) -> List<(Area, Size)> {
  var found = List<(Area, Size)>(), laid = SpanSet()
  for placement in @within(area) {
    span = placement.span.overlap(area.span) else panic("it's in the area")
    laid.add(span)
    if placement.overlay is some(id) { found.push((Area { ..area, span }, id)) }
  }

  for span in laid.gaps_in(area.span) {
    for id in @graph.shared_overlays_of(Area { ..area, span }, @views) {
      found.push((Area { ..area, span }, id))
    }
  }

  found
}

// From this line on, these bytes may have been laid elsewhere, or their use may have ended.
data Recheck { line: Int, area: Area }

fn is_earlier(a: Recheck, b: Recheck) -> Bool { a.line < b.line }

// The bytes that were found to lie on no use that has ended.
data SafeBytes { seen: Seen = Map(), rechecks: Heap<Recheck> = Heap() }

fn SafeBytes.recheck_from(edit self, line: Int, area: Area) {
  if @seen.get(area.record) is some(bytes) and bytes.has_any(area.span) {
    @rechecks.push(Recheck { line, area }, is_earlier)
  }
}

// Returns some bytes under the area whose use has ended, if there are any.
fn SafeBytes.check(edit self, placements: Placements, area: Area, line: Int) -> BytesOnUse? {
  on_uses = placements.follow(area, edit @seen)
  for bytes in on_uses { @recheck_from(bytes.expiry, bytes.area) }

  on_uses.first_where(bytes => bytes.expiry <= line)
}

// Runs those that are due. If any bytes fail, so may those above them, so we forget them all.
fn SafeBytes.run_rechecks(edit self, placements: Placements, line: Int) {
  var due = List<Area>()
  while @rechecks.peek() is some(next) and next.line <= line {
    due.push(next.area)
    @seen.get_or_insert(next.area.record, SpanSet()).remove(next.area.span)
    @rechecks.pop(is_earlier)
  }

  for area in due {
    if @check(placements, area, line) is not none {
      self = SafeBytes {}
      return
    }
  }
}
