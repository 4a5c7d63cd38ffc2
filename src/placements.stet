// Follows where each byte of a view lies as a program runs, to find one that's named after the use
// under it has ended.
//
// A byte lies where the program's last overlay of it put it, and until then where the overlays
// outside programs do. If that's on another view, it goes along when that view is laid again.
import sorted { SortedMap }
import ./inventory { Area, Inventory, Operation, Program, RecordId }
import ./spans { Span, SpanSet }
import ./view_graph { BufferViews, ViewGraph }

// A move or a slice names some of `view`, which lies on a use that has ended because of `overlay`.
pub data LeftBehind { line: Int, view: RecordId, overlay: Size }

type Action = lays(Size) | names(Area)

// Returns the first, by its line. `views` has the records that the program lays over a buffer, even
// through others.
pub fn find_left_behind(
  inventory: Inventory,
  program: Program,
  graph: ViewGraph,
  views: BufferViews,
) -> LeftBehind? {
  var placements = Placements { inventory, graph, views }, checked = Map<u32, Checked>()
  for (line, action) in actions(inventory, program) {
    match action {
      :lays(id) => {
        view = inventory.operations[id].source
        if not views.has(view.record) { continue }

        placements.lay(id)
        if edit checked.get(graph.cluster_of(view.record)) is some(known) {
          known.doubt(view, line)
        }
      }
      :names(area) => {
        if not views.has(area.record) { continue }

        edit known = checked.get_or_insert(graph.cluster_of(area.record), Checked {})
        known.review(placements, line)
        ended = known.check(placements, area, line) else continue
        return LeftBehind { line, view: area.record, overlay: ended.overlay }
      }
    }
  }

  none
}

// Returns each with its line, in order. A slice in an overlay only says which bytes are laid.
fn actions(inventory: Inventory, program: Program) -> List<(Int, Action)> {
  var found = List<(Int, Action)>(), operation_lines = Set<Int>()
  for id in program.operations {
    Operation { line, kind, source, target, .. } = inventory.operations[id]
    operation_lines.add(line)
    match kind {
      :overlay => found.push((line, :lays(id)))
      :move => found.extend([(line, :names(source)), (line, :names(target))])
    }
  }

  for id in program.slices {
    slice = inventory.slices[id]
    if not operation_lines.has(slice.line) { found.push((slice.line, :names(slice.area))) }
  }

  found.sort_by_int(action => action.0)
  found
}

// Some bytes of a view, and the overlay that says where they lie. With none, they follow no view
// and lie on no use.
data Piece { span: Span, overlay: Size? }

// The overlay puts these bytes right on a use, which has ended by the line `expiry`.
data Footing { area: Area, overlay: Size, expiry: Int }

// What a program has laid so far. The pieces don't overlap, and each is kept by its record and end.
data Placements {
  inventory: read Inventory,
  graph: read ViewGraph,
  views: read BufferViews,
  pieces: SortedMap<(RecordId, Size), Piece> = SortedMap(),
}

fn Placements.pieces_in(self, area: Area) -> List<Piece> {
  var found = List<Piece>()
  for entry in @pieces.iter().greater_than((area.record, area.span.start)) {
    if entry.key.0 != area.record or entry.value.span.start >= area.span.end { break }
    found.push(entry.value)
  }

  found
}

fn Placements.put(edit self, record: RecordId, start: Size, end: Size, overlay: Size?) {
  if start < end {
    _ = @pieces.put((record, end), Piece { span: Span { start, end }, overlay })
  }
}

fn Placements.lay(edit self, id: Size) {
  Area { record, span } = @inventory.operations[id].source
  overlay = @deciding_overlay(id)
  for piece in @pieces_in(Area { record, span }) {
    _ = @pieces.remove((record, piece.span.end))
    @put(record, piece.span.start, span.start, piece.overlay)
    @put(record, span.end, piece.span.end, piece.overlay)
  }

  @put(record, span.start, span.end, overlay)
}

// That's the overlay itself, unless it lays a view over itself, even through others. The view would
// then follow itself around, and hide the uses that it's still on, so we tie it to the first to
// end.
fn Placements.deciding_overlay(self, id: Size) -> Size? {
  (view, base) = @inventory.operations[id].carried_areas()
  if not @graph.are_in_one_cycle(view.record, base.record) { return id }

  var seen: Seen = Map()
  footings = @follow(base, edit seen)
  if not (seen.get(view.record) is some(bytes) and bytes.has_any(view.span)) { return id }

  footings.min_by(footing => footing.expiry)?.overlay
}

// The bytes of each record that have been followed.
type Seen = Map<RecordId, SpanSet>

// Follows the bytes down through the views under them, apart from those that have been seen.
fn Placements.follow(self, first: Area, edit seen: Seen) -> List<Footing> {
  var footings = List<Footing>(), waiting: List<Area> = [first]
  while waiting.pop() is some(next) {
    if not @views.has(next.record) { continue }

    edit known = seen.get_or_insert(next.record, SpanSet())
    for span in known.gaps_in(next.span) {
      for (area, id) in @overlays_of(Area { record: next.record, span }) {
        Operation { source, target, .. } = @inventory.operations[id]
        if @inventory.records[target.record].lifetime is some(lines) {
          footings.push(Footing { area, overlay: id, expiry: lines.end })
        } else if area.carried(source, target) is some(base) {
          waiting.push(base)
        }
      }
    }

    known.add(next.span)
  }

  footings
}

// Returns parts of the area, each with an overlay that may say where it lies.
fn Placements.overlays_of(self, area: Area) -> List<(Area, Size)> {
  var found = List<(Area, Size)>(), laid = SpanSet()
  for piece in @pieces_in(area) {
    span = piece.span.overlap(area.span) else panic("it's in the area")
    laid.add(span)
    if piece.overlay is some(id) { found.push((Area { ..area, span }, id)) }
  }

  for span in laid.gaps_in(area.span) {
    for id in @graph.shared_overlays_of(Area { ..area, span }, @views) {
      found.push((Area { ..area, span }, id))
    }
  }

  found
}

// The bytes of one cluster that were found to lie on no use that has ended, so that a long chain of
// views isn't followed again at each line. A doubt has the line from which some may have moved, or
// lost their use.
data Checked { seen: Seen = Map(), doubts: Heap<(Int, Area)> = Heap() }

fn is_earlier(a: (Int, Area), b: (Int, Area)) -> Bool { a.0 < b.0 }

fn Checked.doubt(edit self, area: Area, line: Int) {
  if @seen.get(area.record) is some(bytes) and bytes.has_any(area.span) {
    @doubts.push((line, area), is_earlier)
  }
}

// Returns a footing under the area whose use has ended, if there is one.
fn Checked.check(edit self, placements: Placements, area: Area, line: Int) -> Footing? {
  footings = placements.follow(area, edit @seen)
  for footing in footings { @doubt(footing.area, footing.expiry) }

  footings.first_where(footing => footing.expiry <= line)
}

// Checks the bytes that are now in doubt. If any fail, so may those above them, so we start again.
fn Checked.review(edit self, placements: Placements, line: Int) {
  var due = List<Area>()
  while @doubts.peek() is some((from, area)) and from <= line {
    due.push(area)
    @seen.get_or_insert(area.record, SpanSet()).remove(area.span)
    @doubts.pop(is_earlier)
  }

  for area in due {
    if @check(placements, area, line) is not none {
      self = Checked {}
      return
    }
  }
}
