// Gives bytes that operations join one home, so that they can be looked at once.
//
// A message that goes through 100,000 uses of a buffer has the same spare bytes in all of them. So
// each record shares the homes of the bytes that one operation joins it to, and its other bytes are
// their own homes. Most operations then join a home to itself, or repeat one another.
import ./inventory { Area, AreaPair, Inventory, Operation, RecordId }
import ./operation_index { OperationIndex }
import ./routes { Byte, lands_on }
import ./spans { Span, SpanSet }

// Some bytes of a record, and their homes.
data Piece { span: Span, home: Area } where span.end - span.start == home.span.end - home.span.start

// Each record's pieces. A byte's home is always one that operations link it to. Only the tests
// check that, since a wrong one would just keep some spare filler from being used.
pub type Homes { pieces: List<List<Piece>> }
  claim every own in @pieces {
    every piece in own { piece.home.record < @pieces.size }
  }

pub spec fn Homes.record_count(self) -> Int { @pieces.size }

pub spec fn Homes.of(self, byte: Byte) -> Byte {
  own = @pieces.get(byte.record) else return byte
  piece = own.first_where(each => each.span.start <= byte.offset < each.span.end) else return byte
  Byte { record: piece.home.record, offset: piece.home.span.start + byte.offset - piece.span.start }
}

// A record that would need more keeps its own homes. Otherwise each record in a chain could have
// more pieces than the last.
const most_pieces = 8

// The two sides of an operation, of which `near` gets its homes first, and `far` shares them.
data Link { near: Area, far: Area }

// `index` has both sides of the operations.
pub fn Homes.new(inventory: Inventory, index: OperationIndex) -> Homes {
  claim result.record_count() == inventory.records.size

  var homes = Homes { pieces: List.filled(inventory.records.size, List<Piece>()) }
  for link in choose_links(inventory, index) { homes.share(link) }

  homes
}

// Walks out from each record that hasn't been reached yet, and returns the link that reaches each
// of the others, in order. The longest links go first, since they save the most.
fn choose_links(inventory: Inventory, index: OperationIndex) -> List<Link> {
  var walk = Walk(inventory, index), links = List<Link>()
  for first in 0..inventory.records.size {
    if walk.is_reached[first] { continue }

    walk.reach(first)
    while walk.take_longest() is some(link) {
      links.push(link)
      walk.reach(link.far.record)
    }
  }

  links
}

type Walk {
  inventory: read Inventory,
  index: read OperationIndex,
  is_reached: List<Bool>,
  waiting: Heap<Link> = Heap(),  // The links out of the records that have been reached.
  longest: List<Int>,            // The size of the longest that has led to each record.
  found: List<Size> = [],        // Room for the index's answers.
}

fn Walk.new(inventory: Inventory, index: OperationIndex) -> Walk {
  from inventory, index

  count = inventory.records.size
  Walk { inventory, index, is_reached: List.filled(count, false), longest: List.filled(count, 0) }
}

fn is_longer(a: Link, b: Link) -> Bool { a.far.span.size() > b.far.span.size() }

// Each of the record's links waits its turn, unless one that's as long leads to the same record.
fn Walk.reach(edit self, record: RecordId) {
  @is_reached[record] = true
  span = Span { start: 0, end: @inventory.records[record].size }
  @index.find(Area { record, span }, edit @found)
  for id in @found {
    (source, target) = @inventory.operations[id].carried_areas()
    (near, far) = if source.record == record { (source, target) } else { (target, source) }
    if not @is_reached[far.record] and far.span.size() > @longest[far.record] {
      @longest[far.record] = far.span.size()
      @waiting.push(Link { near, far }, is_longer)
    }
  }
}

// Returns the longest link to a record that hasn't been reached.
fn Walk.take_longest(edit self) -> Link? {
  while @waiting.pop(is_longer) is some(link) {
    if not @is_reached[link.far.record] { return link }
  }

  none
}

fn Homes.share(edit self, link: Link) {
  claim @pieces.size == old @pieces.size

  shift = link.far.span.start - link.near.span.start
  pieces = @pieces_of(link.near).map(piece => Piece { ..piece, span: piece.span.shifted(shift) })
  if pieces.size <= most_pieces { @pieces[link.far.record] = pieces }
}

// The piece gives the right home for each of its bytes, in this record.
spec fn Homes.has_piece(self, record: Int, piece: Piece) -> Bool {
  piece.home.record < @pieces.size and every offset in piece.span.start..piece.span.end {
    @of(Byte { record, offset }) == Byte {
      record: piece.home.record,
      offset: piece.home.span.start + offset - piece.span.start,
    }
  }
}

// Returns as much of the start of the area as has its homes side by side.
fn Homes.first_piece(self, area: Area) -> Piece {
  claim result.span.start == area.span.start and result.span.end <= area.span.end
  claim @has_piece(area.record, result)

  var span = area.span
  for done, piece in @pieces[area.record] {
    invariant every i in 0..done { not @pieces[area.record][i].span.overlaps(span) }

    if piece.span.has(span.start) {
      span.end = min(span.end, piece.span.end)
      home = span.shifted(piece.home.span.start - piece.span.start)
      return Piece { span, home: Area { record: piece.home.record, span: home } }
    }

    if span.start < piece.span.start { span.end = min(span.end, piece.span.start) }
  }

  Piece { span, home: Area { record: area.record, span } }
}

// Divides the area into pieces, in order.
fn Homes.pieces_of(self, area: Area) -> List<Piece> {
  claim every piece in result { @has_piece(area.record, piece) }
  claim every offset: Int {
    area.span.has(offset) == any piece in result { piece.span.has(offset) }
  }

  var pieces = List<Piece>(), start = area.span.start
  while start < area.span.end {
    piece = @first_piece(Area { record: area.record, span: Span { start, end: area.span.end } })
    pieces.push(piece)
    start = piece.span.end
  }

  pieces
}

// Returns pairs of areas that join the same homes as the operations do, and no two the same ones.
pub fn Homes.pairs_for(self, operations: [Operation]) -> List<AreaPair> {
  claim every pair in result {
    pair.source.record < @record_count() and pair.target.record < @record_count()
  }

  claim every operation in operations {
    every from: Byte, to: Byte {
      if lands_on(operation.source, operation.target, from, to) {
        @of(from) == @of(to)
          or any pair in result { lands_on(pair.source, pair.target, @of(from), @of(to)) }
      }
    }
  }

  var pairs = Set<AreaPair>()
  for operation in operations { @add_pairs(edit pairs, operation) }

  pairs.keys()
}

spec fn Homes.has_pair(self, pairs: Set<AreaPair>, from: Byte, to: Byte) -> Bool {
  @of(from) == @of(to)
    or any pair in pairs { lands_on(pair.source, pair.target, @of(from), @of(to)) }
}

fn Homes.add_pairs(self, edit pairs: Set<AreaPair>, operation: Operation) {
  claim every pair in old pairs { pairs.has(pair) }
  claim every pair in pairs {
    (old pairs).has(pair)
      or (pair.source.record < @pieces.size and pair.target.record < @pieces.size)
  }

  claim every from: Byte, to: Byte {
    if lands_on(operation.source, operation.target, from, to) { @has_pair(pairs, from, to) }
  }

  (source, target) = operation.carried_areas()
  var done: Size = 0
  while done < source.span.size() {
    invariant every from: Byte, to: Byte {
      if lands_on(source, target, from, to) and from.offset < source.span.start + done {
        @has_pair(pairs, from, to)
      }
    }

    near = @first_piece(source.after(done)).home
    far = @first_piece(target.after(done)).home
    size = min(near.span.size(), far.span.size())
    pair = AreaPair { source: near.first_bytes(size), target: far.first_bytes(size) }
    if pair.source != pair.target { pairs.add(pair) }
    done += size
  }
}

// Takes each record's bytes, and keeps the homes whose bytes are all among them.
pub fn Homes.homes_within(self, sets: [SpanSet]) -> List<SpanSet> {
  require sets.size == @pieces.size
  claim result.size == sets.size
  claim every byte: Byte {
    if @of(byte).is_in_sets(result) { byte.is_in_sets(sets) }
  }

  var kept = copy sets
  for record, own in @pieces {
    invariant every r in 0..record {
      every piece in @pieces[r] { piece.has_homes_within(sets[r], kept[piece.home.record]) }
    }

    spec before = kept
    for piece in own {
      invariant kept.size == sets.size and every r in 0..sets.size { kept[r].is_within(before[r]) }

      piece.remove_homes(sets[record], edit kept[piece.home.record])
    }
  }

  kept
}

// Each of the piece's bytes whose home is among `homes` is among `bytes`.
spec fn Piece.has_homes_within(self, bytes: SpanSet, homes: SpanSet) -> Bool {
  every offset in @span.start..@span.end {
    if homes.has(@home.span.start + offset - @span.start) { bytes.has(offset) }
  }
}

// Takes out the homes of the piece's bytes that aren't among `bytes`.
fn Piece.remove_homes(self, bytes: SpanSet, edit homes: SpanSet) {
  claim homes.is_within(old homes) and @has_homes_within(bytes, homes)

  for gap in bytes.gaps_in(@span) { homes.remove(gap.shifted(@home.span.start - @span.start)) }
}

// Returns the area's bytes whose homes are in the sets, in order.
pub fn Homes.bytes_at_home_in(self, sets: [SpanSet], area: Area) -> List<Span> {
  claim every offset: Int {
    (any run in result { run.has(offset) })
      == (area.span.has(offset) and @of(Byte { record: area.record, offset }).is_in_sets(sets))
  }

  @pieces_of(area).flat_map(piece => {
    sets[piece.home.record].runs_in(piece.home.span)
      .map(run => run.shifted(piece.span.start - piece.home.span.start))
  })
}
