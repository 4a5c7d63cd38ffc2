// Chooses the spare bytes that each record gives up, to make room for its longer numbers.
//
// A record can't choose alone. If a move lines up today, a byte that's cut from one side has to be
// cut from the other, or everything after it would land in the wrong place. So spare bytes are cut
// from all the records that such operations join them to, or from none.
//
// The records take turns, and no choice is undone. `Turn.make_room` has the rule for which bytes
// go.
import ./inventory { Area, Inventory, Operation, RecordId }
import ./operation_index { OperationIndex }
import ./routes { Byte, is_closed, lands_on }
import ./spans { Span, SpanSet }
import ./spare { Spare }
import ./trace { Trace, WholeCopy }

part proofs/cuts

// The operations that will still line up, which are all but those that split or feed a number. They
// join spare bytes only to spare ones.
data Joins {
  inventory: read Inventory,
  index: read OperationIndex,
  spare: read Spare,
  lines_up: [Bool],
}

// A run's record, and the offset of its first byte.
type RunStart = (RecordId, Size)

// Runs of `size` bytes that don't overlap, in order. No operation that lines up joins a byte of one
// to anything but the same byte of another.
data JoinedRuns { starts: List<RunStart>, size: Size }

// One record's share.
data Account {
  owed: Size,  // How much it would still grow.
  cuts: SpanSet = SpanSet(),
  decided: SpanSet = SpanSet(),  // The bytes that others have cut or kept, while it owed something.
}

// Returns the bytes to cut from each record. No record gets shorter.
pub fn choose_cuts(
  inventory: Inventory,
  index: OperationIndex,
  trace: Trace,
  spare: Spare,
  lines_up: [Bool],
  extra: Size,
) -> List<SpanSet> {
  proved require index.covers(inventory.operations, :both)
  proved require every operation in inventory.operations { spare.is_closed(operation) }

  // Nothing is cut but spare bytes.
  claim result.size == inventory.records.size and every byte: Byte {
    if byte.is_in_sets(result) { spare.has(byte) }
  }

  // An operation that lines up loses the same bytes from both sides.
  claim every id, operation in inventory.operations {
    if lines_up.get(id) == true { is_closed(result, operation) }
  }

  joins = Joins { inventory, index, spare, lines_up }
  var accounts = List.filled_by(inventory.records.size, record => Account {
    owed: extra * trace.copies[record].size,
  })

  for record in choosing_order(inventory) {
    if accounts[record].owed > 0 {
      take_turn(edit accounts, joins, record, trace.copies[record], extra)
    }
  }

  accounts.map(account => account.cuts)
}

// Short records choose first. They have the least choice, and those that hold them can follow. The
// uses of a buffer go by their programs' names, since their lines change if programs are reordered.
fn choosing_order(inventory: Inventory) -> List<RecordId> {
  var order = List.filled_by(inventory.records.size, record => RecordId(record))
  for buffer in inventory.buffers {
    for i, use in buffer.uses.sorted_by(each => inventory.programs[each.program].name) {
      order[buffer.first_record + i] = use.record
    }
  }

  order.sort_by_int(record => inventory.records[record].size)
  order
}

// The record makes room for each of its numbers, from the first to the last.
fn take_turn(
  edit accounts: [Account],
  joins: Joins,
  record: RecordId,
  copies: [WholeCopy],
  extra: Size,
) {
  proved require joins.is_sound(), are_sound(accounts, joins)
  claim are_sound(accounts, joins)

  var turn = Turn { record, candidates: undecided_spare(record, accounts[record].decided, joins) }
  for i, whole in copies {
    owed_later = extra * (copies.size - 1 - i)
    turn.make_room(edit accounts, joins, whole.span.end, extra, owed_later)
  }
}

// A record's candidates are its spare bytes that haven't been cut or kept yet. They're listed only
// for its own turn, since they may be in very many runs.
data Turn { record: RecordId, candidates: SpanSet }

fn undecided_spare(record: RecordId, decided: SpanSet, joins: Joins) -> SpanSet {
  claim every offset: Size {
    if result.has(offset) { joins.spare.has(Byte { record, offset }) }
  }

  var found = SpanSet()
  for span in decided.gaps_in(Span { start: 0, end: joins.inventory.records[record].size }) {
    for run in joins.spare.runs_in(Area { record, span }) { found.add(run) }
  }

  found
}

// Prefers the first runs after the number, which leave the number where it is, and then the last
// ones before it. Returns up to `count` of them, all from one side.
fn Turn.best_runs(self, number_end: Size, count: Size) -> [Span] {
  runs = @candidates.runs[..]
  after = runs[runs.partition_point(run => run.start < number_end)..]
  if after.is_empty() { runs.last_items(count) } else { after.first_items(count) }
}

// Goes through the best candidates until the record owes only what its later numbers add. Bytes are
// cut if every record that they're joined to still owes as many, and otherwise they're kept.
fn Turn.make_room(
  edit self,
  edit accounts: [Account],
  joins: Joins,
  number_end: Size,
  extra: Size,
  owed_later: Int,
) {
  proved require joins.is_sound(), @has_only_spare(joins), are_sound(accounts, joins)
  claim @has_only_spare(joins) and are_sound(accounts, joins)

  var lookahead = Lookahead { number_end, stride: extra }
  while accounts[@record].owed > owed_later {
    invariant @has_only_spare(joins) and are_sound(accounts, joins)

    Offer { joined, is_whole_run } = lookahead.next_offer(self, joins) else break
    size = min(joined.usable(accounts), accounts[@record].owed - owed_later)
    if size > 0 {
      @cut(edit accounts, joined, size, proof_only(joins))
    } else {
      @keep(edit accounts, joined)
      if is_whole_run { lookahead.keep_next_runs(edit self, edit accounts, joins) }
    }
  }
}

// Returns how many bytes of each run all their records can use.
fn JoinedRuns.usable(self, accounts: [Account]) -> Size {
  claim result <= @size

  var usable = @size
  for starts in @starts.chunks_by(start => start.0) {
    usable = min(usable, accounts[starts[0].0].owed / starts.size)
  }

  usable
}

// Cuts the first `size` bytes of each run.
fn Turn.cut(
  edit self,
  edit accounts: [Account],
  joined: JoinedRuns,
  size: Size,
  joins: ProofOnly<Joins>,
) {
  proved require are_sound(accounts, joins), size <= joined.size
  proved require joined.is_complete(joins), are_spare(joined.starts, joined.size, joins)
  claim are_sound(accounts, joins) and @shrank_from(old self)

  for done, (record, start) in joined.starts {
    invariant every byte: Byte {
      is_cut(byte, accounts)
        == (is_cut(byte, old accounts) or is_in_runs(byte, joined.starts[..done], size))
    }

    span = Span { start, end: start + size }
    accounts[record].cut(span)
    @mark_decided(edit accounts[record], Area { record, span })
  }
}

fn Account.cut(edit self, span: Span) {
  claim every offset: Size {
    @cuts.has(offset) == ((old @cuts).has(offset) or span.has(offset))
  }

  @cuts.add(span)
  @owed -= span.size()
}

// If one of the records can't use any of the runs, it never will, so nobody need try them again.
fn Turn.keep(edit self, edit accounts: [Account], joined: JoinedRuns) {
  claim have_same_cuts(accounts, old accounts) and @shrank_from(old self)

  for (record, start) in joined.starts {
    span = Span { start, end: start + joined.size }
    @mark_decided(edit accounts[record], Area { record, span })
  }
}

// `account` is that of the area's record. If that owes nothing, it won't look for candidates.
fn Turn.mark_decided(edit self, edit account: Account, area: Area) {
  claim account.cuts == old account.cuts and @shrank_from(old self)

  if area.record == @record {
    @candidates.remove(area.span)
  } else if account.owed > 0 {
    account.decided.add(area.span)
  }
}

// Saves time, by choosing how many of the candidates for one number to follow at once.
data Lookahead { number_end: Size, stride: Int }

// The start of the best run of candidates, or all of that run, and the runs that it's joined to.
data Offer { joined: JoinedRuns, is_whole_run: Bool }

// We look twice as far each time, so a long run that has to stay takes few offers. Looking at all
// of a run would find all the operations on it, again and again.
fn Lookahead.next_offer(edit self, turn: Turn, joins: Joins) -> Offer? {
  proved require joins.is_sound(), turn.has_only_spare(joins)
  claim if result is some(offer) {
    offer.joined.is_complete(joins) and are_spare(offer.joined.starts, offer.joined.size, joins)
  }

  [run] = turn.best_runs(@number_end, 1) else return none
  span = Span { start: run.start, end: min(run.end, run.start + @stride) }
  joined = joins.runs_joined_to(Area { record: turn.record, span })
  @stride = 2 * joined.size
  Offer { is_whole_run: joined.size == run.size(), joined }
}

// Keeps the runs that the record would try next, twice as many each time, while they all go the
// same ways and can't be used. One by one, each would be followed through every use of a buffer.
fn Lookahead.keep_next_runs(self, edit turn: Turn, edit accounts: [Account], joins: Joins) {
  proved require joins.is_sound()
  claim have_same_cuts(accounts, old accounts) and turn.shrank_from(old turn)

  var count: Size = 2
  while turn.best_runs(@number_end, count) is [first, .., last] {
    span = Span { start: first.start, end: last.end }
    joined = joins.runs_joined_to(Area { record: turn.record, span })
    if joined.size < span.size() or joined.usable(accounts) > 0 { return }

    turn.keep(edit accounts, joined)
    count *= 2
  }
}

// Follows the area's first byte, and keeps as many of the next bytes as go the same ways.
fn Joins.runs_joined_to(self, first: Area) -> JoinedRuns {
  proved require @is_sound()
  claim result.is_complete(self)
  claim if is_spare(first, self) { are_spare(result.starts, result.size, self) }

  var runs = GrowingRuns { size: first.span.size() }, found = List<Size>(), next: Size = 0
  runs.add((first.record, first.span.start))
  while next < runs.starts.size {
    // A run that has been followed stays so, though the runs get shorter.
    invariant next <= runs.starts.size
      and every i in 0..next { runs.has_followed_all(runs.starts[i], self) }
    invariant if is_spare(first, self) { are_spare(runs.starts, runs.size, self) }

    runs.follow_all(runs.starts[next], self, edit found)
    next += 1
  }

  proof followed_runs_are_complete(runs, self)

  // The runs can't overlap. If one began inside another, the operations that lead there would lead
  // on again by the same distance, without end.
  JoinedRuns { starts: runs.starts.sorted(), size: runs.size }
}

// Joined runs as they're being found: there are more of them, and shorter ones, as the search goes.
type GrowingRuns { starts: List<RunStart> = [], seen: Set<RunStart> = Set(), size: Size }
  claim every start in @seen { @starts.has(start) }

fn GrowingRuns.follow_all(edit self, run: RunStart, joins: Joins, edit found: List<Size>) {
  proved require joins.is_sound(), @starts.has(run)
  claim @grew_from(old self) and @has_followed_all(run, joins)
  claim if are_spare(old @starts, old @size, joins) { are_spare(@starts, @size, joins) }

  (record, start) = run
  joins.index.find(Area { record, span: Span { start, end: start + @size } }, edit found)
  for done, id in found {
    invariant every i in 0..done { @has_followed_operation(run, found[i], joins) }
    invariant if are_spare(old @starts, old @size, joins) { are_spare(@starts, @size, joins) }

    if not joins.lines_up[id] { continue }

    (source, target) = joins.inventory.operations[id].carried_areas()
    @follow(run, source, target, proof_only(joins))
    @follow(run, target, source, proof_only(joins))
  }
}

fn GrowingRuns.follow(edit self, run: RunStart, near: Area, far: Area, joins: ProofOnly<Joins>) {
  proved require @starts.has(run), keeps_spare(near, far, joins)
  claim @grew_from(old self) and @has_followed(run, near, far)
  claim if are_spare(old @starts, old @size, joins) { are_spare(@starts, @size, joins) }

  (record, start) = run
  if near.record != record or near.span.end <= start { return }

  if near.span.start > start {
    @size = min(@size, near.span.start - start)
  } else {
    @size = min(@size, near.span.end - start)
    proof spare_lands_on_spare(near, far, joins)
    @add((far.record, far.span.start + (start - near.span.start)))
  }
}

fn GrowingRuns.add(edit self, run: RunStart) {
  claim @grew_from(old self) and @starts.has(run)
  claim every other in @starts { (old @starts).has(other) or other == run }

  if @seen.add(run) { @starts.push(run) }
}
