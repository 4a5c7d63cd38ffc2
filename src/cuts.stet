// Chooses the spare bytes that each record gives up, to make room for its longer numbers.
//
// A record can't choose alone. If a move lines up today, a byte that's cut from one side has to be
// cut from the other, or everything after it would land in the wrong place. So spare bytes are cut
// from all the records that such operations join them to, or from none.
import ./inventory { Area, Inventory, Operation, RecordId }
import ./operation_index { OperationIndex }
import ./routes { Byte, is_closed, lands_on }
import ./spans { Span, SpanSet }
import ./spare { Spare }
import ./trace { Trace }

part proofs/cuts

// The operations that will still line up, which are all but those that split or feed a number.
data Joins { inventory: read Inventory, index: read OperationIndex, lines_up: [Bool] }

// A run's record, and the offset of its first byte.
type RunStart = (RecordId, Size)

// Runs of `size` bytes that don't overlap, in order. No operation that lines up joins a byte of one
// to anything but the same byte of another.
data JoinedRuns { starts: List<RunStart>, size: Size }

// One record's share. `owed` is how much it would still grow, and `offered` has its bytes that
// haven't been decided yet. It's narrowed to the spare ones only for the record's own turn, since
// they may be in very many runs.
data Account { owed: Size, offered: SpanSet, cuts: SpanSet }

// Returns the bytes to cut from each record. No record gets shorter.
pub fn choose_cuts(
  inventory: Inventory,
  index: OperationIndex,
  trace: Trace,
  spare: Spare,
  lines_up: [Bool],
  extra: Size,
) -> List<SpanSet> {
  proved require index.covers(inventory.operations, :both)
  proved require every operation in inventory.operations { spare.is_closed(operation) }

  // Nothing is cut but spare bytes.
  claim result.size == inventory.records.size and every byte: Byte {
    if byte.is_in_sets(result) { spare.has(byte) }
  }

  // An operation that lines up loses the same bytes from both sides.
  claim every id, operation in inventory.operations {
    if lines_up.get(id) == true { is_closed(result, operation) }
  }

  joins = Joins { inventory, index, lines_up }
  var accounts = List.filled_by(inventory.records.size, record => Account {
    owed: extra * trace.copies[record].size,
    offered: SpanSet().complement(),
    cuts: SpanSet(),
  })

  for record in choosing_order(inventory) {
    invariant are_within(accounts, spare) and are_in_step(accounts, joins)

    if accounts[record].owed == 0 { continue }

    accounts[record].offered = spare_among(accounts[record].offered, record, spare)
    copies = trace.copies[record]
    for i, whole in copies {
      owed_later = extra * (copies.size - 1 - i)

      // We look twice as far each time, so a long run that has to stay takes few turns. Looking at
      // all of a run would find all the operations on it, again and again.
      var stride: Int = extra
      while accounts[record].owed > owed_later {
        [run] = best_runs(accounts[record].offered.runs, whole.span.end, 1) else break
        span = Span { start: run.start, end: min(run.end, run.start + stride) }
        joined = joins.runs_joined_to(Area { record, span })
        size = min(joined.usable(accounts), accounts[record].owed - owed_later)
        if size > 0 {
          cut_all(edit accounts, joined, size, spare, proof_only(joins))
        } else {
          withdraw(edit accounts, joined)
          if joined.size == run.size() {
            withdraw_next_runs(edit accounts, joins, record, whole.span.end)
          }
        }

        stride = 2 * joined.size
      }
    }

    accounts[record].offered = SpanSet()
  }

  accounts.map(account => account.cuts)
}

fn spare_among(bytes: SpanSet, record: RecordId, spare: Spare) -> SpanSet {
  var found = SpanSet()
  for span in bytes.runs {
    for run in spare.runs_in(Area { record, span }) { found.add(run) }
  }

  found
}

// Short records choose first. They have the least choice, and those that hold them can follow. The
// uses of a buffer go by their programs' names, since their lines change if programs are reordered.
fn choosing_order(inventory: Inventory) -> List<RecordId> {
  var order = List.filled_by(inventory.records.size, record => RecordId(record))
  for buffer in inventory.buffers {
    for i, use in buffer.uses.sorted_by(each => inventory.programs[each.program].name) {
      order[buffer.first_record + i] = use.record
    }
  }

  order.sort_by_int(record => inventory.records[record].size)
  order
}

// Prefers the first runs after the number, which leave the number where it is, and then the last
// ones before it. Returns up to `count` of them, all from one side.
fn best_runs(runs: [Span], number_end: Size, count: Size) -> [Span] {
  after = runs[runs.partition_point(run => run.start < number_end)..]
  if after.is_empty() { runs.last_items(count) } else { after.first_items(count) }
}

// Returns how many bytes of each run all their records can use.
fn JoinedRuns.usable(self, accounts: [Account]) -> Size {
  claim result <= @size

  var usable = @size
  for starts in @starts.chunks_by(start => start.0) {
    usable = min(usable, accounts[starts[0].0].owed / starts.size)
  }

  usable
}

// If one of the records can't use any of the runs, it never will.
fn withdraw(edit accounts: [Account], joined: JoinedRuns) {
  claim have_same_cuts(accounts, old accounts)

  for (record, start) in joined.starts {
    accounts[record].offered.remove(Span { start, end: start + joined.size })
  }
}

// Withdraws the runs that the record would try next, twice as many each time, while they all go the
// same ways and can't be used. One by one, each would be followed through every use of a buffer.
fn withdraw_next_runs(edit accounts: [Account], joins: Joins, record: RecordId, number_end: Size) {
  proved require joins.index.covers(joins.inventory.operations, :both)
  claim have_same_cuts(accounts, old accounts)

  var count: Size = 2
  while best_runs(accounts[record].offered.runs, number_end, count) is [first, .., last] {
    span = Span { start: first.start, end: last.end }
    joined = joins.runs_joined_to(Area { record, span })
    if joined.size < span.size() or joined.usable(accounts) > 0 { return }

    withdraw(edit accounts, joined)
    count *= 2
  }
}

// Cuts the first `size` bytes of each run.
fn cut_all(
  edit accounts: [Account],
  joined: JoinedRuns,
  size: Size,
  spare: Spare,
  joins: ProofOnly<Joins>,
) {
  proved require are_within(accounts, spare), are_in_step(accounts, joins)
  proved require joined.is_complete(joins), size <= joined.size
  proved require every operation in joins.inventory.operations { spare.is_closed(operation) }
  claim are_within(accounts, spare) and are_in_step(accounts, joins)

  for done, (record, start) in joined.starts {
    invariant every byte: Byte {
      is_cut(byte, accounts)
        == (is_cut(byte, old accounts)
          or (spare.has(byte) and is_in_runs(byte, joined.starts[..done], size)))
    }

    accounts[record].cut(Area { record, span: Span { start, end: start + size } }, spare)
  }
}

fn Account.cut(edit self, area: Area, spare: Spare) {
  claim every offset: Size {
    @cuts.has(offset)
      == ((old @cuts).has(offset)
        or (area.span.has(offset) and spare.has(Byte { record: area.record, offset })))
  }

  for run in spare.runs_in(area) { @cuts.add(run) }
  @offered.remove(area.span)
  @owed -= area.span.size()
}

// Follows the area's first byte, and keeps as many of the next bytes as go the same ways.
fn Joins.runs_joined_to(self, first: Area) -> JoinedRuns {
  proved require @index.covers(@inventory.operations, :both)
  claim result.is_complete(self)

  var runs = GrowingRuns { size: first.span.size() }, found = List<Size>(), next: Size = 0
  runs.add((first.record, first.span.start))
  while next < runs.starts.size {
    // A run that has been followed stays so, though the runs get shorter.
    invariant next <= runs.starts.size
      and every i in 0..next { runs.has_followed_all(runs.starts[i], self) }

    runs.follow_all(runs.starts[next], self, edit found)
    next += 1
  }

  proof followed_runs_are_complete(runs, self)

  // The runs can't overlap. If one began inside another, the operations that lead there would lead
  // on again by the same distance, without end.
  JoinedRuns { starts: runs.starts.sorted(), size: runs.size }
}

// Joined runs as they're being found: there are more of them, and shorter ones, as the search goes.
type GrowingRuns { starts: List<RunStart> = [], seen: Set<RunStart> = Set(), size: Size }
  claim every start in @seen { @starts.has(start) }

fn GrowingRuns.follow_all(edit self, run: RunStart, joins: Joins, edit found: List<Size>) {
  proved require joins.index.covers(joins.inventory.operations, :both)
  claim @grew_from(old self) and @has_followed_all(run, joins)

  (record, start) = run
  joins.index.find(Area { record, span: Span { start, end: start + @size } }, edit found)
  for done, id in found {
    invariant every i in 0..done { @has_followed_operation(run, found[i], joins) }

    if not joins.lines_up[id] { continue }

    (source, target) = joins.inventory.operations[id].carried_areas()
    @follow(run, source, target)
    @follow(run, target, source)
  }
}

fn GrowingRuns.follow(edit self, run: RunStart, near: Area, far: Area) {
  claim @grew_from(old self) and @has_followed(run, near, far)

  (record, start) = run
  if near.record != record or near.span.end <= start { return }

  if near.span.start > start {
    @size = min(@size, near.span.start - start)
  } else {
    @size = min(@size, near.span.end - start)
    @add((far.record, far.span.start + (start - near.span.start)))
  }
}

fn GrowingRuns.add(edit self, run: RunStart) {
  claim @grew_from(old self) and @starts.has(run)

  if @seen.add(run) { @starts.push(run) }
}
