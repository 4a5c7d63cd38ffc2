// Chooses the spare bytes that each record gives up, to make room for its longer numbers.
//
// A record can't choose alone. If a move lines up today, a byte that's cut from one side has to be
// cut from the other, or everything after it would land in the wrong place. So spare bytes are cut
// from all the records that such operations join them to, or from none.
import ./inventory { Area, Inventory, RecordId }
import ./operation_index { OperationIndex }
import ./spans { Span, SpanSet }
import ./trace { Trace }

// The operations that will still line up, which are all but those that are listed for attention.
data Joins { inventory: read Inventory, index: read OperationIndex, lines_up: [Bool] }

// Runs of `size` bytes that don't overlap, each given by its record and start, in order. No
// operation that lines up joins a byte of one to anything but the same byte of another.
data JoinedRuns { starts: List<(RecordId, Size)>, size: Size }

// One record's share. `owed` is how much it would still grow, and `offered` has its spare bytes
// that haven't been decided yet.
data Account { owed: Size, offered: SpanSet, cuts: SpanSet }

spec fn Account.is_within(self, spare: SpanSet) -> Bool {
  @offered.is_within(spare) and @cuts.is_within(spare)
}

spec fn are_within(accounts: [Account], spare: [SpanSet]) -> Bool {
  accounts.size == spare.size and every i in 0..spare.size { accounts[i].is_within(spare[i]) }
}

// Returns the bytes to cut from each record. No record gets shorter.
pub fn choose_cuts(
  inventory: Inventory,
  index: OperationIndex,
  trace: Trace,
  spare: [SpanSet],
  lines_up: [Bool],
  extra: Size,
) -> List<SpanSet> {
  // Nothing is cut but spare bytes.
  claim result.size == spare.size and every i in 0..spare.size { result[i].is_within(spare[i]) }

  joins = Joins { inventory, index, lines_up }
  var accounts = List.filled_by(spare.size, record => Account {
    owed: extra * trace.copies[record].size,
    offered: spare[record],
    cuts: SpanSet(),
  })

  // Short records choose first. They have the least choice, and those that hold them can follow.
  var order = List.filled_by(spare.size, record => record)
  order.sort_by_int(record => inventory.records[record].size)
  for record in order {
    copies = trace.copies[record]
    for i, whole in copies {
      owed_later = extra * (copies.size - 1 - i)
      while accounts[record].owed > owed_later {
        run = best_run(accounts[record].offered.runs, whole.span.end) else break
        end = min(run.end, run.start + (accounts[record].owed - owed_later))
        wanted = Area { record, span: Span { start: run.start, end } }
        decide(edit accounts, joins.runs_joined_to(wanted), proof_only(spare))
      }
    }
  }

  accounts.map(account => account.cuts)
}

// Prefers the first run after the number, which leaves the number where it is, and then the last
// one before it.
fn best_run(runs: [Span], number_end: Size) -> Span? {
  runs.get(runs.partition_point(run => run.start < number_end)) else runs.last()
}

// Cuts as much of the runs as all their records can use. If one of them can't use any, it never
// will, so the runs are withdrawn.
fn decide(edit accounts: [Account], joined: JoinedRuns, spare: ProofOnly<[SpanSet]>) {
  proved require are_within(accounts, spare)
  claim are_within(accounts, spare)

  var usable = joined.size
  for starts in joined.starts.chunks_by(start => start.0) {
    usable = min(usable, accounts[starts[0].0].owed / starts.size)
  }

  for (record, start) in joined.starts {
    if usable == 0 {
      accounts[record].offered.remove(Span { start, end: start + joined.size })
    } else {
      accounts[record].cut(Span { start, end: start + usable })
    }
  }
}

fn Account.cut(edit self, span: Span) {
  claim @offered.is_within(old @offered)
  claim every offset: Size {
    if @cuts.has(offset) { (old @cuts).has(offset) or (old @offered).has(offset) }
  }

  @offered.move_to(edit @cuts, span)
  @owed -= span.size()
}

// Follows the area's first byte, and keeps as many of the next bytes as go the same ways.
fn Joins.runs_joined_to(self, first: Area) -> JoinedRuns {
  var starts: List<(RecordId, Size)> = [(first.record, first.span.start)]
  var seen = Set.of(starts), size = first.span.size(), found = List<Size>(), next = 0
  while starts.get(next) is some((record, start)) {
    next += 1
    @index.find(Area { record, span: Span { start, end: start + size } }, edit found)
    for id in found {
      if not @lines_up[id] { continue }

      (source, target) = @inventory.operations[id].carried_areas()
      for (near, far) in [(source, target), (target, source)] {
        if near.record != record or near.span.end <= start { continue }

        if near.span.start > start {
          size = min(size, near.span.start - start)
        } else {
          size = min(size, near.span.end - start)
          joined: (RecordId, Size) = (far.record, far.span.start + (start - near.span.start))
          if seen.add(joined) { starts.push(joined) }
        }
      }
    }
  }

  // The runs can't overlap. If one began inside another, the operations that lead there would lead
  // on again by the same distance, without end.
  starts.sort()
  JoinedRuns { starts, size }
}
