import ./model
import ./samples { for_samples, number_name }
import ./stages { plan_sample, trace_text }

// Returns the new widths of each record's fields.
fn new_widths(text: Str, name: Str, extra: Size) -> List<List<Int>> {
  traced = trace_text(text, name)
  resizes = traced.resizes(extra)
  List.filled_by(
    resizes.size,
    id => traced.inventory.records[id].fields.map(field => Int(resizes[id].new_size(field.span))),
  )
}

// Writes "A N:8 filler:2; move A to B" out as an inventory, and widens A.N by 2.
fn widths_of(short: Str) -> List<List<Int>> { new_widths(samples.expand(short), "A.N", 2) }

test "a field that holds the number grows, and its neighbors don't" {
  expect widths_of("A K:1 N:8 X:5; B K:1 M:8 Y:5; move A to B") == [[1, 10, 5], [1, 10, 5]]
  expect widths_of("A N:8 X:8; B M:8; move A.X to B.M") == [[10, 8], [8]]
}

test "a field that holds two numbers grows twice" {
  expect widths_of("A N:8; B P:8 Q:8; C ALL:16; move A to B.P; move A to B.Q; move B to C")
    == [[10], [10, 10], [20]]
}

test "a part of the number widens nothing, and a split number widens its last field" {
  expect widths_of("A N:8; B X:7; move A to B") == [[10], [7]]
  expect widths_of("A N:8; B X:1; move A(8:1) to B") == [[10], [1]]
  expect widths_of("A N:8; B X:3 Y:5; overlay B on A") == [[10], [3, 7]]
}

test "copies that overlap in filler each get new bytes, and parts of the number get none" {
  expect widths_of("A N:8; W K:1 filler:9; move A to W(1:8); move A to W(3:8)") == [[10], [1, 13]]
  expect widths_of("A N:8; B X:9; move A to B(1:8); move A to B(3:7)") == [[10], [11]]
}

test "a record that would be too long is refused" {
  expect widths_of("A N:8 X:72057594037927926") == [[10, 72057594037927926]]
  expect widths_of("A N:8 X:72057594037927927") fails TooLong { record: "A" }
}

test "the number gets just the width that was asked for, unless its copies overlap" (seed: u32) {
  for_samples(seed, sample => {
    if model.overlaps(sample).is_empty() {
      field = sample.records[0].count(each => each.start < sample.number().start)
      expect new_widths(sample.text, number_name, sample.extra)[0][field]
        == sample.number().size() + sample.extra
    } else {
      expect new_widths(sample.text, number_name, sample.extra) fails Overlapping { .. }
    }
  })
}

test "a named field grows just by the numbers that end in it, less any padding" (seed: u32) {
  model.for_accepted_samples(seed, sample => {
    widths = new_widths(sample.text, number_name, sample.extra)
    facts = model.reachable(sample)
    padding = model.padding(sample)
    for record, fields in sample.records {
      ends = model.whole_starts(sample, facts, record).map(start => start + sample.number().size())
      for i, field in fields {
        if not field.is_named { continue }
        room = sample.extra * ends.count(end => field.start < end <= field.end)
        blanks = padding.count(byte => byte.0 == record and field.start <= byte.1 < field.end)
        growth = widths[record][i] - (field.end - field.start)
        expect 0 <= growth and room - blanks <= growth <= room
      }
    }
  })
}

test "spare filler makes room: first after the number, and then before it" {
  expect widths_of("A filler:4 N:8 X:5 filler:4 Y:1 filler:4") == [[4, 10, 5, 2, 1, 4]]
  expect widths_of("A filler:4 K:1 filler:4 N:8 X:5 filler:1") == [[4, 1, 3, 10, 5, 0]]
  expect widths_of("A N:8 filler:1") == [[10, 0]]
}

test "each of two numbers uses the filler next to it" {
  expect widths_of("A N:8 filler:9 X:1 M:8 filler:9; move A.N to A.M") == [[10, 7, 1, 10, 7]]
}

test "filler that carries data is left alone" {
  expect widths_of("A N:8 filler:4; B M:8 X:4; move A to B") == [[10, 4], [10, 4]]
  expect widths_of("A N:8 filler:4; B M:8 X:3 filler:1; move A to B") == [[10, 3], [10, 3, 0]]
  expect widths_of("A N:8; B filler:8; move A to B") == [[10], [10]]
}

test "a buffer gives up the same bytes as the record that it carries" {
  expect widths_of("W filler:99; A filler:4 N:8; C filler:4 M:8; move A to W; move W to C")
    == [[99], [2, 10], [2, 10]]
}

test "filler stays if cutting it would break a move to a record that doesn't change" {
  expect widths_of("A N:8 G[ X:1 filler:4 Y:1 ] filler:1; B X:1 filler:4 Y:1; move A.G to B")
    == [[10, 1, 4, 1, 0], [1, 4, 1]]
}

test "filler that has to stay is passed over quickly, however long it is" {
  expect widths_of(
    "A N:8 G[ filler:1000000000000 ] filler:3; B filler:1000000000000; move A.G to B"
  ) == [[10, 1000000000000, 1], [1000000000000]]
}

test "many fillers that have to stay hide none that can go, on either side of the number" {
  count = each(1..9)
  fields = List.filled_by(count, i => "filler:2 X{i}:1").join(" ")
  kept = List.filled(count, [2, 1]).flat_map(pair => copy pair[..])
  tied = "B {fields}; move A.G to B"
  expect widths_of("A N:8 G[ {fields} ] filler:1 Y:1 filler:3; {tied}")[0]
    == [10] + kept + [0, 1, 2]
  expect widths_of("A filler:3 Y:1 filler:1 Z:1 G[ {fields} ] N:8; {tied}")[0]
    == [2, 1, 0, 1] + kept + [10]
}

test "filler is still used if the move has to be rewritten anyway" {
  expect widths_of("A N:8 filler:4 X:1; IN N:8 filler:4 X:1; move IN to A")
    == [[10, 2, 1], [8, 4, 1]]
}

test "no byte in use is cut, and no record gets shorter" (seed: u32) {
  model.for_accepted_samples(seed, sample => {
    used = model.in_use(sample, model.padding(sample))
    for record, resize in plan_sample(sample) {
      size = sample.record_size(record)
      expect resize.moved(size) >= size
      for offset in 0..size {
        if resize.cuts.runs.any(cut => cut.has(offset)) { expect not used.has((record, offset)) }
      }

      // A record that no operation ties to another grows only when its spare bytes run out.
      if sample.operations.all(
        each => record != each.source.record and record != each.target.record
      ) {
        spare = size - used.count(byte => byte.0 == record)
        expect resize.moved(size) == size + max(0, sample.extra * resize.gaps.size - spare)
      }
    }
  })
}

test "a field that pads the number with blanks grows only by what it lacks" {
  expect widths_of("A N:8; B X:12; move A to B") == [[10], [12]]
  expect widths_of("A N:8; B X:9; move A to B") == [[10], [10]]
  expect widths_of("A N:8; B X:8 Y:4; move A to B") == [[10], [10, 4]]
  expect widths_of(
    "A N:8; B X:12 Y:1; W filler:13; C X:12 Y:1; move A to B.X; move B to W; overlay C on W"
  ) == [[10], [12, 1], [13], [12, 1]]
}

test "a field that's wide enough still grows if filler is given up instead" {
  expect widths_of(
    "A N:8; OUT filler:2 REF:12; KEY filler:2 ID:8; move A to OUT.REF; move OUT to KEY"
  ) == [[10], [0, 14], [0, 10]]
}

test "blanks count whichever chain leaves them" {
  moves = each("move A to B; move A.N to B.X", "move A.N to B.X; move A to B")
  expect widths_of("A N:8 filler:4; B X:12; {moves}") == [[10, 2], [12]]

  // They reach B after the number has gone on from there.
  expect widths_of(
    "A N:8 filler:4; B X:12; C X:12; P N:8; Q N:8; move A to B; move B to C; "
      + "move A.N to P; move P to Q; move Q to B"
  ) == [[10, 2], [12], [12], [10], [10]]

  // They come back to the original, and go on from there.
  expect widths_of("A N:8 filler:4; B X:12; P N:8; move A to B; move A.N to P; move P to A")
    == [[10, 2], [12], [10]]
}

test "a longer field still grows if its other bytes may be in use" {
  expect widths_of("A N:8; B X:12; move A to B(1:8)") == [[10], [14]]
  expect widths_of("A N:8; B X:12; overlay A on B") == [[10], [14]]
  expect widths_of("A N:8 K:4; B X:12; move A to B") == [[10, 4], [14]]
  expect widths_of("A N:8; B X:12; move A to B; slice B(9:4)") == [[10], [14]]
  expect widths_of("A N:8; B X:12; C P:8 Q:4; move A to B; overlay C on B") == [[10], [14], [10, 4]]
}

test "a move that ends inside some filler ties only the bytes that it carries" {
  expect widths_of("A G[ N:8 filler:1 ] filler:1; B M:8 filler:1 X:1 filler:4; move A.G to B")
    == [[10, 0, 0], [10, 0, 1, 3]]
}

test "filler that's shifted onto itself is cut whole or not at all" {
  text = samples.expand("A N:8 H[ filler:1 G[ filler:3 ] ] X:1; move A.H to A.G")
  expect new_widths(text, "A.N", 3) == [[11, 1, 3, 1]]
  expect new_widths(text, "A.N", 8) == [[16, 0, 0, 1]]
}

test "blanks that land on the number's own bytes aren't spare" {
  expect widths_of(
    "A filler:6 N:8 NAME:20 filler:6; AREA filler:40; move A.N to AREA; move AREA to A"
  ) fails Overlapping { .. }

  // Here the copies only touch, and the second lies on the blanks of the first.
  expect widths_of(
    "A N:8; W filler:8 G[ filler:8 ]; B X:16; move A to W; move A to W.G; move W to B"
  ) == [[10], [10, 10], [20]]
}

// This has no exception for blanks, so it can't share a mistake in the program's.
test "no byte that the number can reach is cut" (seed: u32) {
  model.for_accepted_samples(seed, sample => {
    resizes = plan_sample(sample)
    for (record, offset, _) in model.reachable(sample) {
      expect not resizes[record].cuts.runs.any(cut => cut.has(offset))
    }
  })
}

test "blanks aren't spare if a listed operation carries them, or a copy of them" {
  // The number ends inside NAME, and all 20 bytes of NAME go through W's filler.
  expect widths_of(
    "A N:8; B K:6 NAME:20; W M:8 G[ filler:20 ]; move A to B; move A to W.M; move B.NAME to W.G"
  ) == [[10], [6, 22], [10, 20]]
  expect widths_of("A N:8 G[ filler:12 ]; B X:12; move A.N to B; move A.G to B") == [[10, 12], [14]]

  copied = "A N:8 H[ filler:8 ]; B X:12; C filler:4 G[ filler:8 ]; move A.N to B; move B to C"
  expect widths_of(copied) == [[10, 6], [12], [4, 8]]
  expect widths_of("{copied}; move C.G to A.H") == [[10, 8], [14], [4, 10]]
}

// This has no exception for blanks either: it looks at what the named fields have left.
test "no byte that a named field keeps, or that a slice has, is joined to a cut one" (seed: u32) {
  model.for_accepted_samples(seed, sample => {
    var cut = Set<(Int, Int)>()
    for record, resize in plan_sample(sample) {
      for span in resize.cuts.runs {
        for offset in span.start..span.end { cut.add((record, offset)) }
      }
    }

    expect not model.in_use(sample, padding: cut).has_any(cut)
  })
}
