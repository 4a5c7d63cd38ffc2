// These tests judge the printed report, and see nothing else that the program worked out. Most go
// by a random sample and the models, and the last few by the report's exact words.
import random
import ./main { analyze }
import ./model
import ./printed {
  bare_layouts, facts_of, numbers, read_bytes, read_cuts, read_layouts, read_places, section,
}
import ./samples { Place, Sample, expand, for_samples, number_name }
import ./stages { output_of }

fn report_on(sample: Sample) -> Text { output_of(sample.text, sample.new_width()) }

test "the places that are printed are just those that the number reaches" (seed: u32) {
  for_samples(seed, sample => {
    places = read_places(report_on(sample))
    expect Set.of(places.flat_map(place => facts_of(place, sample))) == model.reachable(sample)

    for place in places {
      printed.Bytes { record, start, end } = place.bytes
      fields = sample.records[record].filter(field => field.start < end and start < field.end)
      expect place.fields == fields.map(field => field.name).join(", ")
    }
  })
}

test "running a printed chain brings the number's bytes to its place" (seed: u32) {
  for_samples(seed, sample => {
    places = read_places(report_on(sample))
    Place { record, start, end, .. } = sample.number()
    expect places[0].bytes == printed.Bytes { record, start, end }

    for id, place in places {
      expect (place.contents == "the original") == (id == 0)
      expect place.chain_start < max(id, 1) and place.chain.size <= 6

      var at = place.chain_start
      for link in place.chain {
        expect link.from == at and link.text == sample.text.lines()[link.line - 1]
        operation = sample.operations.first_where(each => each.line == link.line)
          else panic("a chain names a line that isn't an operation")
        pairs = operation.byte_pairs()
        held = facts_of(places[at], sample)
        for to in facts_of(places[link.to], sample) {
          from = held.first_where(fact => fact.2 == to.2) else panic("a digit comes from nowhere")
          a = (from.0, from.1)
          b = (to.0, to.1)
          expect pairs.has((a, b)) or (operation.is_overlay and pairs.has((b, a)))
        }

        at = link.to
      }

      expect at == id
    }
  })
}

test "the printed positions and widths are those of the bytes laid out again" (seed: u32) {
  model.for_accepted_samples(seed, sample => {
    output = report_on(sample)
    facts = model.reachable(sample)
    cut = read_cuts(output)
    expect not model.in_use(sample, padding: cut).has_any(cut)
    expect not facts.any(fact => cut.has((fact.0, fact.1)))

    layouts = read_layouts(output)
    for record, fields in sample.records {
      is_changed = not model.whole_starts(sample, facts, record).is_empty()
      expect layouts.count(each => each.record == record) == Int(is_changed)

      layout = layouts.first_where(each => each.record == record) else continue
      offsets = model.new_offsets(sample, facts, cut, record)
      expect layout.length == (offsets.size - 1, offsets[offsets.size - 1])

      body = sample.named_places.first_where(place => place.text == "R{record}.BODY")
        else panic("each record has one")
      var items = fields.map(field => (copy field.name, field.start, field.end))
      items.insert(
        fields.count(field => field.start < body.start),
        ("group BODY", body.start, body.end),
      )
      expect layout.rows.size == items.size
      for i, (name, start, end) in items {
        row = layout.rows[i]
        expect row.name == name and row.position == (start + 1, offsets[start] + 1)
        expect row.width == (end - start, offsets[end] - offsets[start])
        expect row.given_up()
          .all(bytes => bytes.record == record and start <= bytes.start and bytes.end <= end)
      }
    }
  })
}

test "the first line and the layout both give the width that was asked for" (seed: u32) {
  model.for_accepted_samples(seed, sample => {
    output = report_on(sample)
    row = read_layouts(output)[0].rows.first_where(each => each.name == "F0")
      else panic("R0 always changes")
    before = sample.number().size()
    asked = before + sample.extra
    expect row.width == (before, asked)
    expect output.lines()[0] == "{number_name} grows from {before} to {asked} bytes."
  })
}

test "a refusal has just the places, and the overlaps with no copy between them" (seed: u32) {
  for_samples(seed, sample => {
    overlaps = model.overlaps(sample)
    if overlaps.is_empty() { return }

    facts = model.reachable(sample)
    width = sample.number().size()
    var expected = "Copies that overlap\n"
    for (record, first, second) in overlaps {
      if model.whole_starts(sample, facts, record).any(start => first < start < second) { continue }

      expected.add("  R{record}({first + 1}:{width}) and R{record}({second + 1}:{width})\n")
    }

    output = report_on(sample)
    parts = output.split_text("\n\n").list()
    expect parts.size == 3
    expect parts[0] == "{number_name} can't be widened, since copies of the number overlap."
    expect parts[1].starts_with("Where the number goes\n")
    expect parts[2] == expected
  })
}

test "a field's notes name a place for each number that ends in it" (seed: u32) {
  model.for_accepted_samples(seed, sample => {
    output = report_on(sample)
    facts = model.reachable(sample)
    places = read_places(output)
    width = sample.number().size()
    for layout in read_layouts(output) {
      starts = model.whole_starts(sample, facts, layout.record)
      for i, row in layout.rows.filter(row => not row.name.starts_with("group")) {
        field = sample.records[layout.record][i]
        held = starts.filter(start => field.start < start + width <= field.end)
        notes = row.notes.filter(note => note.starts_with("holds "))
        expect notes.size == held.size
        for j, note in notes {
          expect facts_of(places[numbers(note)[0] - 1], sample)
            .has((layout.record, held[j] + width - 1, width - 1))
          expect note.contains("the end of") == (held[j] < field.start)
        }
      }
    }
  })
}

test "just the named fields that share a number or give up bytes are printed" (seed: u32) {
  model.for_accepted_samples(seed, sample => {
    output = report_on(sample)
    facts = model.reachable(sample)
    width = sample.number().size()
    var expected = List<(Int, Int, Text)>()  // Each line, after its record and its offset.
    for record, fields in sample.records {
      for start in model.whole_starts(sample, facts, record) {
        shared = fields.filter(field => field.start < start + width and start < field.end)
        if shared.size < 2 or not shared.any(field => field.is_named) { continue }

        names = shared.map(field => field.name).join(", ")
        line = "R{record}({start + 1}:{width}) lies across {names}: choose which one grows"
        expected.push((record, start, line))
      }
    }

    for row in read_layouts(output).flat_map(layout => layout.rows) {
      if row.name == "filler" { continue }

      for bytes in row.given_up() {
        printed.Bytes { record, start, end } = bytes
        line = "R{record}.{row.name} gives up R{record}({start + 1}:{end - start})"
        expected.push((record, start, "{line}: check that those bytes are always blank"))
      }
    }

    expect section(output, "Fields that need attention").join("\n")
      == expected.sorted().map(item => item.2).join("\n")
  })
}

// Returns the whole numbers that have some of their bytes, but not all, in the place's first
// `size`.
fn split_numbers(
  sample: Sample,
  facts: Set<(Int, Int, Int)>,
  place: Place,
  size: Int,
) -> List<printed.Bytes> {
  width = sample.number().size()
  model.whole_starts(sample, facts, place.record)
    .filter(start => 0 < min(start + width, place.start + size) - max(start, place.start) < width)
    .map(start => printed.Bytes { record: place.record, start, end: start + width })
}

// Returns the whole numbers that the operation fills from bytes that aren't one.
fn fed_numbers(
  sample: Sample,
  facts: Set<(Int, Int, Int)>,
  operation: samples.SampleOperation,
) -> List<printed.Bytes> {
  sent = model.whole_starts(sample, facts, operation.source.record)
  received = model.whole_starts(sample, facts, operation.target.record)
  operation.byte_pairs()
    .filter(((from, to)) => received.has(to.1) and not sent.has(from.1))
    .map(((_, to)) => printed.Bytes {
      record: to.0,
      start: to.1,
      end: to.1 + sample.number().size(),
    })
}

// Takes the next line, which has to begin with `start` and then name one of the `choices`.
fn expect_next(edit lines: List<Str>, start: Str, choices: [printed.Bytes]) {
  line = lines.remove(0)
  expect line.starts_with(start) and choices.has(read_bytes(line.trim_prefix(start)))
}

// Returns the sides of the operation that are given up entirely.
fn lost_sides(operation: samples.SampleOperation, cut: Set<(Int, Int)>) -> List<printed.Bytes> {
  [operation.source, operation.target]
    .filter(
      side => cut.count(((record, at)) => record == side.record and side.start <= at < side.end)
        == side.size()
    )
    .map(side => printed.Bytes { record: side.record, start: side.start, end: side.end })
}

test "just the operations that split or feed a number, or lose a side, are printed" (seed: u32) {
  model.for_accepted_samples(seed, sample => {
    output = report_on(sample)
    facts = model.reachable(sample)
    cut = read_cuts(output)
    var lines = section(output, "Moves and overlays that need attention")
    for operation in sample.operations {
      carried = operation.byte_pairs().size
      written = if operation.is_overlay { carried } else { operation.target.size() }
      split = split_numbers(sample, facts, operation.source, carried)
        + split_numbers(sample, facts, operation.target, carried)
        + split_numbers(sample, facts, operation.target, written)
      fed = fed_numbers(sample, facts, operation)
      lost = lost_sides(operation, cut)
      start = "line {operation.line}: {sample.text.lines()[operation.line - 1]}"
      if not split.is_empty() {
        expect_next(edit lines, "{start}: covers only part of the number at ", split)
      } else if not fed.is_empty() {
        expect_next(edit lines, "{start}: fills the number at ", fed)
      } else if not lost.is_empty() {
        expect_next(edit lines, "{start}: names a group that shrinks to nothing, at ", lost)
      }
    }

    expect lines == []
  })
}

test "all that an unlisted operation names still has bytes in the printed layouts" (seed: u32) {
  model.for_accepted_samples(seed, sample => {
    output = report_on(sample)
    listed = section(output, "Moves and overlays that need attention").map(line => numbers(line)[0])
    for layout in read_layouts(output) {
      for row in layout.rows.filter(row => row.width.1 == 0) {
        name = "R{layout.record}.{row.name.trim_prefix("group ")}"
        for operation in sample.operations {
          if name == operation.source.text or name == operation.target.text {
            expect listed.has(operation.line)
          }
        }
      }
    }
  })
}

test "the slices and files that are printed have the right new bounds and lengths" (seed: u32) {
  model.for_accepted_samples(seed, sample => {
    output = report_on(sample)
    facts = model.reachable(sample)
    cut = read_cuts(output)

    var lines = section(output, "Slices that need attention")
    for slice in sample.slices {
      offsets = model.new_offsets(sample, facts, cut, slice.record)
      (name, some(bounds)) = slice.text.cut('(') else panic("a slice has bounds")
      base = offsets[slice.start + 1 - numbers(bounds)[0]]
      changed =
        "{name}({offsets[slice.start] - base + 1}:{offsets[slice.end] - offsets[slice.start]})"
      split = split_numbers(sample, facts, slice, slice.size())
      start = "line {slice.line}: {slice.text}"
      if not split.is_empty() {
        expect_next(edit lines, "{start} cuts the number at ", split)
      } else if changed != slice.text {
        expect lines.remove(0) == "{start} becomes {changed}"
      } else if facts.any(fact => fact.0 == slice.record and slice.start <= fact.1 < slice.end) {
        expect lines.remove(0) == "{start} stays where it is, but holds part of the number"
      }
    }

    expect lines == []

    lines = section(output, "Files that need attention")
    for record in 0..sample.records.size {
      size = sample.record_size(record)
      if not model.whole_starts(sample, facts, record).is_empty() {
        length = lines.remove(0)
          .trim_prefix("FILE{record}: convert to the new layout of R{record}, length ")
        expect printed.read_change(length)
          == (size, model.new_offsets(sample, facts, cut, record)[size])
      } else if facts.any(fact => fact.0 == record) {
        expect lines.remove(0)
          == "FILE{record}: R{record} keeps its layout, but holds part of the number"
      } else if model.longer_layout(sample, facts, record) is some(other) {
        expect lines.remove(0) == "FILE{record}: check whether R{other} is one of its layouts"
      }
    }

    expect lines == []
  })
}

test "reordering the moves and overlays changes no layout and no refusal" (seed: u32) {
  var rng = random.new(Int(seed))
  for_samples(seed, sample => {
    output = report_on(sample)
    shuffled = output_of(sample.shuffled_text(edit rng), sample.new_width())
    expect shuffled.lines()[0] == output.lines()[0]
    if output.contains("can't be widened") {
      expect section(shuffled, "Copies that overlap") == section(output, "Copies that overlap")
    } else {
      expect bare_layouts(shuffled) == bare_layouts(output)
      expect read_cuts(shuffled) == read_cuts(output)
    }
  })
}

// Any stage that went through a field a few bytes at a time would run out of steps here.
test "fields a trillion times as long give the same places, and are as quick" (seed: u32) {
  factor = 1_000_000_000_000
  for_samples(seed, sample => {
    width = sample.number().size() * factor + sample.extra
    long = read_places(output_of(sample.stretched_text(factor), width))
    expect long.map(place => place.bytes)
      == read_places(report_on(sample)).map(place => printed.Bytes {
        record: place.bytes.record,
        start: place.bytes.start * factor,
        end: place.bytes.end * factor,
      })
  })
}

test "a long chain refers to the chain before it" {
  var text = ""
  for i in 0..=7 { text.add("record R{i}\nX 1\nend\n") }
  for i in 0..7 { text.add("move R{i} to R{i + 1}\n") }

  output = analyze(text, "R0.X", 2)
  expect output.contains("[7] R6(1:1) in X: the whole number\n      [1] -> [2] by line 25")
  expect output.contains(
    "[8] R7(1:1) in X: the whole number\n      the chain of [7], and then\n"
      + "      [7] -> [8] by line 31: move R6 to R7\n"
  )
}

test "a layout shows its groups, and a number that lies across fields" {
  text = expand("A N:8; B K:1 G[ H[ X:3 ] Y:5 ] T[ Z:1 ]; move A to B.G")
  expect analyze(text, "A.N", 10).contains("""
      B, length 10 -> 12
        field    position  width
        K        1         1
        group G  2         8 -> 10
        group H  2         3
        X        2         3
        Y        5         5 -> 7   holds the end of [2]
        group T  10 -> 12  1
        Z        10 -> 12  1
    """)
}

test "a move that feeds the number, and a slice of a part of it, are listed" {
  text = expand("A N:8; IN X:8; B X:4; move IN to A; move A to B; slice B.X(4:1)")
  expect analyze(text, "A.N", 10).ends_with("""
    Moves and overlays that need attention
      line 1: move IN to A: fills the number at A(1:8) from bytes that aren't widened
      line 2: move A to B: covers only part of the number at A(1:8)

    Slices that need attention
      line 3: B.X(4:1) stays where it is, but holds part of the number

    Files that need attention
      none

    """)
}

test "an operation is listed if a group that it names shrinks to nothing" {
  // The move on line 2 is there to blank X.
  text = expand("A N:8 G[ filler:2 ]; B M:8 H[ filler:2 X:5 ]; move A.N to B.M; move A.G to B.H")

  expect section(analyze(text, "A.N", 10), "Moves and overlays that need attention")
    == ["line 2: move A.G to B.H: names a group that shrinks to nothing, at A(9:2)"]
  expect section(analyze(text, "A.N", 9), "Moves and overlays that need attention") == []
}

test "a buffer or a program is enough to bring both sections" {
  text = "record A\nN 8\nend\n{each("buffer W 1", "program P\nend")}"
  expect analyze(text, "A.N", 10)
    .ends_with("\nBuffers that need attention\n  none\n\nPrograms that need attention\n  none\n")
}
