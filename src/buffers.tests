// These tests judge what the printed report says of buffers and their uses.
import ./main { analyze }
import ./printed { numbers, read_layouts, read_places, section }
import ./program_model { for_reports, for_valid_samples }
import ./program_samples { DrawnUse, ProgramSample, first_use }
import ./samples { Place, expand }

// Quoted statements and slices keep a buffer's name as it's written, so lines that quote one are
// compared by that name.
fn with_buffer_names(report: Str, sample: ProgramSample) -> List<Text> {
  report.lines().map(line => {
    var text = copy line
    if line.contains("line ") {
      for use in sample.uses { text = text.replace("R{use.record()}", "W{use.buffer}") }
    }

    text
  })
}

// Leaves out what only a buffer or a program can bring about.
fn without_buffer_findings(report: Str) -> Text {
  lines = report.cut_text("\nBuffers that need attention").0.lines()
  rest = lines.filter(line => not line.contains("would no longer be cut")).join("\n")
  rest.replace("attention\n\n", "attention\n  none\n\n")
}

test "each use gets the answer that a record declared by hand would" (seed: u32) {
  for_valid_samples(seed, sample => {
    found = with_buffer_names(without_buffer_findings(sample.report()), sample)
    by_hand = with_buffer_names(sample.report_by_hand(), sample)

    // Only a record can be one of a file's layouts, so we leave out the files where that differs.
    files = by_hand
      .filter(line => line.contains(": check whether") and numbers(line)[1] >= first_use)
      .map(line => "{line.cut(':').0}: check whether")
    expect found.filter(line => not files.any(file => line.starts_with(file)))
      == by_hand.filter(line => not files.any(file => line.starts_with(file)))
  })
}

// Counts the bytes that a place keeps and gains, by the notes in the printed layouts.
fn new_size(place: Place, sample: ProgramSample, report: Str) -> Int {
  places = read_places(report)
  var size = place.size()
  for layout in read_layouts(report).filter(each => each.record == place.record) {
    for note in layout.rows.flat_map(row => row.notes) {
      if note.starts_with("holds") {
        end = places[numbers(note)[0] - 1].bytes.end
        if place.start < end <= place.end { size += sample.layouts.extra }
      } else {
        cut = printed.read_bytes(note)
        size -= max(0, min(cut.end, place.end) - max(cut.start, place.start))
      }
    }
  }

  size
}

fn use_length(use: DrawnUse, sample: ProgramSample, layouts: [printed.Layout]) -> Int {
  layouts.first_where(each => each.record == use.record())?.length.1
    else sample.buffer_sizes[use.buffer]
}

fn buffer_length(buffer: Int, sample: ProgramSample, layouts: [printed.Layout]) -> Int {
  uses = sample.uses.filter(use => use.buffer == buffer)
  uses.map(use => use_length(use, sample, layouts)).max() else sample.buffer_sizes[buffer]
}

test "a buffer is lengthened to its longest use, and the first such use is named" (seed: u32) {
  for_reports(seed, (sample, report) => {
    layouts = read_layouts(report)
    var lines = section(report, "Buffers that need attention")
    for buffer, size in sample.buffer_sizes {
      length = buffer_length(buffer, sample, layouts)
      if length == size { continue }

      first = sample.uses.filter(
        use => use.buffer == buffer and use_length(use, sample, layouts) == length
      )[0]
      expect lines.remove(0)
        == "W{buffer}: lengthen from {size} to {length} bytes, for R{first.record()}"
    }

    expect lines == []
  })
}

test "just the moves that a longer buffer would no longer cut are listed for it" (seed: u32) {
  for_reports(seed, (sample, report) => {
    title = "Moves and overlays that need attention"
    by_hand = sample.report_by_hand()
    has_other_reason = Set.of(section(by_hand, title).map(line => numbers(line)[0]))
    layouts = read_layouts(report)
    var lines = section(report, title).filter(line => line.contains("would no longer"))
    for move in sample.blocks.flat_map(block => block.statements) {
      if move.verb is not :move or has_other_reason.has(move.line) { continue }

      use = sample.uses.first_where(each => each.line == move.line) else continue
      length = use_length(use, sample, layouts)
      if buffer_length(use.buffer, sample, layouts) > length
          and new_size(move.places[0], sample, report) > length {
        expect lines.remove(0)
          == "line {move.line}: {move.text().trim()}: would no longer be cut at {length} bytes"
      }
    }

    expect lines == []
  })
}

// Widens A.N to 10 bytes. The program's lines begin on line 2.
fn listed_moves(program: Str) -> List<Text> {
  declarations = "buffer W 12; buffer X 12; A N:8 K:4; TWO N:8 M:8; NOTE T:20; SHORT T:12"
  report = analyze(expand("program P; {program}; end; {declarations}"), "A.N", 10)
  section(report, "Moves and overlays that need attention").map(line => copy line)
}

test "a use that needs all of the new length still cuts a longer source" {
  expect listed_moves("move A.N to TWO.N; move TWO to W") == []
}

test "a use that grows less than its buffer is cut at its own new length" {
  // The first use gets the one-byte number twice, and the second gets it once.
  text =
    expand("buffer W 3; program P; move A.N to W; move A to W(2:2); move A to W; end; A N:1 K:5")
  expect analyze(text, "A.N", 3)
    .contains("line 5: move A to W: would no longer be cut at 5 bytes\n")
}

test "a source that's a use counts by its own new length, and not by its buffer's" {
  expect listed_moves("move A to W; move A to X; move SHORT to W; move W to X") == []
}

test "a move isn't listed for a longer buffer if it's to a slice, or has another reason" {
  expect listed_moves("move A to W; clear W; move NOTE to W(1:12)") == []
  expect listed_moves("move A to W; move A.N to TWO.M; move TWO to W")
    == ["line 4: move TWO to W: covers only part of the number at TWO(9:8)"]
}

test "two uses that want one record's filler choose by their programs' names" {
  // A can give up either filler but not both, so one of the uses has to grow.
  first = "program FIRST; move A to W; end"
  second = "program SECOND; move A.G to W; end"
  programs = each("{first}; {second}", "{second}; {first}")
  report = analyze(expand("{programs}; buffer W 10; A filler:2 G[ N:8 filler:2 ]"), "A.N", 10)
  expect report.contains("gives up spare A(1:2)") and not report.contains("A(11:2)")
}
