// These tests judge what the printed report says of whole programs.
import random
import ./main { Failure, analyze }
import ./printed { bare_layouts, facts_of, numbers, read_cuts, read_layouts, read_places, section }
import ./program_model { for_reports, for_valid_samples, seen_in_a_run }
import ./program_samples { first_use, for_program_samples }
import ./samples { expand }

// This takes whatever is accepted, so it doesn't depend on what we think is a mistake.
test "when programs run their lines in order, the number goes only to printed places" (seed: u32) {
  var rng = random.new(Int(seed))
  for_program_samples(seed, sample => {
    report = sample.report() catch Failure(_) { return }
    printed_facts = Set.of(read_places(report).flat_map(place => facts_of(place, sample.layouts)))
    expect printed_facts.has_all(seen_in_a_run(sample, edit rng))
  })
}

test "a program is edited at its listed lines, or else rebuilt if it names a change" (seed: u32) {
  for_reports(seed, (sample, report) => {
    listed = (
      section(report, "Moves and overlays that need attention")
        + section(report, "Slices that need attention")
    ).map(line => numbers(line)[0])
    changed = read_layouts(report).map(layout => layout.record).filter(record => record < first_use)
    lengthened = section(report, "Buffers that need attention").map(line => line[..2])

    var lines = section(report, "Programs that need attention")
    for program in sample.blocks {
      name = program.name else continue
      edits =
        program.statements.filter(each => listed.has(each.line)).map(each => "line {each.line}")
      places = program.statements.flat_map(statement => statement.places)
      if not edits.is_empty() {
        expect lines.remove(0) == "{name}: edit at {edits.join(", ")}"
      } else if places.any(place => changed.has(place.record) or lengthened.has(place.text[..2])) {
        expect lines.remove(0) == "{name}: rebuild"
      }
    }

    expect lines == []
  })
}

test "a program that only clears a lengthened buffer is rebuilt" {
  text = expand("program P; move A to W; end; program Q; clear W; end; buffer W 8; A N:8")
  expect section(analyze(text, "A.N", 10), "Programs that need attention")
    == ["P: rebuild", "Q: rebuild"]
}

test "reordering programs and the moves outside them changes no layout or refusal" (seed: u32) {
  var rng = random.new(Int(seed))
  for_valid_samples(seed, sample => {
    report = sample.report()
    shuffled = sample.shuffled(edit rng).report()
    expect shuffled.lines()[0] == report.lines()[0]
    if report.starts_with("R0.F0 grows") {
      expect bare_layouts(shuffled).sorted_by(layout => layout.record)
        == bare_layouts(report).sorted_by(layout => layout.record)
      expect read_cuts(shuffled) == read_cuts(report)
    }
  })
}
