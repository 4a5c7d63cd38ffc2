// These tests judge the printed report on inventories with buffers and programs.
import random
import ./main { Failure }
import ./printed { facts_of, read_places }
import ./program_model { for_valid_samples }
import ./program_samples { ProgramSample, for_program_samples }

// Quoted statements and slices keep a buffer's name as it's written, so lines that quote one are
// compared by that name.
fn with_buffer_names(report: Str, sample: ProgramSample) -> List<Text> {
  report.lines().map(line => {
    var text = copy line
    if line.contains("line ") {
      for use in sample.uses { text = text.replace("R{use.record()}", "W{use.buffer}") }
    }

    text
  })
}

test "each use gets the answer that a record declared by hand would" (seed: u32) {
  for_valid_samples(seed, sample => {
    expect with_buffer_names(sample.report(), sample)
      == with_buffer_names(sample.output_of(sample.text_by_hand()), sample)
  })
}

test "a view is refused at the first line that names it with none of its uses current" (seed: u32) {
  for_program_samples(seed, sample => {
    message = sample.report() catch Failure(failure) { "{failure.exit_code}, {failure.message}" }
    stale = program_model.stale_line(sample)
    expect message.starts_with(if stale is some(line) { "1, line {line}: " } else { "R0.F0 " })
  })
}

// This takes whatever is accepted, so it doesn't depend on what we think is a mistake.
test "when programs run their lines in order, the number goes only to printed places" (seed: u32) {
  var rng = random.new(Int(seed))
  for_program_samples(seed, sample => {
    report = sample.report() catch Failure(_) { return }
    printed_facts = Set.of(read_places(report).flat_map(place => facts_of(place, sample.layouts)))
    expect printed_facts.has_all(program_model.seen_in_a_run(sample, edit rng))
  })
}
