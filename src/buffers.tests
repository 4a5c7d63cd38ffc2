// These tests judge the printed report on inventories with buffers and programs.
import ./program_samples { ProgramSample, for_program_samples }

// Quoted statements and slices keep a buffer's name as it's written, so lines that quote one are
// compared by that name.
fn with_buffer_names(report: Str, sample: ProgramSample) -> List<Text> {
  report.lines().map(line => {
    var text = copy line
    if line.contains("line ") {
      for use in sample.uses { text = text.replace("R{use.record()}", "W{use.buffer}") }
    }

    text
  })
}

test "each use gets the answer that a record declared by hand would" (seed: u32) {
  for_program_samples(seed, sample => {
    expect with_buffer_names(sample.report(), sample)
      == with_buffer_names(sample.output_of(sample.text_by_hand()), sample)
  })
}
