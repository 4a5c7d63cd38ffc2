import ./model
import ./samples { for_samples }
import ./stages { Traced, trace_sample }

test "the padding is just the blanks that some chain leaves after a whole number" (seed: u32) {
  for_samples(seed, sample => {
    Traced { inventory, reach } = trace_sample(sample)
    var found = Set<(Int, Int)>()
    for record, padding in find_padding(inventory, reach, sample.extra) {
      for run in padding.runs {
        for offset in run.start..run.end { found.add((record, offset)) }
      }
    }

    expect found == model.padding_by_chains(sample)
  })
}
