import ./model
import ./parse { parse }
import ./samples { for_samples, number_name }

test "the padding is just the blanks that some chain leaves after a whole number" (seed: u32) {
  for_samples(seed, sample => {
    inventory = parse(sample.text)
    reach = trace.trace(inventory, inventory.find(number_name) else panic("each sample has it"))
    var found = Set<(Int, Int)>()
    for record, padding in find_padding(inventory, reach, sample.extra) {
      for run in padding.runs {
        for offset in run.start..run.end { found.add((record, offset)) }
      }
    }

    expect found == model.padding_by_chains(sample)
  })
}
