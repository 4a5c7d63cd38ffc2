// These tests judge the printed report by the sample and the models, and see nothing else that the
// program worked out.
import ./main { analyze }
import ./model
import ./printed { PrintedPlace, numbers, read_places }
import ./samples { Sample, for_samples, number_name }

fn report_on(sample: Sample) -> Text {
  analyze(sample.text, number_name, sample.number().size() + sample.extra)
}

// Returns each (record, offset, byte of the number) that a place says it has.
fn facts_of(place: PrintedPlace, sample: Sample) -> List<(Int, Int, Int)> {
  (first, last) = match numbers(place.contents) {
    [only] => (only, only)
    [low, high] => (low, high)
    else => (1, sample.number().size())
  }

  printed.Bytes { record, start, end } = place.bytes
  expect last - first + 1 == end - start
  List.filled_by(end - start, k => (record, start + k, first - 1 + k))
}

test "the places that are printed are just those that the number reaches" (seed: u32) {
  for_samples(seed, sample => {
    places = read_places(report_on(sample))
    expect Set.of(places.flat_map(place => facts_of(place, sample))) == model.reachable(sample)

    for place in places {
      printed.Bytes { record, start, end } = place.bytes
      fields = sample.records[record].filter(field => field.start < end and start < field.end)
      expect place.fields == fields.map(field => field.name).join(", ")
    }
  })
}

test "running a printed chain brings the number's bytes to its place" (seed: u32) {
  for_samples(seed, sample => {
    places = read_places(report_on(sample))
    samples.Place { record, start, end, .. } = sample.number()
    expect places[0].bytes == printed.Bytes { record, start, end }

    for id, place in places {
      expect (place.contents == "the original") == (id == 0)
      expect place.chain_start < max(id, 1) and place.chain.size <= 6

      var at = place.chain_start
      for link in place.chain {
        expect link.from == at and link.text == sample.text.lines()[link.line - 1]
        operation = sample.operations.first_where(each => each.line == link.line)
          else panic("a chain names a line that isn't an operation")
        pairs = operation.byte_pairs()
        held = facts_of(places[at], sample)
        for to in facts_of(places[link.to], sample) {
          from = held.first_where(fact => fact.2 == to.2) else panic("a digit comes from nowhere")
          a = (from.0, from.1)
          b = (to.0, to.1)
          expect pairs.has((a, b)) or (operation.is_overlay and pairs.has((b, a)))
        }

        at = link.to
      }

      expect at == id
    }
  })
}
