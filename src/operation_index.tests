import ./inventory { Inventory }
import ./parse { parse }
import ./samples { Place, for_samples }

fn touches(side: Place, place: Place) -> Bool {
  side.record == place.record and side.start < place.end and place.start < side.end
}

test "the index finds what a look at every operation finds" (seed: u32, sides: Sides) {
  for_samples(seed, sample => {
    inventory = parse(sample.text)
    index = OperationIndex(inventory.operations, inventory.records.size, sides)
    var found = List<Size>()
    for place in sample.named_places + sample.slices {
      var expected = List<Size>()
      for id, operation in sample.operations {
        if touches(operation.source, place) { expected.push(id) }
        has_target = sides is :both or (sides is :where_data_leaves and operation.is_overlay)
        if has_target and touches(operation.target, place) { expected.push(id) }
      }

      span = Span { start: place.start, end: place.end }
      index.find(Area { record: place.record, span }, edit found)
      expect found.sorted() == expected
    }
  })
}

test "an index of the operations' sides, as pairs, finds the same" (seed: u32) {
  for_samples(seed, sample => {
    Inventory { operations, records, .. } = parse(sample.text)
    pairs = operations.map(each => AreaPair { source: each.source, target: each.target })
    by_pair = OperationIndex.of_pairs(pairs, records.size)
    by_operation = OperationIndex(operations, records.size, :both)
    var found = List<Size>(), expected = List<Size>()
    for place in sample.named_places + sample.slices {
      area = Area { record: place.record, span: Span { start: place.start, end: place.end } }
      by_pair.find(area, edit found)
      by_operation.find(area, edit expected)
      expect found == expected
    }
  })
}
