import ./model
import ./parse { parse }
import ./samples { for_samples, number_name }
import ./trace { trace }

// Returns the new widths of each record's fields.
fn new_widths(text: Str, name: Str, extra: Size) -> List<List<Int>> {
  inventory = parse(text)
  original = inventory.find_field(name) else panic("the test declares it")
  resizes = plan(inventory, trace(inventory, original), extra)
  List.filled_by(
    resizes.size,
    id => inventory.records[id].fields.map(field => Int(resizes[id].new_size(field.span))),
  )
}

// Writes "A N:8 filler:2; move A to B" out as an inventory, and widens A.N by 2.
fn widths_of(short: Str) -> List<List<Int>> { new_widths(samples.expand(short), "A.N", 2) }

test "a field that holds the number grows, and its neighbors don't" {
  expect widths_of("A K:1 N:8 X:5; B K:1 M:8 Y:5; move A to B") == [[1, 10, 5], [1, 10, 5]]
  expect widths_of("A N:8 X:8; B M:8; move A.X to B.M") == [[10, 8], [8]]
}

test "a field that holds two numbers grows twice" {
  expect widths_of("A N:8; B P:8 Q:8; C ALL:16; move A to B.P; move A to B.Q; move B to C")
    == [[10], [10, 10], [20]]
}

test "a part of the number widens nothing, and a split number widens its last field" {
  expect widths_of("A N:8; B X:7; move A to B") == [[10], [7]]
  expect widths_of("A N:8; B X:1; move A(8:1) to B") == [[10], [1]]
  expect widths_of("A N:8; B X:3 Y:5; overlay B on A") == [[10], [3, 7]]
}

test "a record that would be too long is refused" {
  expect widths_of("A N:8 X:72057594037927926") == [[10, 72057594037927926]]
  expect widths_of("A N:8 X:72057594037927927") fails TooLong { record: "A" }
}

test "a named field grows just by the numbers that end in it" (seed: u32) {
  for_samples(seed, sample => {
    widths = new_widths(sample.text, number_name, sample.extra)
    facts = model.reachable(sample)
    for record, fields in sample.records {
      ends = model.whole_starts(sample, facts, record).map(start => start + sample.number().size())
      for i, field in fields {
        if not field.is_named { continue }
        room = sample.extra * ends.count(end => field.start < end <= field.end)
        expect widths[record][i] == field.end - field.start + room
      }
    }
  })
}
