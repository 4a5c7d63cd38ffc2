import ./model
import ./samples { expand, for_samples, number_name }
import ./stages { Traced, trace_text }

// Finds the spare bytes as if no number had blanks after it.
fn spare_in(text: Str, name: Str) -> List<List<Span>> {
  Traced { inventory, reach } = trace_text(text, name)
  spare = find_spare(
    inventory,
    OperationIndex(inventory.operations, inventory.records.size, :both),
    reach,
    padding: inventory.records.map(_ => SpanSet()),
    lines_up: inventory.operations.map(_ => true),
  )

  List.filled_by(inventory.records.size, record => {
    spare.runs_in(Area { record, span: Span { start: 0, end: inventory.records[record].size } })
  })
}

// The first record's spare runs, each as (start, end).
fn first_spare(short: Str) -> List<(Int, Int)> {
  spare_in(expand(short), "A.N")[0].map(run => (Int(run.start), Int(run.end)))
}

test first_spare {
  "A N:2 filler:3 filler:1"                                  => [(2, 6)]
  "A N:2 filler:4; B N:2 filler:4; move A to B; move B to A" => [(2, 6)]
  "A N:2 filler:4; B X:3; move B to A"                       => [(3, 6)]
  "A N:2 filler:4; B filler:5 X:1; move A to B"              => [(2, 5)]
  "A N:2 filler:4; W filler:9; B filler:3 X:1; move B to W; move W to A" => [(2, 3), (4, 6)]
  "A N:2 G[ filler:4 ]; B X:1 filler:3; overlay B on A.G"    => [(3, 6)]
  "A N:2 filler:4; slice A(4:1)"                             => [(2, 3), (4, 6)]
  "A N:2 filler:4; B filler:4; move A(3:4) to B"             => []
}

test "spare bytes are just those that following single bytes leaves" (seed: u32) {
  for_samples(seed, sample => {
    used = model.in_use(sample, padding: Set())
    for record, spare in spare_in(sample.text, number_name) {
      for offset in 0..sample.record_size(record) {
        expect spare.any(run => run.has(offset)) == not used.has((record, offset))
      }
    }
  })
}

test "bytes in use are found all along a chain in which each record adds a byte" {
  count = each(1..14)
  var chain = "A N:2 G[ filler:20 ]; R0 filler:1"
  for i in 1..=count {
    chain.add("; R{i} {if i % 2 == 0 { "K" } else { "filler" }}:1 G[ filler:{i} ]")
    chain.add("; move R{i - 1} to R{i}.G")
  }

  // The records are settled in the order that they're declared, so A comes first or last.
  (first, rest) = chain.cut(';')
  records = each(chain, "{rest else ""}; {first}")
  spare = spare_in(expand("{records}; move R{count} to A.G"), "A.N")
  runs = spare[if records == chain { 0 } else { count + 1 }]
  for k in 0..20 {
    expect runs.any(run => run.has(2 + k)) == (k >= count or (count - k) % 2 == 1)
  }
}
