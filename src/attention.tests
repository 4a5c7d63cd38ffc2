import ./main { analyze }
import ./model
import ./printed { section }
import ./samples { Place, Sample, SampleOperation, expand, for_samples }
import ./stages { Traced, trace_sample, trace_text }

// Does the place have some of a whole number's bytes, but not all of them?
fn cuts_a_number(sample: Sample, facts: Set<(Int, Int, Int)>, place: Place, size: Int) -> Bool {
  width = sample.number().size()
  model.whole_starts(sample, facts, place.record).any(start => {
    shared = min(start + width, place.start + size) - max(start, place.start)
    0 < shared < width
  })
}

// Runs the operation on the new layouts. Does each byte, old or new, land where it should?
fn still_lines_up(operation: SampleOperation, resizes: [Resize]) -> Bool {
  SampleOperation { source, target, .. } = operation
  (from, to) = (resizes[source.record], resizes[target.record])
  operation.byte_pairs().all(((a, b)) => {
    from.moved(a.1 + 1) - from.moved(source.start) == to.moved(b.1 + 1) - to.moved(target.start)
  })
}

test "just what the change would break is listed" (seed: u32) {
  model.for_accepted_samples(seed, sample => {
    traced = trace_sample(sample)
    Traced { inventory, reach } = traced
    resizes = traced.resizes(sample.extra)
    facts = model.reachable(sample)

    for id, operation in sample.operations {
      size = operation.byte_pairs().size
      is_cut = cuts_a_number(sample, facts, operation.source, size)
        or cuts_a_number(sample, facts, operation.target, size)
        or (not operation.is_overlay
          and cuts_a_number(sample, facts, operation.target, operation.target.size()))
      concern = number_concern(inventory.operations[id], reach)
      expect (concern is some(:splits(_))) == is_cut
      if not is_cut {
        expect (concern is none) == still_lines_up(operation, resizes)
      }
    }

    for id, place in sample.slices {
      slice = inventory.slices[id]
      concern = slice_concern(slice, reach, resizes)
      expect (concern is some(:splits(_))) == cuts_a_number(sample, facts, place, place.size())
      if concern is some(:splits(_)) { continue }

      // As it's written afterward, the slice has the same data as before.
      bounds = if concern is some(:becomes(changed)) { changed } else { slice.bounds() }
      resize = resizes[place.record]
      expect resize.moved(slice.base_start) + bounds.start == resize.moved(place.start)
      expect resize.moved(slice.base_start) + bounds.end == resize.moved(place.end)
      expect (concern is not none)
        == (bounds != slice.bounds() or facts.any(((record, at, _)) => {
          record == place.record and place.start <= at < place.end
        }))
    }

    for file in inventory.files {
      concern = file_concern(file, reach, resizes, find_longer_layouts(inventory, reach))
      if facts.any(fact => fact.0 == file.record) {
        expect concern is some(:new_layout | :holds_part)
      } else if model.longer_layout(sample, facts, file.record) is some(other) {
        expect concern == :may_hold(other)
      } else {
        expect concern is none
      }

      expect (concern == :new_layout) == (model.whole_starts(sample, facts, file.record).size > 0)
    }
  })
}

// Widens A.N, and returns the lines of the operations that are listed.
fn listed_lines(short: Str) -> List<Int> {
  Traced { inventory, reach } = trace_text(expand(short), "A.N")
  inventory.operations
    .filter(operation => number_concern(operation, reach) is not none)
    .map(operation => operation.line)
}

test "a move that blanks only part of a number is listed" {
  start = "A N:8; C K:2 N:8; B G[ K:2 P:3 ] Q:5; S X:2; move A.N to C.N; move C to B"
  expect listed_lines("{start}; move S to B.G") == [3]
  expect listed_lines("{start}; move S to B") == []
  expect listed_lines("{start}; move S to B.K") == []
  expect listed_lines("{start}; overlay S on B.G") == []
}

// What an operation does to one byte of its target's record.
type Fate = kept | blanked | copied

fn fate(operation: SampleOperation, offset: Int) -> Fate {
  SampleOperation { source, target, is_overlay, .. } = operation
  if not (target.start <= offset < target.end) { return :kept }
  if offset - target.start < source.size() { return :copied }

  if is_overlay { :kept } else { :blanked }
}

test "an operation that isn't listed does the same to every byte of a number" (seed: u32) {
  for_samples(seed, sample => {
    Traced { inventory, reach } = trace_sample(sample)
    facts = model.reachable(sample)
    for id, operation in sample.operations {
      if number_concern(inventory.operations[id], reach) is not none { continue }

      for start in model.whole_starts(sample, facts, operation.target.record) {
        for digit in 1..sample.number().size() {
          expect fate(operation, start + digit) == fate(operation, start)
        }
      }
    }
  })
}

test "a use of a buffer isn't one of a file's layouts" {
  text =
    expand("buffer W 9; program P; move A to W; overlay H on W; end; A K:1 N:8; H K:1; file F of H")
  expect section(analyze(text, "A.N", 10), "Files that need attention") == []
  expect section(analyze("overlay H on A\n{text}", "A.N", 10), "Files that need attention")
    == ["F: check whether A is one of its layouts"]
}
