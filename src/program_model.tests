// What programs really do, a byte at a time, with one set of bytes for each buffer.
import random
import ./program_samples { Block, ProgramSample, first_use, for_program_samples }
import ./samples { Place }

// Returns the uses that the program lays a record over, itself or through other records.
fn uses_under(record: Int, program: Block) -> List<Int> {
  var under: List<Int> = [record], next = 0
  while next < under.size {
    for overlay in program.statements.filter(statement => statement.verb is :overlay) {
      if overlay.places[0].record == under[next] { under.push_unique(overlay.places[1].record) }
    }

    next += 1
  }

  under.filter(each => each >= first_use)
}

// Returns the first line that names a view while no use that it's laid over is current.
pub fn stale_line(sample: ProgramSample) -> Int? {
  for program in sample.blocks {
    var current = Map<Int, Int>()
    for statement in program.statements {
      for place in statement.places.filter(place => place.record < first_use) {
        uses = uses_under(place.record, program)
        if not uses.is_empty() and not current.any((_, use) => uses.has(use)) {
          return statement.line
        }
      }

      if sample.uses.first_where(each => each.line == statement.line) is some(use) {
        current[use.buffer] = use.record()
      }
    }
  }

  none
}

// Runs a check on the samples that have no mistake.
pub fn for_valid_samples<E>(seed: u32, check: fn(ProgramSample) fails E) {
  for_program_samples(seed, sample => {
    if stale_line(sample) is none { check(sample) }
  })
}

// A record's or a buffer's name, and an offset in it.
type Address = (Text, Int)

// A view has no bytes of its own. Throughout its program, it's another name for those under it.
fn address(place: Place, k: Int, program: Block) -> Address {
  offset = place.start + k
  for overlay in program.statements.filter(statement => statement.verb is :overlay) {
    view = overlay.places[0]
    if view.record == place.record and view.start <= offset < view.end {
      return address(overlay.places[1], offset - view.start, program)
    }
  }

  (place.text[..2], offset)
}

// Runs whole programs at random, each in the order of its lines. Returns each (record or use,
// offset, byte of the number) that a statement reads or writes.
pub fn seen_in_a_run(sample: ProgramSample, edit rng: random.Rng) -> Set<(Int, Int, Int)> {
  number = sample.layouts.number()
  var digits = Map<Address, Int>(), seen = Set<(Int, Int, Int)>()
  for _ in 0..8 {
    for digit in 0..number.size() { digits[("R0", number.start + digit)] = digit }

    program = sample.blocks[rng.below(sample.blocks.size)]
    for statement in program.statements {
      first = statement.places[0]
      last = statement.places[statement.places.size - 1]
      var held = List.filled_by(first.size(), k => digits.get(address(first, k, program)))
      if statement.verb is :clear { held.clear() }
      if statement.verb is :move | :clear {
        for k in 0..last.size() {
          _ = digits.swap_remove(address(last, k, program))
          if k < held.size and held[k] is some(digit) { digits[address(last, k, program)] = digit }
        }
      }

      for k, content in held {
        digit = content else continue
        seen.add((first.record, first.start + k, digit))
        if k < last.size() { seen.add((last.record, last.start + k, digit)) }
      }
    }
  }

  seen
}
