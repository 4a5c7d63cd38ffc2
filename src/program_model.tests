// What programs really do, a byte at a time, with one set of bytes for each buffer.
import random
import ./program_samples { Block, ProgramSample, Statement, first_use, for_program_samples }
import ./samples { Place }

fn overlays_in(block: Block) -> List<Statement> {
  block.statements.filter(statement => statement.verb is :overlay)
}

fn outside_overlays(sample: ProgramSample) -> List<Statement> {
  sample.blocks.filter(block => block.name is none).flat_map(overlays_in)
}

// Returns the uses that the overlays lay a record over, itself or through other records.
fn uses_under(record: Int, overlays: [Statement]) -> List<Int> {
  var under: List<Int> = [record], next = 0
  while next < under.size {
    for overlay in overlays {
      if overlay.places[0].record == under[next] { under.push_unique(overlay.places[1].record) }
    }

    next += 1
  }

  under.filter(each => each >= first_use)
}

// A record or a use, and an offset in it.
type Byte = (Int, Int)

fn bytes_of(place: Place) -> List<Byte> {
  List.filled_by(place.size(), k => (place.record, place.start + k))
}

// A view that's laid over itself can't follow itself around, so each byte is pinned to the
// `storage` that its base has then. It can be named as long as all the `uses` under the whole base
// last.
data Pin { storage: Byte, uses: List<Int> }

// Where a program has put its views so far.
data Views {
  outside: List<Statement>,
  laid: Map<Byte, Byte> = Map(),
  pinned: Map<Byte, Pin> = Map(),
}

// Returns the byte and all that it lies on. Overlays outside programs count until it's laid.
fn Views.under(self, byte: Byte) -> List<Byte> {
  var under: List<Byte> = [byte], next = 0
  while next < under.size {
    if @laid.get(under[next]) is some(base) {
      under.push_unique(base)
    } else if not @pinned.has(under[next]) {
      for overlay in @outside {
        k = bytes_of(overlay.places[0]).find(under[next]) else continue
        under.push_unique(bytes_of(overlay.places[1])[k])
      }
    }

    next += 1
  }

  under
}

// Returns the byte that really holds the data. If there's a choice, it's one in a buffer.
fn Views.storage(self, byte: Byte) -> Byte {
  under = @under(byte).map(each => @pinned.get(each)?.storage else each)
  under.first_where(each => each.0 >= first_use) else under[under.size - 1]
}

fn Views.uses(self, bytes: [Byte]) -> List<Int> {
  var uses = List<Int>()
  for byte in bytes.flat_map(each => @under(each)) {
    if byte.0 >= first_use { uses.push(byte.0) }
    if @pinned.get(byte) is some(pin) { uses.extend(pin.uses) }
  }

  Set.of(uses).keys()
}

fn Views.lay(edit self, overlay: Statement) {
  view = bytes_of(overlay.places[0])
  base = bytes_of(overlay.places[1])[..view.size]
  is_circular = base.any(byte => @under(byte).any(each => view.has(each)))
  uses = @uses(base)
  pins = base.map(byte => Pin { storage: @storage(byte), uses })
  for k, byte in view {
    _ = @laid.swap_remove(byte)
    _ = @pinned.swap_remove(byte)
    if is_circular { @pinned[byte] = pins[k] } else { @laid[byte] = base[k] }
  }
}

// Returns the first line that names a view while no use that it's laid over is current, or that's a
// move or a slice of a byte that lies on a use that has ended.
pub fn stale_line(sample: ProgramSample) -> Int? {
  for program in sample.blocks.filter(block => block.name is not none) {
    var current = Map<Int, Int>(), views = Views { outside: outside_overlays(sample) }
    overlays = overlays_in(program) + views.outside
    for statement in program.statements {
      live = Set.of(current.values())
      for place in statement.places.filter(place => place.record < first_use) {
        ever = Set.of(uses_under(place.record, overlays))
        if not ever.is_empty() and not live.has_any(ever) { return statement.line }

        now = Set.of(views.uses(bytes_of(place)))
        if statement.verb is not :overlay and not live.has_all(now) { return statement.line }
      }

      if statement.verb is :overlay { views.lay(statement) }
      if sample.uses.first_where(each => each.line == statement.line) is some(use) {
        current[use.buffer] = use.record()
      }
    }
  }

  none
}

// Runs a check on the samples that have no mistake.
pub fn for_valid_samples<E>(seed: u32, check: fn(ProgramSample) fails E) {
  for_program_samples(seed, sample => {
    if stale_line(sample) is none { check(sample) }
  })
}

// Runs a check on the samples that get layouts, and passes it the report too.
pub fn for_reports<E>(seed: u32, check: fn(ProgramSample, Str) fails E) {
  for_valid_samples(seed, sample => {
    report = sample.report()
    if report.starts_with("R0.F0 grows") { check(sample, report) }
  })
}

// A record's or a buffer's name, and an offset in it.
type Address = (Text, Int)

fn address(byte: Byte, views: Views, sample: ProgramSample) -> Address {
  (record, offset) = views.storage(byte)
  use = sample.uses.first_where(each => each.record() == record) else return ("R{record}", offset)
  ("W{use.buffer}", offset)
}

// Runs whole programs at random, each in the order of its lines. Returns each (record or use,
// offset, byte of the number) that a statement reads or writes. A view that stays in one place is
// there throughout its program. Laying one that moves reads nothing.
pub fn seen_in_a_run(sample: ProgramSample, edit rng: random.Rng) -> Set<(Int, Int, Int)> {
  number = sample.layouts.number()
  var digits = Map<Address, Int>(), seen = Set<(Int, Int, Int)>()
  for _ in 0..8 {
    for digit in 0..number.size() { digits[("R0", number.start + digit)] = digit }

    program = sample.blocks[rng.below(sample.blocks.size)]
    var views = Views { outside: outside_overlays(sample) }
    if sample.has_fixed_views {
      for overlay in overlays_in(program) { views.lay(overlay) }
    }

    for statement in program.statements {
      if statement.verb is :overlay and not sample.has_fixed_views {
        views.lay(statement)
        continue
      }

      first = statement.places[0]
      last = statement.places[statement.places.size - 1]
      var held = bytes_of(first).map(byte => digits.get(address(byte, views, sample)))
      if statement.verb is :clear { held.clear() }
      if statement.verb is :move | :clear {
        for k, byte in bytes_of(last) {
          target = address(byte, views, sample)
          _ = digits.swap_remove(target)
          if k < held.size and held[k] is some(digit) { digits[target] = digit }
        }
      }

      for k, content in held {
        digit = content else continue
        seen.add((first.record, first.start + k, digit))
        if k < last.size() { seen.add((last.record, last.start + k, digit)) }
      }
    }
  }

  seen
}
