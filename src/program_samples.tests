// Makes small random inventories with buffers and programs. As in samples.tests, each comes both as
// text and as plain numbers.
import random
import ./samples { Place, Sample }
import ./stages { output_of }

pub type Verb = move | overlay | slice | clear

// A place has its text as it's written, and a use's number if that text names a buffer.
pub data Statement { line: Int, verb: Verb, places: List<Place> }

// A program, or else one operation that's outside them all.
pub data Block { name: Text?, statements: List<Statement> = [] }

pub data DrawnUse { buffer: Int, line: Int }

// Records are numbered from 0, and uses by their lines, from here.
pub const first_use = 100

pub fn DrawnUse.record(self) -> Int { first_use + @line }

// The blocks come first. W0 is declared above the records, and W1 below them.
pub data ProgramSample {
  layouts: Sample,
  buffer_sizes: List<Int>,
  blocks: List<Block> = [],
  uses: List<DrawnUse> = [],
  next_line: Int = 1,
  has_fixed_views: Bool = true,  // Within a program, each is always laid over the same bytes.
}

fn Statement.written(self, names: [Text]) -> Text {
  match @verb {
    :move => "move {names[0]} to {names[1]}\n"
    :overlay => "overlay {names[0]} on {names[1]}\n"
    :slice | :clear => "{@verb.name} {names[0]}\n"
  }
}

pub fn Statement.text(self) -> Text { @written(@places.map(place => place.text)) }

pub fn Block.text(self) -> Text {
  body = @statements.map(statement => statement.text()).join("")
  if @name is some(name) { "program {name}\n{body}end\n" } else { body }
}

pub fn ProgramSample.text(self) -> Text {
  @blocks.map(block => block.text()).join("")
    + "buffer W0 {@buffer_sizes[0]}\n{@layouts.text}buffer W1 {@buffer_sizes[1]}\n"
}

fn Statement.text_by_hand(self) -> Text {
  if @verb is :clear { return "\n" }

  @written(@places.map(place => {
    if place.record < first_use { copy place.text } else { "R{place.record}{place.text[2..]}" }
  }))
}

// The same statements on the same lines, with no programs, and a record declared for each use.
pub fn ProgramSample.text_by_hand(self) -> Text {
  var text = ""
  for block in @blocks {
    body = block.statements.map(statement => statement.text_by_hand()).join("")
    text.add(if block.name is none { body } else { "\n{body}\n" })
  }

  for buffer, size in @buffer_sizes {
    for use in @uses.filter(use => use.buffer == buffer) {
      text.add("record R{use.record()}\nfiller {size}\nend\n")
    }

    if buffer == 0 { text.add(@layouts.text) }
  }

  text
}

pub fn ProgramSample.report_by_hand(self) -> Text {
  output_of(@text_by_hand(), @layouts.new_width())
}

// The report, with each use called as it is in `text_by_hand`, so that printed.tests can read it.
// The last lines go first, since W0@2 is also how W0@25 begins.
pub fn ProgramSample.report(self) -> Text {
  var report = output_of(@text(), @layouts.new_width()), line = @next_line - 1
  for block in reverse @blocks {
    if block.name is not none { line -= 1 }
    for statement in reverse block.statements {
      if @uses.first_where(each => each.line == statement.line) is some(use) {
        report = report.replace("W{use.buffer}@{line}", "R{use.record()}")
      }

      line -= 1
    }

    if block.name is not none { line -= 1 }
  }

  report
}

fn ProgramSample.add(edit self, verb: Verb, take places: List<Place>) {
  @blocks[@blocks.size - 1].statements.push(Statement { line: @next_line, verb, places })
  @next_line += 1
}

fn ProgramSample.current_use(self, buffer: Int) -> Place {
  use = @uses.last_where(each => each.buffer == buffer) else panic("a use has begun")
  Place { text: "W{buffer}", record: use.record(), start: 0, end: @buffer_sizes[buffer] }
}

fn ProgramSample.pick(self, edit rng: random.Rng) -> Place {
  @layouts.pick(edit rng, ["BODY", "BODY", "F0", ""][rng.below(4)])
}

fn slice_of(base: Place, edit rng: random.Rng, size: Int) -> Place {
  start = base.start + rng.below(base.size() - size + 1)
  Place { ..base, text: "{base.text}({start - base.start + 1}:{size})", start, end: start + size }
}

// Mostly all of the place, and otherwise a slice of it.
fn all_or_part(base: Place, edit rng: random.Rng) -> Place {
  if rng.chance(0.8) { base } else { slice_of(base, edit rng, 1 + rng.below(base.size())) }
}

fn ProgramSample.begin_use(edit self, edit rng: random.Rng, buffer: Int, begun: [Int]) {
  source = if rng.chance(0.25) and rng.choice(begun) is some(other) {
    all_or_part(@current_use(other), edit rng)
  } else if rng.chance(0.3) {
    @layouts.pick(edit rng, "R0.BODY")
  } else {
    @pick(edit rng)
  }

  @uses.push(DrawnUse { buffer, line: @next_line })
  target = @current_use(buffer)
  if rng.chance(0.15) { @add(:clear, [target]) } else { @add(:move, [source, target]) }
}

fn ProgramSample.mention_use(edit self, edit rng: random.Rng, buffer: Int) {
  use = @current_use(buffer)
  other = @pick(edit rng)
  part = slice_of(use, edit rng, min(other.size(), use.size()))
  match rng.below(6) {
    0 => @add(:slice, [part])
    1 => @add(:move, [other, part])
    2 => @add(:move, [@pick(edit rng), other])
    else => @add(:move, [all_or_part(use, edit rng), other])
  }
}

// The last record may be a view of W0, and the one before it a view of that. Within a program each
// is always laid over the same bytes.
fn ProgramSample.add_program(edit self, edit rng: random.Rng) {
  @blocks.push(Block { name: "P{@blocks.size}" })
  @next_line += 1

  last = @layouts.records.size - 1
  view = @layouts.pick(edit rng, "R{last}.BODY")
  inner = @layouts.pick(edit rng, "R{last - 1}.BODY")
  has_view = rng.chance(0.4) and view.size() <= @buffer_sizes[0]

  var begun = List<Int>()
  for _ in 0..1 + rng.below(3) {
    buffer = Int(rng.chance(0.25))
    @begin_use(edit rng, buffer, begun)
    begun.push_unique(buffer)
    for _ in 0..rng.below(3) { @mention_use(edit rng, begun[rng.below(begun.size)]) }

    if has_view and buffer == 0 and rng.chance(0.6) {
      @add(:overlay, [view, @current_use(0)])
      if inner.size() <= view.size() and rng.chance(0.4) { @add(:overlay, [inner, view]) }
    }
  }

  @next_line += 1
}

fn make_declarations(edit rng: random.Rng) -> ProgramSample {
  var layouts = Sample { extra: 1 + rng.below(3) }
  body = List.filled_by(1 + rng.below(5), _ => 1 + rng.below(4))
  for _ in 0..3 + rng.below(4) { layouts.add_record(edit rng, body) }

  buffer_sizes = List.filled_by(2, _ => max(1, body.sum() - 3 + rng.below(6)))
  ProgramSample { layouts, buffer_sizes }
}

pub fn make_program_sample(seed: Int) -> ProgramSample {
  var rng = random.new(seed)
  var sample = make_declarations(edit rng)
  for _ in 0..2 + rng.below(3) {
    if rng.chance(0.75) {
      sample.add_program(edit rng)
    } else {
      sample.blocks.push(Block { name: none })
      sample.add(:move, [sample.pick(edit rng), sample.pick(edit rng)])
    }
  }

  sample
}

// R1 or R2, or a field or a group of one.
fn ProgramSample.pick_view(self, edit rng: random.Rng) -> Place {
  record = 1 + rng.below(2)
  places = @layouts.named_places.filter(place => place.record == record)
  rng.choice(places) else panic("a record names itself")
}

fn ProgramSample.lay_view(edit self, edit rng: random.Rng, base: Place) {
  view = @pick_view(edit rng)
  if view.size() > base.size() {
    @add(:overlay, [slice_of(view, edit rng, base.size()), base])
  } else {
    part = all_or_part(view, edit rng)
    @add(:overlay, [part, slice_of(base, edit rng, part.size())])
  }
}

// It lays any part of a view anywhere, at any time: over either buffer, a record or a view.
fn ProgramSample.add_program_that_moves_views(edit self, edit rng: random.Rng) {
  @blocks.push(Block { name: "P{@blocks.size}" })
  @next_line += 1

  for buffer in 0..2 { @begin_use(edit rng, buffer, []) }
  for _ in 0..2 + rng.below(3) {
    buffer = Int(rng.chance(0.25))
    use = @current_use(buffer)
    @lay_view(edit rng, use)
    for _ in 0..rng.below(3) {
      match rng.below(6) {
        0 => @lay_view(edit rng, if rng.chance(0.8) { @pick_view(edit rng) } else { use })
        1 => @lay_view(edit rng, @pick(edit rng))
        2 => @add(:slice, [slice_of(@pick_view(edit rng), edit rng, 1)])
        3 => @add(:move, [@layouts.number(), @pick_view(edit rng)])
        4 => @add(:move, [@pick_view(edit rng), @pick(edit rng)])
        else => @add(:move, [use, @pick(edit rng)])
      }
    }

    if rng.chance(0.5) { @begin_use(edit rng, buffer, [0, 1]) }
  }

  @next_line += 1
}

pub fn make_moving_view_sample(seed: Int) -> ProgramSample {
  var rng = random.new(seed)
  var sample = ProgramSample { ..make_declarations(edit rng), has_fixed_views: false }
  for _ in 0..1 + rng.below(2) { sample.add_program_that_moves_views(edit rng) }
  for _ in 0..rng.below(3) {
    sample.blocks.push(Block { name: none })
    sample.lay_view(edit rng, sample.pick_view(edit rng))
  }

  sample
}

pub fn for_program_samples<E>(seed: u32, check: fn(ProgramSample) fails E) {
  for i in 0..30 {
    check(make_program_sample(Int(seed) * 30 + i))
    check(make_moving_view_sample(Int(seed) * 30 + i))
  }
}

// The same inventory, with its blocks in another order. Each use keeps its number in `report`.
pub fn ProgramSample.shuffled(self, edit rng: random.Rng) -> ProgramSample {
  var sample = self
  rng.shuffle(edit sample.blocks)
  sample
}
