// Makes small random inventories. Each comes both as text and as plain numbers, so that the tests'
// models share nothing with the program, not even its parser.
import random

pub data SampleField { name: Text, is_named: Bool, start: Int, end: Int }

// Only a slice has a line.
pub data Place { text: Text, record: Int, start: Int, end: Int, line: Int = 0 }

pub data SampleOperation { line: Int, is_overlay: Bool, source: Place, target: Place }

pub data Sample {
  text: Text = "",
  records: List<List<SampleField>> = [],
  operations: List<SampleOperation> = [],
  slices: List<Place> = [],
  named_places: List<Place> = [],
  extra: Size,  // How many bytes the number gains.
}

// Each sample traces this field.
pub const number_name = "R0.F0"

pub fn Place.size(self) -> Int { @end - @start }

pub fn Sample.number(self) -> Place {
  @named_places.first_where(place => place.text == number_name) else panic("R0 has an F0")
}

pub fn Sample.new_width(self) -> Size { @number().size() + @extra }

pub fn Sample.record_size(self, record: Int) -> Int {
  (@records[record].last() else panic("a record has fields")).end
}

// The pairs of bytes that an operation joins, as (source, target), each as (record, offset).
pub fn SampleOperation.byte_pairs(self) -> List<((Int, Int), (Int, Int))> {
  List.filled_by(
    min(@source.size(), @target.size()),
    k => ((@source.record, @source.start + k), (@target.record, @target.start + k)),
  )
}

// Most records embed the same few widths as a group, so that moves between them often line up.
pub fn Sample.add_record(
  edit self,
  edit rng: random.Rng,
  body: [Int],
  is_body_filler: Bool = false,
) {
  record = @records.size
  var widths = List.filled_by(rng.below(3), _ => 1 + rng.below(3))
  body_first = widths.size
  widths.extend(if rng.chance(0.8) { body } else { body[rng.below(body.size)..] })
  body_last = widths.size - 1
  for _ in 0..rng.below(3) { widths.push(1 + rng.below(5)) }

  @text.add("record R{record}\n")
  var fields = List<SampleField>(), start = 0
  for i, width in widths {
    // Fields are numbered from the body's first, and its odd ones are usually filler.
    number = (i - body_first).floor_mod(widths.size)
    is_named = not (is_body_filler and body_first <= i <= body_last)
      and ((record == 0 and number == 0) or rng.chance(if number % 2 == 0 { 0.8 } else { 0.1 }))
    if i == body_first { @text.add("group BODY\n") }
    name: Text = if is_named { "F{number}" } else { "filler" }
    @text.add("{name} {width}\n")
    if i == body_last { @text.add("end\n") }

    end = start + width
    if is_named {
      @named_places.push(Place { text: "R{record}.F{number}", record, start, end })
    }

    fields.push(SampleField { name, is_named, start, end })
    start = end
  }

  @text.add("end\nfile FILE{record} of R{record}\n")
  @named_places.push(Place { text: "R{record}", record, start: 0, end: start })
  @named_places.push(Place {
    text: "R{record}.BODY",
    record,
    start: fields[body_first].start,
    end: fields[body_last].end,
  })

  @records.push(fields)
}

pub fn Sample.pick(self, edit rng: random.Rng, suffix: Str) -> Place {
  rng.choice(@named_places.filter(place => place.text.ends_with(suffix))) else panic("R0 has one")
}

fn Sample.add_slice(edit self, edit rng: random.Rng) -> Place {
  base = @pick(edit rng, "")
  start = base.start + rng.below(base.size())
  end = start + 1 + rng.below(base.end - start)
  text = "{base.text}({start - base.start + 1}:{end - start})"
  slice = Place { text, record: base.record, start, end, line: @text.count("\n") + 1 }
  @slices.push(slice)
  slice
}

fn Sample.add_operation(edit self, edit rng: random.Rng) {
  suffix = ["BODY", "BODY", "F0", "", ""][rng.below(5)]
  source = if rng.chance(0.1) { @add_slice(edit rng) } else { @pick(edit rng, suffix) }
  target = if rng.chance(0.1) {
    @add_slice(edit rng)
  } else {
    @pick(edit rng, if rng.chance(0.8) { suffix } else { "" })
  }

  @join(edit rng, source, target)
}

fn Sample.join(
  edit self,
  edit rng: random.Rng,
  source: Place,
  target: Place,
  overlay_chance: F64 = 0.3,
) {
  is_overlay = rng.chance(overlay_chance) and source.size() <= target.size()
  (verb, preposition) = if is_overlay { ("overlay", "on") } else { ("move", "to") }
  @text.add("{verb} {source.text} {preposition} {target.text}\n")
  @operations.push(SampleOperation { line: @text.count("\n"), is_overlay, source, target })
}

pub fn make_sample(seed: Int) -> Sample {
  var rng = random.new(seed)
  var sample = Sample { extra: 1 + rng.below(3) }
  body = List.filled_by(1 + rng.below(5), _ => 1 + rng.below(4))
  for _ in 0..2 + rng.below(4) { sample.add_record(edit rng, body) }
  for _ in 0..1 + rng.below(7) { sample.add_operation(edit rng) }
  for _ in 0..rng.below(2) {
    slice = sample.add_slice(edit rng)
    sample.text.add("slice {slice.text}\n")
  }

  sample
}

// A few records that have nothing in common, with operations between any of their places. Numbers
// then overlap, lie across fields and get padded, which they seldom do when records line up.
pub fn make_tangled_sample(seed: Int) -> Sample {
  var rng = random.new(seed)
  var sample = Sample { extra: 1 + rng.below(4) }
  for _ in 0..2 + rng.below(2) {
    body = List.filled_by(1 + rng.below(3), i => 1 + rng.below(if i == 0 { 4 } else { 9 }))
    sample.add_record(edit rng, body)
  }

  for i in 0..2 + rng.below(3) {
    source = if i == 0 { sample.number() } else { sample.pick(edit rng, "") }
    target = if rng.chance(0.1) { sample.add_slice(edit rng) } else { sample.pick(edit rng, "") }
    sample.join(edit rng, source, target)
  }

  sample
}

// Records that get the number, and have a short group that's all filler for operations to name.
// The number then often needs all of that group.
pub fn make_filler_group_sample(seed: Int) -> Sample {
  var rng = random.new(seed)
  var sample = Sample { extra: 1 + rng.below(4) }
  body = List.filled_by(1 + rng.below(2), _ => 1 + rng.below(2))
  sample.add_record(edit rng, body)
  for record in 1..=2 {
    sample.add_record(edit rng, body, is_body_filler: true)
    target = rng.choice(sample.named_places.filter(place => place.record == record))
      else panic("a record names itself")
    sample.join(edit rng, sample.number(), target)
  }

  for _ in 0..1 + rng.below(2) {
    source = sample.pick(edit rng, "BODY")
    target = sample.pick(edit rng, if rng.chance(0.8) { "BODY" } else { "" })
    sample.join(edit rng, source, target)
  }

  sample
}

// Records that begin with the number and have room after it, with many operations between them.
// Several chains then reach each copy, and leave different blanks.
pub fn make_padded_sample(seed: Int) -> Sample {
  var rng = random.new(seed)
  var sample = Sample { extra: 1 + rng.below(4) }
  sample.add_record(edit rng, [2, 1 + rng.below(5)])
  for _ in 0..2 + rng.below(3) {
    sample.add_record(edit rng, [2 + rng.below(5), 1 + rng.below(2)])
  }

  for _ in 0..4 + rng.below(6) {
    source = sample.pick(edit rng, ["BODY", "F0"][rng.below(2)])
    target = sample.pick(edit rng, ["BODY", "F0"][rng.below(2)])
    sample.join(edit rng, source, target)
  }

  sample
}

// Short records that are laid over others, which get the number further on. A file that's declared
// with a short one may hold the others too.
pub fn make_header_sample(seed: Int) -> Sample {
  var rng = random.new(seed)
  var sample = Sample { extra: 1 + rng.below(3) }
  for record in 0..5 {
    sample.add_record(edit rng, if record % 2 == 0 { [3, 4, 3] } else { [1] })
  }

  for _ in 0..1 + rng.below(3) {
    sample.join(edit rng, sample.number(), sample.pick(edit rng, ["BODY", "F0"][rng.below(2)]))
  }

  for _ in 0..2 + rng.below(4) {
    header = sample.pick(edit rng, ["R1", "R3", "R1.BODY"][rng.below(3)])
    base = sample.pick(edit rng, ["R0", "R2", "R4", ""][rng.below(4)])
    sample.join(edit rng, header, base, overlay_chance: 0.8)
  }

  sample
}

// Runs a check on many samples. Small ones are cheap, and some cases come up once in hundreds.
pub fn for_samples<E>(seed: u32, check: fn(Sample) fails E) {
  for i in 0..20 {
    check(make_sample(Int(seed) * 20 + i))
    check(make_tangled_sample(Int(seed) * 20 + i))
    check(make_filler_group_sample(Int(seed) * 20 + i))
    check(make_padded_sample(Int(seed) * 20 + i))
    check(make_header_sample(Int(seed) * 20 + i))
  }
}

// The same inventory, with its moves and overlays in another order.
pub fn Sample.shuffled_text(self, edit rng: random.Rng) -> Text {
  lines = @text.lines()
  var texts = @operations.map(operation => lines[operation.line - 1])
  rng.shuffle(edit texts)
  var shuffled = copy lines
  for i, operation in @operations { shuffled[operation.line - 1] = texts[i] }
  shuffled.join("\n")
}

// The same inventory, with `factor` bytes in place of each byte.
pub fn Sample.stretched_text(self, factor: Int) -> Text {
  @text.lines().map(line => line.words().map(word => stretch(word, factor)).join(" ")).join("\n")
}

fn stretch(word: Str, factor: Int) -> Text {
  if word.to_int() is some(width) { return "{width * factor}" }

  (name, some(bounds)) = word.cut('(') else return word
  [position, length] = bounds.trim_suffix(")").split(':').filter_map(digits => digits.to_int())
    else panic("a slice has two numbers")
  "{name}({(position - 1) * factor + 1}:{length * factor})"
}

// Expands a short form, in which "A N:8 filler:2; move A to B" is a record and a statement. In a
// record, "G[" opens a group and "]" ends it. Buffers and programs are written as usual, as in
// "buffer W 8; program P; clear W; end". Records come last, so the first of the rest is on line 1.
pub fn expand(short: Str) -> Text {
  var statements = "", records = ""
  for item in short.split(';') {
    words = item.words().list()
    if words[0] is "move" | "overlay" | "slice" | "file" | "buffer" | "program" | "clear" | "end" {
      statements.add("{item}\n")
      continue
    }

    records.add("record {words[0]}\n")
    for word in words[1..] {
      if word.strip_suffix("[") is some(group) {
        records.add("group {group}\n")
      } else {
        records.add(if word == "]" { "end\n" } else { word.replace(":", " ") + "\n" })
      }
    }

    records.add("end\n")
  }

  statements + records
}
