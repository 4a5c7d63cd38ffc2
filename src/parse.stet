// Reads an inventory from the text format that README.md describes.
import ./inventory {
  Area, Buffer, BufferId, DataFile, Field, FixedSlice, Group, Inventory, Kind, Operation, Program,
  ProgramId, Record, Use,
}
import ./spans { Span }
import ./views { StaleView, find_stale_view }

pub data Mistake { line: Int, message: Text }

// A line that isn't blank, without its comment.
data Line { number: Int, text: Str }

fn Line.mistake(self, take message: Text) -> Mistake { Mistake { line: @number, message } }

// An editor may begin a new line at one of these, so a comment would hide what follows it.
fn is_other_line_break(c: Char) -> Bool {
  c is '\r' | '\u{b}' | '\u{c}' | '\u{85}' | '\u{2028}' | '\u{2029}'
}

fn read_lines(text: Str) -> List<Line> {
  var lines = List<Line>()
  for index, line in text.lines() {
    if line.trim().chars.any(is_other_line_break) {
      fail Mistake { line: index + 1, message: "this line has a line break that isn't LF or CR LF" }
    }

    code = line.cut('#').0.trim()
    if not code.is_empty() { lines.push(Line { number: index + 1, text: code }) }
  }

  lines
}

const name_bytes = ascii_set_where(c => c is 'a'..='z' | 'A'..='Z' | '0'..='9' | '-' | '_')

fn is_filler(word: Str) -> Bool { word.equals_no_case_ascii("filler") }

fn Line.check_name(self, word: Str) {
  if word.skip(0, name_bytes) < word.size or not word.bytes.any(byte => byte.is_letter()) {
    fail @mistake("'{word}' isn't a name: use letters, digits, - and _, with at least one letter")
  }

  if is_filler(word) { fail @mistake("only a field can be filler") }
}

// Reads a width, a position or a length.
fn Line.read_count(self, word: Str, what: Str) -> Size {
  if word.parse_digits(10) is some(number) and Size.of(number) is some(count) and count > 0 {
    return count
  }

  fail @mistake("a {what} is a whole number from 1 to {Size.largest()}, not '{word}'")
}

// Gives a name to a field or a group.
fn declare(edit inventory: Inventory, line: Line, record: Str, member: Str, area: Area) {
  from record, member

  line.check_name(member)
  if inventory.areas_by_name.put((record, member), area) is not none {
    fail line.mistake("{record}.{member} is declared twice")
  }
}

fn check_new_name(inventory: Inventory, line: Line, name: Str) {
  line.check_name(name)
  if inventory.find(name) is not none or inventory.buffers_by_name.has(name) {
    fail line.mistake("{name} is declared twice")
  }
}

// A group that hasn't ended yet. `index` is its position among the record's groups.
data OpenGroup { line: Line, index: Size, start: Size }

// Adds the record that `lines` begin with, and returns how many lines it took.
fn read_record(edit inventory: Inventory, name: Str, lines: [Line]) -> Size {
  from name, lines

  check_new_name(inventory, lines[0], name)

  id = inventory.records.size
  var size: Size = 0, fields = List<Field>(), groups = List<Group>(), open = List<OpenGroup>()
  for at in 1..lines.size {
    line = lines[at]
    match line.text.words().list() {
      ["record", _] => break
      ["group", group] => {
        open.push(OpenGroup { line, index: groups.size, start: size })
        groups.push(Group { name: group, span: Span { start: 0, end: 1 } })  // Set at its end.
      }
      ["end"] if open.pop() is some(opened) => {
        edit group = groups[opened.index]
        if size == opened.start { fail opened.line.mistake("group {group.name} has no fields") }
        group.span = Span { start: opened.start, end: size }
        declare(edit inventory, opened.line, name, group.name, Area {
          record: id,
          span: group.span,
        })
      }
      ["end"] => {
        if size == 0 { fail lines[0].mistake("record {name} has no fields") }
        inventory.areas_by_name[(name, none)] = Area {
          record: id,
          span: Span { start: 0, end: size },
        }

        inventory.records.push(Record { name, size, fields, groups })
        return at + 1
      }
      [field, width] => {
        end = Size.of(size + line.read_count(width, "width"))
          else fail line.mistake("record {name} is longer than {Size.largest()} bytes")
        span = Span { start: size, end }
        if not is_filler(field) {
          declare(edit inventory, line, name, field, Area { record: id, span })
        }

        fields.push(Field { name: if is_filler(field) { none } else { field }, span })
        size = end
      }
      else => fail line.mistake("expected 'NAME WIDTH', 'filler WIDTH', 'group NAME' or 'end'")
    }
  }

  fail lines[0].mistake("record {name} has no 'end'")
}

// Returns the numbers of the lines that begin a use of each buffer. Nothing else decides that. A
// buffer's uses stand at its place among the records, so they have to be known before the next
// record is read.
fn find_use_lines(lines: [Line]) -> Map<Str, List<Int>> {
  from lines

  var use_lines = Map<Str, List<Int>>()
  for line in lines {
    if line.text.starts_with("buffer") and line.text.words().list() is ["buffer", name, _] {
      use_lines[name] = []
    }
  }

  if use_lines.is_empty() { return use_lines }

  for line in lines {
    match line.text.words().list() {
      ["move", _, "to", name] | ["clear", name] => if edit use_lines.get(name) is some(numbers) {
        numbers.push(line.number)
      }
      else => {}
    }
  }

  use_lines
}

// Adds a buffer, and a record for each use that its programs will begin.
fn read_buffer(edit inventory: Inventory, line: Line, name: Str, length: Str, use_lines: [Int]) {
  from name

  check_new_name(inventory, line, name)
  size = line.read_count(length, "length")
  inventory.buffers_by_name[name] = inventory.buffers.size
  inventory.buffers.push(Buffer { name, size, first_record: inventory.records.size })
  for i, number in use_lines {
    // A use is still current on the line that ends it, since a move reads its source first.
    end = if use_lines.get(i + 1) is some(next) { next + 1 } else { Size.largest() }
    inventory.records.push(Record {
      name: "{name}@{number}",
      size,
      fields: [Field { name: none, span: Span { start: 0, end: size } }],
      groups: [],
      lifetime: Span { start: number + 1, end },
    })
  }
}

fn Line.outside_program(self, buffer: Buffer) -> Mistake {
  @mistake("buffer {buffer.name} can only be named inside a program")
}

// If `name` is a buffer, and `find_use_lines` put the start of its next use on this line, makes
// that use the current one and returns the buffer.
fn begin_use(edit inventory: Inventory, program: ProgramId?, line: Line, name: Str) -> BufferId? {
  id = try inventory.buffers_by_name.get(name)
  edit buffer = inventory.buffers[id]
  record = buffer.first_record + buffer.uses.size
  if inventory.records.get(record)?.lifetime?.start != line.number + 1 { return none }

  owner = program else fail line.outside_program(buffer)
  buffer.uses.push(Use { record, program: owner })
  inventory.programs[owner].buffers.push(id)
  id
}

// Finds a record, a group, a field, or the current use of a buffer.
fn find_base(inventory: Inventory, program: ProgramId?, line: Line, name: Str) -> Area {
  if inventory.find(name) is some(area) { return area }

  id = inventory.buffers_by_name.get(name)
    else fail line.mistake("no record, group or field is named '{name}'")
  buffer = inventory.buffers[id]
  reader = program else fail line.outside_program(buffer)
  if buffer.uses.last() is some(use) and use.program == reader {
    return Area { record: use.record, span: Span { start: 0, end: buffer.size } }
  }

  program_name = inventory.programs[reader].name
  fail line.mistake(
    "program {program_name} has to clear {name}, or move something to all of it, first"
  )
}

// Reads a place, such as WORK, WORK.BODY or WORK.BODY(3:8), and notes it if it's a slice.
fn read_place(edit inventory: Inventory, program: ProgramId?, line: Line, word: Str) -> Area {
  from word

  (name, after_name) = word.cut('(')
  base = find_base(inventory, program, line, name)
  bounds = after_name else return base
  (first, some(length)) = (bounds.strip_suffix(")") else "").cut(':')
    else fail line.mistake("expected a slice such as {name}(1:8), not '{word}'")

  start = base.span.start + line.read_count(first, "position") - 1
  end = start + line.read_count(length, "length")
  if end > base.span.end {
    fail line.mistake("{word} goes past the end of {name}, whose width is {base.span.size()}")
  }

  area = Area { record: base.record, span: Span { start, end } }
  inventory.slices.push(FixedSlice {
    line: line.number,
    base_name: name,
    base_start: base.span.start,
    area,
  })

  area
}

fn read_operation(
  edit inventory: Inventory,
  program: ProgramId?,
  line: Line,
  kind: Kind,
  first: Str,
  second: Str,
) {
  from line, first, second

  if kind is :overlay and inventory.buffers_by_name.has(first.cut('(').0) {
    fail line.mistake("a buffer can't be an overlay's view: lay the record over the buffer")
  }

  // The source comes first, since it may be the use that this move ends.
  source = read_place(edit inventory, program, line, first)
  begins_use_of = begin_use(edit inventory, program, line, second)
  target = read_place(edit inventory, program, line, second)

  // The view would spill onto bytes that the line doesn't name, and we'd miss what they share.
  if kind is :overlay and source.span.size() > target.span.size() {
    fail line.mistake("{first} is longer than {second}, so it can't be an overlay on it")
  }

  inventory.operations.push(Operation {
    line: line.number,
    text: line.text,
    kind,
    source,
    target,
    begins_use_of,
  })
}

fn read_statement(edit inventory: Inventory, program: ProgramId?, line: Line) {
  from line

  match line.text.words().list() {
    ["move", source, "to", target] =>
      read_operation(edit inventory, program, line, :move, source, target)
    ["overlay", view, "on", base] =>
      read_operation(edit inventory, program, line, :overlay, view, base)
    ["slice", place] if place.has('(') => _ = read_place(edit inventory, program, line, place)
    ["clear", name] => if begin_use(edit inventory, program, line, name) is none {
      fail line.mistake("only a whole buffer can be cleared, not '{name}'")
    }
    ["record", ..] => fail line.mistake("expected 'record NAME'")
    ["buffer", ..] => fail line.mistake("expected 'buffer NAME LENGTH'")
    ["program", ..] => fail line.mistake("expected 'program NAME'")
    ["move", ..] => fail line.mistake("expected 'move PLACE to PLACE'")
    ["overlay", ..] => fail line.mistake("expected 'overlay PLACE on PLACE'")
    ["slice", ..] => fail line.mistake("expected 'slice PLACE(POSITION:LENGTH)'")
    ["clear", ..] => fail line.mistake("expected 'clear BUFFER'")
    else => fail line.mistake(
      "expected 'record', 'move', 'overlay', 'slice', 'file', 'buffer', 'program' or 'clear'"
    )
  }
}

fn read_file(edit inventory: Inventory, edit file_names: Set<Text>, line: Line) {
  from line

  ["file", name, "of", record] =
    line.text.words().list() else fail line.mistake("expected 'file NAME of RECORD'")
  if inventory.buffers_by_name.has(record) {
    fail line.mistake("buffer {record} can't be a file's record")
  }

  area = inventory.areas_by_name.get((record, none))
    else fail line.mistake("no record is named '{record}'")
  if name.chars.any(c => c.is_unsafe_to_print()) {
    fail line.mistake("a file's name can't have control characters")
  }

  if not file_names.add(name) { fail line.mistake("file {name} is declared twice") }
  inventory.files.push(DataFile { name, record: area.record })
}

// Returns the lines between the first, which begins a program, and that program's end.
fn program_body(name: Str, lines: [Line]) -> [Line] {
  from lines

  for at in 1..lines.size {
    line = lines[at]
    if line.text == "end" { return lines[1..at] }
    if line.text.words().first() is some(word)
        and word is "program" | "record" | "buffer" | "file" {
      fail line.mistake("a {word} can't be declared inside program {name}")
    }
  }

  fail lines[0].mistake("program {name} has no 'end'")
}

fn positions(first: Size, past: Size) -> List<Size> { List.filled_by(past - first, i => first + i) }

fn read_program(edit inventory: Inventory, name: Str, body: [Line]) {
  from name, body

  first_operation = inventory.operations.size
  first_slice = inventory.slices.size
  id = inventory.programs.size
  inventory.programs.push(Program { name })
  for line in body { read_statement(edit inventory, id, line) }

  inventory.programs[id].operations = positions(first_operation, inventory.operations.size)
  inventory.programs[id].slices = positions(first_slice, inventory.slices.size)
}

// What's left to read once the layouts are known.
type Item = statement(Line) | file(Line) | program(name: Str, body: [Line])

// Most lines declare nothing, and this saves splitting those twice.
fn Line.declaration(self) -> List<Str> {
  if @text.words().first() is some("record" | "buffer" | "program" | "file") {
    @text.words().list()
  } else {
    []
  }
}

fn stale_mistake(inventory: Inventory, stale: StaleView) -> Mistake {
  name = inventory.records[stale.view].name
  var message = "{name} is laid over a buffer, but not over the use that's current here"
  if stale.overlay is some(id) {
    message.add(": repeat the overlay above this line ({inventory.operations[id].text})")
  }

  Mistake { line: stale.line, message }
}

pub fn parse(text: Str) -> Inventory {
  lines = read_lines(text)
  use_lines = find_use_lines(lines)

  // Records and buffers are read first, so that a statement can name one that's declared below it.
  var inventory = Inventory {}, items = List<Item>(), program_names = Set<Text>(), at = 0
  while at < lines.size {
    line = lines[at]
    match line.declaration() {
      ["record", name] => at += read_record(edit inventory, name, lines[at..])
      ["buffer", name, length] => {
        numbers = use_lines.get(name) else panic("it has every buffer")
        read_buffer(edit inventory, line, name, length, numbers)
        at += 1
      }
      ["program", name] => {
        line.check_name(name)
        if not program_names.add(name) { fail line.mistake("program {name} is declared twice") }

        body = program_body(name, lines[at..])
        items.push(:program(name, body))
        at += body.size + 2
      }
      ["file", ..] => {
        items.push(:file(line))
        at += 1
      }
      else => {
        items.push(:statement(line))
        at += 1
      }
    }
  }

  var file_names = Set<Text>()
  for item in items {
    match item {
      :statement(line) => read_statement(edit inventory, none, line)
      :file(line) => read_file(edit inventory, edit file_names, line)
      :program(name, body) => read_program(edit inventory, name, body)
    }
  }

  if find_stale_view(inventory) is some(stale) { fail stale_mistake(inventory, stale) }

  inventory
}
