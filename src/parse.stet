// Reads an inventory from the text format that README.md describes.
import ./inventory { Area, Field, Group, Inventory, Record }
import ./spans { Span }

pub data Mistake { line: Int, message: Text }

// A line that isn't blank, without its comment.
data Line { number: Int, text: Str }

fn Line.mistake(self, take message: Text) -> Mistake { Mistake { line: @number, message } }

fn read_lines(text: Str) -> List<Line> {
  var lines = List<Line>()
  for index, line in text.lines() {
    code = line.cut('#').0.trim()
    if not code.is_empty() { lines.push(Line { number: index + 1, text: code }) }
  }

  lines
}

const name_bytes = ascii_set_where(c => c is 'a'..='z' | 'A'..='Z' | '0'..='9' | '-' | '_')

fn is_filler(word: Str) -> Bool { word.equals_no_case_ascii("filler") }

fn Line.check_name(self, word: Str) {
  if word.skip(0, name_bytes) < word.size or not word.bytes.any(byte => byte.is_letter()) {
    fail @mistake("'{word}' isn't a name: use letters, digits, - and _, with at least one letter")
  }

  if is_filler(word) { fail @mistake("only a field can be filler") }
}

// Reads a width, a position or a length.
fn Line.read_count(self, word: Str, what: Str) -> Size {
  if word.parse_digits(10) is some(number) and Size.of(number) is some(count) and count > 0 {
    return count
  }

  fail @mistake("a {what} is a whole number from 1 to {Size.largest()}, not '{word}'")
}

// Gives a name to a field or a group.
fn declare(edit inventory: Inventory, line: Line, record: Str, member: Str, area: Area) {
  from record, member

  line.check_name(member)
  if inventory.areas_by_name.put((record, member), area) is not none {
    fail line.mistake("{record}.{member} is declared twice")
  }
}

// A group that hasn't ended yet. `index` is its position among the record's groups.
data OpenGroup { line: Line, index: Size, start: Size }

// Adds the record that `lines` begin with, and returns how many lines it took.
fn read_record(edit inventory: Inventory, name: Str, lines: [Line]) -> Size {
  from name, lines

  lines[0].check_name(name)
  if inventory.find(name) is not none { fail lines[0].mistake("{name} is declared twice") }

  id = inventory.records.size
  var size: Size = 0, fields = List<Field>(), groups = List<Group>(), open = List<OpenGroup>()
  for at in 1..lines.size {
    line = lines[at]
    match line.text.words().list() {
      ["record", _] => break
      ["group", group] => {
        open.push(OpenGroup { line, index: groups.size, start: size })
        groups.push(Group { name: group, span: Span { start: 0, end: 1 } })  // Set at its end.
      }
      ["end"] if open.pop() is some(opened) => {
        edit group = groups[opened.index]
        if size == opened.start { fail opened.line.mistake("group {group.name} has no fields") }
        group.span = Span { start: opened.start, end: size }
        declare(edit inventory, opened.line, name, group.name, Area {
          record: id,
          span: group.span,
        })
      }
      ["end"] => {
        if size == 0 { fail lines[0].mistake("record {name} has no fields") }
        inventory.areas_by_name[(name, none)] = Area {
          record: id,
          span: Span { start: 0, end: size },
        }

        inventory.records.push(Record { name, size, fields, groups })
        return at + 1
      }
      [field, width] => {
        end = Size.of(size + line.read_count(width, "width"))
          else fail line.mistake("record {name} is longer than {Size.largest()} bytes")
        span = Span { start: size, end }
        if not is_filler(field) {
          declare(edit inventory, line, name, field, Area { record: id, span })
        }

        fields.push(Field { name: if is_filler(field) { none } else { field }, span })
        size = end
      }
      else => fail line.mistake("expected 'NAME WIDTH', 'filler WIDTH', 'group NAME' or 'end'")
    }
  }

  fail lines[0].mistake("record {name} has no 'end'")
}

pub fn parse(text: Str) -> Inventory {
  lines = read_lines(text)
  var inventory = Inventory {}, at = 0
  while at < lines.size {
    ["record", name] =
      lines[at].text.words().list() else fail lines[at].mistake("expected 'record NAME'")
    at += read_record(edit inventory, name, lines[at..])
  }

  inventory
}
