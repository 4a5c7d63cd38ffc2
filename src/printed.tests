// Reads a report back as an analyst would, from its text alone. Offsets here count from 0.
import ./samples { Sample }

// One line of a chain. `from` and `to` are positions in the list of places.
pub data Link { from: Int, to: Int, line: Int, text: Text }

pub data Bytes { record: Int, start: Int, end: Int }

pub data PrintedPlace {
  bytes: Bytes,
  fields: Text,
  contents: Text,
  chain_start: Int = 0,  // The original, unless the chain goes on from another place's.
  chain: List<Link> = [],
}

// The numbers in a text, in order. A sample's names have one each, so R1(3:2) gives 1, 3 and 2.
pub fn numbers(text: Str) -> List<Int> {
  text.split_in(non_digits).filter_map(word => word.to_int())
}

const non_digits = ascii_set_where(c => c is not '0'..='9')

pub fn read_bytes(text: Str) -> Bytes {
  [record, position, size] = numbers(text) else panic("expected one slice")
  Bytes { record, start: position - 1, end: position - 1 + size }
}

fn cut_at(text: Str, separator: Str) -> (Str, Str) {
  from text

  (before, some(after)) = text.cut_text(separator) else panic("a line lacks a separator")
  (before, after)
}

// The lines under a title, without their indents.
pub fn section(report: Str, title: Str) -> List<Str> {
  lines = cut_at(report, "\n{title}\n").1.cut_text("\n\n").0.lines().map(line => line.trim())
  if lines == ["none"] { [] } else { lines }
}

pub fn read_places(report: Str) -> List<PrintedPlace> {
  var places = List<PrintedPlace>()
  for line in section(report, "Where the number goes") {
    if line.starts_with("the chain of") {
      places[places.size - 1].chain_start = numbers(line)[0] - 1
      continue
    }

    (head, text) = cut_at(line, ": ")
    if head.contains("->") and numbers(head) is [from, to, number] {
      places[places.size - 1].chain.push(Link { from: from - 1, to: to - 1, line: number, text })
    } else {
      (bytes, fields) = cut_at(cut_at(head, "[{places.size + 1}] ").1, " in ")
      places.push(PrintedPlace { bytes: read_bytes(bytes), fields, contents: text })
    }
  }

  places
}

// Returns each (record, offset, byte of the number) that a place says it has.
pub fn facts_of(place: PrintedPlace, sample: Sample) -> List<(Int, Int, Int)> {
  (first, last) = match numbers(place.contents) {
    [only] => (only, only)
    [low, high] => (low, high)
    else => (1, sample.number().size())
  }

  Bytes { record, start, end } = place.bytes
  expect last - first + 1 == end - start
  List.filled_by(end - start, k => (record, start + k, first - 1 + k))
}

// A position or a width, before and after the change.
pub fn read_change(text: Str) -> (Int, Int) {
  match numbers(text) {
    [same] => (same, same)
    [before, after] if before != after => (before, after)
    else => panic("expected a number, or a change to one")
  }
}

pub data Row { name: Text, position: (Int, Int), width: (Int, Int), notes: List<Text> }
pub data Layout { record: Int, length: (Int, Int), rows: List<Row> = [] }

pub fn read_layouts(report: Str) -> List<Layout> {
  var layouts = List<Layout>()
  for line in section(report, "New layouts") {
    if line.cut_text(", length ") is (name, some(length)) {
      layouts.push(Layout { record: numbers(name)[0], length: read_change(length) })
    } else if not line.starts_with("field") {
      cells = line.split_text("  ").filter(cell => not cell.is_blank())
      layouts[layouts.size - 1].rows.push(Row {
        name: cells[0],
        position: read_change(cells[1]),
        width: read_change(cells[2]),
        notes: if cells.size > 3 { cells[3].split(',').map(note => copy note.trim()) } else { [] },
      })
    }
  }

  layouts
}

pub fn Row.given_up(self) -> List<Bytes> {
  @notes.filter_map(note => read_bytes(try note.strip_prefix("gives up spare ")))
}

// Returns each (record, offset) that the report says is given up.
pub fn read_cuts(report: Str) -> Set<(Int, Int)> {
  var cut = Set<(Int, Int)>()
  for layout in read_layouts(report) {
    for bytes in layout.rows.flat_map(row => row.given_up()) {
      for offset in bytes.start..bytes.end { cut.add((bytes.record, offset)) }
    }
  }

  cut
}

// The layouts without their notes, whose places are numbered in the order of the operations.
pub fn bare_layouts(output: Str) -> List<Layout> {
  var layouts = read_layouts(output)
  for edit layout in layouts {
    for edit row in layout.rows { row.notes.clear() }
  }

  layouts
}
