import random
import ./program_model { for_valid_samples }
import ./samples { expand, for_samples }
import ./stages { find_mistake }

fn area(record: Size, start: Size, end: Size) -> Area { Area { record, span: Span { start, end } } }

fn mistake_in(text: Str) -> Text {
  mistake = find_mistake(text) else return "no mistake"
  "{mistake.line}: {mistake.message}"
}

const layouts = """
  # The master record.
  record CUSTOMER
    KIND 1
    group KEY      # Groups can nest.
      group INNER
        NUMBER 8
      end
      FILLER 2
    end
    filler 4
  end

  record WORK
    NUMBER 30
  end
  """

test "fields follow each other, and a group covers its fields" {
  inventory = parse(layouts)
  expect inventory.find("CUSTOMER") == area(0, 0, 15)
  expect inventory.find("CUSTOMER.KEY") == area(0, 1, 11)
  expect inventory.find("CUSTOMER.INNER") == area(0, 1, 9)
  expect inventory.find("CUSTOMER.NUMBER") == area(0, 1, 9)
  expect inventory.find("WORK.NUMBER") == area(1, 0, 30)
  expect inventory.find(each("CUSTOMER.filler", "CUSTOMER.", "NUMBER", "customer")) is none
  expect inventory.records[0].fields.map(field => field.is_filler()) == [false, false, true, true]
}

test "a file from Windows reads the same" {
  expect parse("\u{feff}record A\r\n\tX\t2\r\nend\r\n").find("A.X") == area(0, 0, 2)
}

test "a page break, or one CR too many, is just white space at either end of a line" {
  expect parse("\u{c}record A\r\r\nX 2 # A note.\r\r\n\u{c}\nend").find("A.X") == area(0, 0, 2)
}

test "a line break of another kind can't hide a statement in a comment" {
  ending = each("\r", "\u{85}", "\u{2028}", "\u{2029}")
  expect mistake_in("record A\nX 1\nend\n# The moves.{ending}move A to A{ending}")
    == "4: this line has a line break that isn't LF or CR LF"
}

test "whatever ends a line, the inventory is read in full or else refused" (seed: u32) {
  var rng = random.new(Int(seed))
  for_samples(seed, sample => {
    ending = ["\n", "\r\n", "\r", "\u{b}", "\u{c}", "\u{85}", "\u{2028}", "\u{2029}"][rng.below(8)]
    lines = sample.text.lines()
    odd_line = rng.below(lines.size)
    var text = ""
    for i, line in lines {
      text.add(line)
      if rng.chance(0.5) { text.add("  # A note.") }
      text.add(if i == odd_line { ending } else { "\n" })
    }

    inventory = parse(text) catch _ {
      expect not ending.ends_with("\n")
      return
    }

    expect inventory.records.map(record => record.fields.size)
      == sample.records.map(fields => fields.size)
    expect inventory.operations.size == sample.operations.size
    expect inventory.slices.size == sample.slices.size
    expect inventory.files.size == sample.records.size
  })
}

test "a mistake in a layout is reported with its line" {
  expect mistake_in("record A\nX 1") == "1: record A has no 'end'"
  expect mistake_in("record A\nX 1\nrecord B\nX 1\nend") == "1: record A has no 'end'"
  expect mistake_in("\nrecord A\nend") == "2: record A has no fields"
  expect mistake_in("record A\nX 1\ngroup G\nend\nend") == "3: group G has no fields"
  expect mistake_in("record A\nX 1\nX 2\nend") == "3: A.X is declared twice"
  expect mistake_in("record A\nX 1\nend\nrecord A\nY 1\nend") == "4: A is declared twice"
  expect mistake_in("record A\nX 1\nend\nrecord A\nX 1\nend") == "4: A is declared twice"
  expect mistake_in("record A\ngroup filler\nX 1\nend\nend") == "2: only a field can be filler"
  expect mistake_in("record A\nX.Y 1\nend").starts_with("2: 'X.Y' isn't a name")
  expect mistake_in("record A\n05 1\nend").starts_with("2: '05' isn't a name")
  expect mistake_in("record A\nX\nend").starts_with("2: expected 'NAME WIDTH'")
  expect mistake_in("record A\nX 72057594037927936\nY 1\nend")
    == "3: record A is longer than 72057594037927936 bytes"

  width = each("0", "-1", "+1", "x", "72057594037927937", "99999999999999999999")
  expect mistake_in("record A\nX {width}\nend")
    == "2: a width is a whole number from 1 to 72057594037927936, not '{width}'"
}

test "statements name places, above or below their layouts" {
  inventory = parse(
    "move CUSTOMER to WORK.NUMBER  # copy\n{layouts}\n"
      + "overlay CUSTOMER.KEY(2:3) on WORK\nslice WORK(30:1)\nfile BANK.MASTER of CUSTOMER"
  )

  [move, overlay] = inventory.operations else panic("two operations")
  expect move.line == 1 and move.text == "move CUSTOMER to WORK.NUMBER" and move.kind is :move
  expect move.source == area(0, 0, 15) and move.target == area(1, 0, 30)
  expect move.carried_areas() == (area(0, 0, 15), area(1, 0, 15))
  expect overlay.kind is :overlay and overlay.source == area(0, 2, 5)
  expect inventory.slices.map(slice => slice.area) == [area(0, 2, 5), area(1, 29, 30)]
  expect inventory.slices[0].base_name == "CUSTOMER.KEY" and inventory.slices[0].base_start == 1
  expect inventory.files == [DataFile { name: "BANK.MASTER", record: 0 }]
}

fn mistake_in_statement(line: Str) -> Text { mistake_in("{line}\n{layouts}") }

test "a mistake in a statement is reported with its line" {
  expect mistake_in_statement("move WORK to X") == "1: no record, group or field is named 'X'"
  expect mistake_in_statement("move WORK CUSTOMER") == "1: expected 'move PLACE to PLACE'"
  expect mistake_in_statement("copy WORK").starts_with("1: expected 'record', 'move'")
  expect mistake_in_statement("slice WORK") == "1: expected 'slice PLACE(POSITION:LENGTH)'"
  expect mistake_in_statement("slice WORK(0:1)").starts_with("1: a position is a whole number")
  expect mistake_in_statement("slice WORK(1:0)").starts_with("1: a length is a whole number")
  expect mistake_in_statement("slice CUSTOMER.NUMBER(2:8)")
    == "1: CUSTOMER.NUMBER(2:8) goes past the end of CUSTOMER.NUMBER, whose width is 8"
  expect mistake_in_statement("overlay WORK on CUSTOMER")
    == "1: WORK is longer than CUSTOMER, so it can't be an overlay on it"
  expect mistake_in_statement(each("file", "file F WORK")) == "1: expected 'file NAME of RECORD'"
  expect mistake_in_statement("file F of WORK.NUMBER") == "1: no record is named 'WORK.NUMBER'"
  expect mistake_in_statement("file F of WORK\nfile F of CUSTOMER") == "2: file F is declared twice"
  expect mistake_in_statement("file \u{1b}[2J of WORK")
    == "1: a file's name can't have control characters"

  slice = each("WORK(", "WORK(1)", "WORK(1:2")
  expect mistake_in_statement("slice {slice}")
    == "1: expected a slice such as WORK(1:8), not '{slice}'"
}

test "a program has the operations and slices up to its end" {
  inventory = parse(
    "move WORK(1:2) to WORK\nprogram WORK\nslice WORK(1:3)\nmove WORK(1:4) to CUSTOMER\nend\n"
      + "program IDLE\nend\nmove CUSTOMER to WORK\n{layouts}"
  )

  expect inventory.operations.map(operation => operation.line) == [1, 4, 8]
  expect inventory.programs.map(program => program.name) == ["WORK", "IDLE"]
  expect inventory.programs.map(program => program.operations) == [[1], []]
  expect inventory.programs.map(program => program.slices) == [[1, 2], []]
}

test "a mistake in a program is reported with its line" {
  expect mistake_in("\nprogram P\nmove A to B") == "2: program P has no 'end'"
  expect mistake_in("program P\nend\nprogram P\nend") == "3: program P is declared twice"
  expect mistake_in("program P\nend\nend").starts_with("3: expected 'record', 'move'")
  expect mistake_in("program P.Q\nend").starts_with("1: 'P.Q' isn't a name")
  expect mistake_in("program\nend") == "1: expected 'program NAME'"
  expect mistake_in("program P\nprogram Q\nend\nend")
    == "2: a program can't be declared inside program P"
  expect mistake_in("program P\nrecord A\nX 1\nend\nend")
    == "2: a record can't be declared inside program P"
  expect mistake_in_statement("program P\nfile F of WORK\nend")
    == "2: a file can't be declared inside program P"
}

test "a field can still be called by a statement's first word" {
  word = each("program", "buffer", "clear")
  expect parse("record A\n{word} 2\nend").find("A.{word}") == area(0, 0, 2)
}

const with_buffers = """
  record A
    N 8
  end
  buffer W 12
  buffer X 9
  record B
    N 8
  end
  """

test "each use is a record of filler, at its buffer's place" {
  inventory = parse("""
    program P
      move A to X
      move A to W
      move W(3:8) to W
      move X to W(1:9)
      overlay B on W
      clear W
      slice W(2:1)
    end
    {with_buffers}
    """)

  expect inventory.records.map(record => record.name) == ["A", "W@3", "W@4", "W@7", "X@2", "B"]
  expect inventory.records[1].fields == [Field { name: none, span: Span { start: 0, end: 12 } }]
  expect inventory.operations.map(operation => (operation.source, operation.target)) == [
    (area(0, 0, 8), area(4, 0, 9)),
    (area(0, 0, 8), area(1, 0, 12)),
    (area(1, 2, 10), area(2, 0, 12)),
    (area(4, 0, 9), area(2, 0, 9)),
    (area(5, 0, 8), area(2, 0, 12)),
  ]

  expect inventory.slices.map(slice => (slice.base_name, slice.area.record))
    == [("W", 1), ("W", 2), ("W", 3)]
}

test "a use is current from the line after its first, through the one that begins the next" {
  inventory = parse(expand("program P; clear W; clear X; move W to W; end") + with_buffers)
  expect inventory.records.map(record => record.lifetime) == [
    none,
    Span { start: 3, end: 5 },
    Span { start: 5, end: Size.largest() },
    Span { start: 4, end: Size.largest() },
    none,
  ]
}

test "just the records that are a buffer's uses have lifetimes" (seed: u32) {
  for_valid_samples(seed, sample => {
    text = sample.text()
    inventory = parse(text)
    uses = inventory.buffers.flat_map(buffer => buffer.uses)
    expect Set.of(uses.map(use => copy inventory.records[use.record].name))
      == Set.of(sample.uses.map(use => "W{use.buffer}@{use.line}"))
    for id, record in inventory.records {
      expect record.is_use() == uses.any(use => use.record == id)
    }
  })
}

fn mistake_with_buffers(short: Str) -> Text { mistake_in(expand(short) + with_buffers) }

test "a mistake in a buffer's declaration is reported with its line" {
  expect mistake_in("buffer W 1\nbuffer W 1") == "2: W is declared twice"
  expect mistake_in("buffer W 1\nrecord W\nX 1\nend") == "2: W is declared twice"
  expect mistake_in("record W\nX 1\nend\nbuffer W 1") == "4: W is declared twice"
  expect mistake_in("buffer W") == "1: expected 'buffer NAME LENGTH'"
  expect mistake_in("buffer W 0").starts_with("1: a length is a whole number")
  expect mistake_in("buffer W@2 1").starts_with("1: 'W@2' isn't a name")
  expect mistake_in("program P\nbuffer W 1\nend")
    == "2: a buffer can't be declared inside program P"
}

test "a buffer can be named only in a program that has begun a use of it" {
  outside = each("move A to W", "move W to A", "overlay A on W", "slice W(1:1)", "clear W")
  expect mistake_with_buffers("program P; clear W; end; {outside}")
    == "4: buffer W can only be named inside a program"

  early = each("move W to A", "move W to W", "move A to W(1:12)", "overlay A on W", "slice W(1:1)")
  expect mistake_with_buffers("program P; clear W; end; program Q; clear X; {early}; clear W; end")
    == "6: program Q has to clear W, or move something to all of it, first"
}

fn mistake_in_use(line: Str) -> Text { mistake_with_buffers("program P; clear W; {line}; end") }

test "a buffer isn't a file's record or a view, and nothing else can be cleared" {
  expect mistake_with_buffers("file F of W") == "1: buffer W can't be a file's record"
  expect mistake_in_use("overlay {each("W", "W(1:4)")} on {each("A", "W")}")
    == "3: a buffer can't be an overlay's view: lay the record over the buffer"
  expect mistake_in_use("clear") == "3: expected 'clear BUFFER'"
  expect mistake_in_use("move W@2 to A") == "3: no record, group or field is named 'W@2'"
  expect mistake_in_use("slice W(12:2)") == "3: W(12:2) goes past the end of W, whose width is 12"

  name = each("A", "A.N", "W(1:12)", "Y")
  expect mistake_in_use("clear {name}") == "3: only a whole buffer can be cleared, not '{name}'"
}
