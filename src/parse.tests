fn area(record: Size, start: Size, end: Size) -> Area { Area { record, span: Span { start, end } } }

fn mistake_in(text: Str) -> Text {
  _ = parse(text) catch e { return "{e.line}: {e.message}" }
  "no mistake"
}

const layouts = """
  # The master record.
  record CUSTOMER
    KIND 1
    group KEY      # Groups can nest.
      group INNER
        NUMBER 8
      end
      FILLER 2
    end
    filler 4
  end

  record WORK
    NUMBER 30
  end
  """

test "fields follow each other, and a group covers its fields" {
  inventory = parse(layouts)
  expect inventory.find("CUSTOMER") == area(0, 0, 15)
  expect inventory.find("CUSTOMER.KEY") == area(0, 1, 11)
  expect inventory.find("CUSTOMER.INNER") == area(0, 1, 9)
  expect inventory.find("CUSTOMER.NUMBER") == area(0, 1, 9)
  expect inventory.find("WORK.NUMBER") == area(1, 0, 30)
  expect inventory.find(each("CUSTOMER.filler", "CUSTOMER.", "NUMBER", "customer")) is none
  expect inventory.records[0].fields.map(field => field.is_filler()) == [false, false, true, true]
}

test "a file from Windows reads the same" {
  expect parse("\u{feff}record A\r\n\tX\t2\r\nend\r\n").find("A.X") == area(0, 0, 2)
}

test "a mistake in a layout is reported with its line" {
  expect mistake_in("record A\nX 1") == "1: record A has no 'end'"
  expect mistake_in("record A\nX 1\nrecord B\nX 1\nend") == "1: record A has no 'end'"
  expect mistake_in("\nrecord A\nend") == "2: record A has no fields"
  expect mistake_in("record A\nX 1\ngroup G\nend\nend") == "3: group G has no fields"
  expect mistake_in("record A\nX 1\nX 2\nend") == "3: A.X is declared twice"
  expect mistake_in("record A\nX 1\nend\nrecord A\nY 1\nend") == "4: A is declared twice"
  expect mistake_in("record A\nX 1\nend\nrecord A\nX 1\nend") == "4: A is declared twice"
  expect mistake_in("record A\ngroup filler\nX 1\nend\nend") == "2: only a field can be filler"
  expect mistake_in("record A\nX.Y 1\nend").starts_with("2: 'X.Y' isn't a name")
  expect mistake_in("record A\n05 1\nend").starts_with("2: '05' isn't a name")
  expect mistake_in("record A\nX\nend").starts_with("2: expected 'NAME WIDTH'")
  expect mistake_in("record A\nX 72057594037927936\nY 1\nend")
    == "3: record A is longer than 72057594037927936 bytes"

  width = each("0", "-1", "+1", "x", "72057594037927937", "99999999999999999999")
  expect mistake_in("record A\nX {width}\nend")
    == "2: a width is a whole number from 1 to 72057594037927936, not '{width}'"
}
