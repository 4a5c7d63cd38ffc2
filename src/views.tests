import ./parse { parse }
import ./samples

// The lines are separated by semicolons. Returns the one with a stale view, if there is one.
fn stale_line(lines: Str) -> Int? {
  layouts = samples.expand("A N:8; V N:8; PART N:4; TINY N:2")
  _ = parse("{lines.replace(";", "\n")}\nbuffer W 8\nbuffer X 8\n{layouts}") catch mistake {
    expect mistake.message.ends_with(
      " is laid over a buffer, but not over the use that's current here"
    )
    return mistake.line
  }

  none
}

test "a view can be named anywhere in a use that it's laid over, and nowhere else" {
  line = each("move V.N to A", "move A to V", "slice V.N(1:2)", "overlay V on A", "move V to X")
  expect stale_line("program P; clear W; {line}; overlay V on W; {line}; end") is none
  expect stale_line("program P; {line}; clear W; overlay V on W; end") == 2
  expect stale_line("program P; clear W; overlay V on W(1:8); move A to W; {line}; end") == 5
  expect stale_line("program P; clear W; overlay V on W; clear W; {line}; overlay V on W; end")
    is none
}

test "a move reads its view before it begins a use" {
  expect stale_line("program P; clear W; overlay V on W; move V to W; end") is none
  expect stale_line("program P; clear W; move V to W; overlay V on W; end") == 3
}

test "a view of two buffers needs a current use of only one" {
  start = "program P; clear W; clear X; overlay V on W; overlay V on X; clear W"
  expect stale_line("{start}; move V to A; end") is none
  expect stale_line("{start}; clear X; move V to A; end") == 8
}

test "a view is just a record outside the program that lays it over a buffer" {
  laid = "program P; clear W; overlay V on W; clear W; end"
  expect stale_line("{laid}; move V to A; program Q; clear W; move V to A; end") is none
}

test "a view of a view is laid over the buffer too" {
  start = "program P; clear W; overlay V on W"
  rest = "clear W; move TINY to A; end"
  expect stale_line("{start}; overlay TINY on PART; overlay PART on V; {rest}") == 7
  expect stale_line("{start}; overlay TINY on PART; {rest}; overlay PART on V") == 6
  expect stale_line("{start}; overlay PART on V; {rest}; overlay TINY on PART") == 6
  expect stale_line("{start}; overlay A on V; overlay V on A; clear W; move A to X; end") == 7

  expect stale_line("{start}; overlay TINY on V; clear W; overlay V on W; slice TINY(1:1); end")
    is none
  expect stale_line("{start}; {rest}; program Q; overlay TINY on V; end") is none
  expect stale_line("{start}; overlay V on A; {rest}") is none
}
