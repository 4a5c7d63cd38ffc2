import ./main { Failure, analyze }
import ./parse { Mistake }
import ./program_model { stale_line }
import ./program_samples { for_program_samples }
import ./samples { expand }
import ./stages { find_mistake }

fn mistake_with_views(short: Str) -> Mistake? {
  find_mistake(expand("{short}; buffer W 8; buffer X 8; A N:8; V N:8; U N:8; PART N:4; TINY N:2"))
}

const stale = "is laid over a buffer, but not over the use that's current here"

// Returns the line with a stale view, if there is one.
fn refused_at(short: Str) -> Int? {
  mistake = try mistake_with_views(short)
  expect mistake.message.cut(' ').1?.cut(':').0 == stale
  mistake.line
}

test "a view can be named in a use that it's laid over, unless it's still on an earlier one" {
  line = each("move V.N to A", "move A to V", "slice V.N(1:2)", "overlay V on A", "move V to X")
  expect refused_at("program P; clear W; {line}; overlay V on W; {line}; end") is none
  expect refused_at("program P; {line}; clear W; overlay V on W; end") == 2
  expect refused_at("program P; clear W; overlay V on W(1:8); move A to W; {line}; end") == 5
  expect refused_at("program P; clear W; overlay V on W; clear W; {line}; overlay V on W; end")
    == if line.starts_with("overlay") { none } else { 5 }
}

test "a move reads its view before it begins a use" {
  expect refused_at("program P; clear W; overlay V on W; move V to W; end") is none
  expect refused_at("program P; clear W; move V to W; overlay V on W; end") == 3
}

test "a view of two buffers lies on the one that it was laid over last" {
  start = "program P; clear W; clear X; overlay V on W; overlay V on X; clear W"
  expect refused_at("{start}; move V to A; end") is none
  expect refused_at("{start}; clear X; move V to A; end") == 8
  expect refused_at("{start}; overlay V on W; clear W; move V to A; end") == 9
}

test "a view is just a record outside the program that lays it over a buffer" {
  laid = "program P; clear W; overlay V on W; clear W; end"
  expect refused_at("{laid}; move V to A; program Q; clear W; move V to A; end") is none
}

test "a view of a view is laid over the buffer too" {
  start = "program P; clear W; overlay V on W"
  rest = "clear W; move TINY to A; end"
  expect refused_at("{start}; overlay TINY on PART; overlay PART on V; {rest}") == 7
  expect refused_at("{start}; overlay TINY on PART; {rest}; overlay PART on V") == 6
  expect refused_at("{start}; overlay PART on V; {rest}; overlay TINY on PART") == 6
  expect refused_at("{start}; overlay A on V; overlay V on A; clear W; move A to X; end") == 7

  expect refused_at("{start}; overlay TINY on V; clear W; overlay V on W; slice TINY(1:1); end")
    is none
  expect refused_at("{start}; {rest}; program Q; overlay TINY on V; end") is none
  expect refused_at("{start}; overlay V on A; {rest}") is none
}

test "the message names the view, and the overlay to repeat if that would help" {
  laid = "program P; clear W; overlay V on W(1:8); overlay U on V; clear W"
  advice = "repeat the overlay above this line (overlay V on W(1:8))"
  expect mistake_with_views("{laid}; move V to A; end")?.message == "V {stale}: {advice}"
  expect mistake_with_views("{laid}; move A to U; overlay V on W; end")?.message
    == "U {stale}: {advice}"
  expect mistake_with_views("program P; move V to A; clear W; overlay V on W; end")?.message
    == "V {stale}"
}

test "a line that's stale in both ways is refused for the view that's left behind" {
  line = each("move U to V", "move V to U")
  program = "program P; clear W; overlay V on W; clear W; {line}; clear X; overlay U on X; end"
  expect mistake_with_views(program)?.message
    == "V {stale}: repeat the overlay above this line (overlay V on W)"
}

test "just the bytes that have been laid again may be named, even by a move that's cut short" {
  start = "program P; clear W; overlay V on W; clear W; overlay V(3:4) on W(1:4)"
  expect refused_at("{start}; slice V(3:4); move V(3:2) to A; move A to V(5:2); end") is none
  expect refused_at("{start}; {each("slice V(2:2)", "slice V(6:2)", "move V(3:5) to TINY")}; end")
    == 6
  expect refused_at("{start}; overlay V(1:2) on W; overlay V(7:2) on A; move V to A; end") is none
}

test "a view of a view names only the bytes under it" {
  start = "program P; clear W; overlay V on W; clear W; overlay V(1:4) on W"
  expect refused_at("{start}; move PART to A; end; overlay PART on V") is none
  expect refused_at("{start}; slice PART(1:3); slice PART(4:1); end; overlay PART on V(2:4)") == 7
  expect refused_at("{start}; overlay U on V(1:8); slice U(4:1); slice U(5:1); end") == 8
}

test "overlays outside programs all count, until the program lays those bytes itself" {
  outside = each("overlay U on V; overlay U on A", "overlay U on A; overlay U on V")
  start = "program P; clear X; overlay A on X; clear W; overlay V on W; clear W"
  expect refused_at("{start}; slice U(1:1); end; {outside}") == 7
  expect refused_at("{start}; overlay U(1:1) on W; slice U(1:1); slice U(2:1); end; {outside}") == 9
}

test "a view that's laid over many records outside programs follows the one that's on a buffer" {
  outside = "overlay TINY on A; overlay TINY on PART; overlay TINY on V(7:2); overlay TINY on U"
  start = "program P; clear W; overlay V on W; clear W; overlay V(1:7) on W"
  expect refused_at("{start}; slice TINY(1:1); slice TINY(2:1); end; {outside}") == 7
}

test "a view that has been named is checked again when what's under it moves or ends" {
  start = "program P; clear X; overlay A on X; clear X; clear W; overlay V on W; overlay U on V"
  change = each("clear W", "overlay V(8:1) on A")
  rest = "overlay V on W; overlay A on X; end"
  expect refused_at("{start}; move U to TINY; {change}; move U to TINY; {rest}") == 10
}

test "a view that's laid over itself stays on its use" {
  circle = each("overlay V on V", "overlay V(1:7) on V(2:7)", "overlay U on V; overlay V on U")
  start = "program P; clear W; overlay V on W; {circle}; slice V(1:1); clear W"
  expect refused_at("{start}; slice V(1:1); overlay V on W; end") == start.count(";") + 2
  expect refused_at("{start}; overlay V on W; slice V(1:1); end") is none
}

test "a view is refused at the first line that names it where it's out of date" (seed: u32) {
  for_program_samples(seed, sample => {
    message = sample.report() catch Failure(failure) { "{failure.exit_code}, {failure.message}" }
    first = stale_line(sample)
    expect message.starts_with(if first is some(line) { "1, line {line}: " } else { "R0.F0 " })
  })
}

test "past each limit on views, declaring a record finds the place that a buffer misses" {
  laid = "program P; move B to W; overlay V on W"
  programs = each(
    "{laid}; move B to X; overlay V on X; move A to W; move V to OUT; end",
    "{laid}; overlay V on R; move A to W; move R to OUT; end",
    "{laid}; end; program Q; move A to W; move V to OUT; end",
    "{laid}; move A to W; end; move V to OUT",
    "{laid}; move A to W; move R to OUT; end; program Q; overlay R on V; end",
  )

  text = expand("{programs}; A N:8; B N:8; V N:8; R N:8; OUT N:8")
  expect not analyze(text + expand("buffer W 8; buffer X 8"), "A.N", 10).contains("OUT(1:8)")
  expect analyze(text + expand("W filler:8; X filler:8"), "A.N", 10).contains("OUT(1:8)")
}
