// These tests run the real main on a simulated machine.
import tasks
import server/scenarios { CommandResult, run_command, start_command, write_file }
import ./samples

const bank: [u8] = embed "../examples/bank.txt"
const bank_report: [u8] = embed "../examples/bank.out"
const readme: [u8] = embed "../README.md"
const examples = embed "../examples/"

fn with_tool(scene: fn()) {
  scenarios.run(main, autostart: false, files: [("bank", bank.utf8_lossy())], scene)
}

fn failure(exit_code: u8, message: Str) -> CommandResult {
  CommandResult { exit_code, stderr: "widen: {message}\n" }
}

test "the bank example, from a file and from standard input" with scenarios {
  expected = CommandResult { stdout: bank_report.utf8_lossy() }
  with_tool(() => {
    expect run_command("bank CUSTOMER.NUMBER --to 10") == expected
    expect run_command("- CUSTOMER.NUMBER --to 10", input: bank.utf8_lossy()) == expected
  })
}

fn example_file(name: Str) -> Text {
  (examples.first_where(file => file.0 == name) else panic("no such example")).1.utf8_lossy()
}

fn indented(text: Str) -> Text {
  text.lines().map(line => if line.is_empty() { "\n" } else { "    {line}\n" }).join("")
}

test "the README's first report runs as it's shown" with scenarios {
  command = "examples/letter.txt CUSTOMER.NUMBER --to 10"
  (inventory, output) = (example_file("letter.txt"), example_file("letter.out"))
  for shown in [inventory, "out/widen {command}", output] {
    expect readme.contains(indented(shown) + "\n")
  }

  with_tool(() => {
    write_file("examples/letter.txt", inventory)
    expect run_command(command) == CommandResult { stdout: output }
  })
}

// Widens A.N to 10 bytes in examples/NAME.txt, which has to print examples/NAME.out.
fn expect_example(name: Str, exit_code: u8 = 0) {
  expect run_command("- A.N --to 10", input: example_file("{name}.txt"))
    == CommandResult { exit_code, stdout: example_file("{name}.out") }
}

test "overlapping copies are refused if either ends in a named field" with scenarios {
  name = each("overlap-in-original", "overlap-in-neighbor", "overlap-half-in-filler")
  with_tool(() => expect_example(name, exit_code: 4))
}

test "the guesses about fields are listed" with scenarios {
  name = each("across-fields", "padded-fields")
  with_tool(() => expect_example(name))
}

test "no field is listed for overlaps in filler, or for blanks that are in use" with scenarios {
  name = each("overlap-in-filler", "padded-but-in-use")
  with_tool(() => expect_example(name))
}

test "blanks count even if the chain that's printed doesn't leave them" with scenarios {
  with_tool(() => expect_example("padded-by-second-move"))
}

test "each use of a buffer is followed separately" with scenarios {
  name = each("buffer-shared", "buffer-lengthened", "buffer-cleared", "buffer-to-buffer")
  with_tool(() => expect_example(name))
}

test "a program's operations still run in any order" with scenarios {
  with_tool(() => expect_example("program-any-order"))
}

test "uses that meet in a record can still overlap there" with scenarios {
  with_tool(() => expect_example("buffer-overlap", exit_code: 4))
}

test "a program can't read a use that it hasn't begun, or a stale view" with scenarios {
  with_tool(() => {
    expect run_command("- A.N --to 10", input: example_file("buffer-not-begun.txt"))
      == failure(1, "line 12: program GET has to clear W, or move something to all of it, first")
    expect run_command("- A.N --to 10", input: example_file("buffer-stale-view.txt")) == failure(
      1,
      "line 18: VIEW is laid over a buffer, but not over the use that's current here: "
        + "repeat the overlay above this line (overlay VIEW on W)",
    )
  })
}

test "a view's bytes can't be named while they lie on a use that has ended" with scenarios {
  (name, line) = each(("view-partly-laid", 23), ("view-laid-later", 19), ("view-of-view", 23))
  with_tool(() => {
    outcome = run_command("- A.N --to 10", input: example_file("{name}.txt"))
    expect outcome.exit_code == 1 and outcome.stdout == ""
    expect outcome.stderr.starts_with("widen: line {line}: ")
  })
}

test "bytes that have been laid again may be named" with scenarios {
  with_tool(() => expect_example("view-laid-again"))
}

test "a view of a view goes along when that view is laid again" with scenarios {
  with_tool(() => expect_example("view-goes-along"))
}

test "a view can't be named before any use that it's laid over has begun" with scenarios {
  with_tool(() => {
    expect run_command("- A.N --to 10", input: example_file("view-named-early.txt"))
      == failure(1, "line 9: V is laid over a buffer, but not over the use that's current here")
  })
}

test "filler that has to stay is passed over for filler that can go" with scenarios {
  with_tool(() => {
    write_file("shop.txt", example_file("filler-that-stays.txt"))
    expect run_command("shop.txt A.N --to 10")
      == CommandResult { stdout: example_file("filler-that-stays.out") }
  })
}

test "a group that vanishes is listed, and so is all that takes a part" with scenarios {
  with_tool(() => expect_example("group-and-part"))
}

test "the use whose program's name comes first gets the filler" with scenarios {
  with_tool(() => expect_example("uses-choose-by-name"))
}

// Like `expect_example`, but for one program's part, which is in examples/NAME.PROGRAM.out.
fn expect_part(name: Str, program: Str) {
  expect run_command("- A.N --to 10 --program {program}", input: example_file("{name}.txt"))
    == CommandResult { stdout: example_file("{name}.{program}.out") }
}

test "--program shows only what concerns that program" with scenarios {
  program = each("POST", "MAIL", "STOCK")
  with_tool(() => expect_part("only-four-programs", program))
}

test "a program sees a buffer that's lengthened for another's use" with scenarios {
  with_tool(() => expect_part("only-shared-length", "TRIM"))
}

test "a program sees all of a record that it names a part of" with scenarios {
  with_tool(() => expect_part("only-named-in-part", "SEND"))
}

test "a long chain refers to the one before it, unless that's left out" with scenarios {
  with_tool(() => {
    expect_example("long-chain")
    expect_part("long-chain", "LAST")
  })
}

test "a file that's declared with its shorter layout is listed" with scenarios {
  with_tool(() => {
    expect_example("file-shorter-layout")
    expect_part("only-longer-layout", "SEND")
  })
}

test "a refusal is printed whole, even for a program that has no part in it" with scenarios {
  input = example_file("only-refused-elsewhere.txt")
  expected = CommandResult { exit_code: 4, stdout: example_file("only-refused-elsewhere.out") }
  with_tool(() => {
    expect run_command("- A.N --to 10 --program STOCK", input: input) == expected
    expect run_command("- A.N --to 10", input: input) == expected
  })
}

test "an unknown program comes after a mistake, and before a refusal" with scenarios {
  with_tool(() => {
    mistaken = "record A\n  N 8\nend\nprogram POST\n  move A to GONE\nend\n"
    expect run_command("- A.N --to 10 --program OTHER", input: mistaken)
      == failure(1, "line 5: no record, group or field is named 'GONE'")

    refused = example_file("only-refused-elsewhere.txt")
    for name in ["post", "stock", "STOC", "A", ""] {
      expect run_command("- A.N --to 10 --program={name}", input: refused)
        == failure(2, "no program is named '{name}'")
    }

    expect run_command("bank CUSTOMER.NUMBER --to 10 --program POST")
      == failure(2, "no program is named 'POST'")
  })
}

test "each failure has its message and exit code" with scenarios {
  with_tool(() => {
    write_file("latin", [0xe9])
    expect run_command("latin A.X --to 2") == failure(1, "the inventory isn't UTF-8 text")
    expect run_command("- A.X --to 2", input: "\nrecord A")
      == failure(1, "line 2: record A has no 'end'")
    expect run_command("absent A.X --to 2") == failure(2, "\"absent\": no such file or folder")
    for name in ["A", "A.G", "A.Y", "X"] {
      expect run_command("- {name} --to 2", input: "record A\ngroup G\nX 1\nend\nend")
        == failure(2, "no field is named '{name}': expected RECORD.FIELD")
    }

    expect run_command("bank CUSTOMER.NUMBER --to 8")
      == failure(2, "--to must be above 8, the width of CUSTOMER.NUMBER")
    expect run_command("bank CUSTOMER.NUMBER --to 72057594037927936")
      == failure(2, "record CUSTOMER would be longer than 72057594037927936 bytes")
    expect run_command("bank CUSTOMER.NUMBER").exit_code == 2
    expect run_command("--help").stdout.contains("usage")
    expect run_command("--help").stdout.contains("--program NAME")
  })
}

test "a width that's too small comes before a refusal" with scenarios {
  input = samples.expand("A N:8; B X:9; move A to B; move A to B(2:8)")
  with_tool(() => {
    expect run_command("- A.N --to 8", input: input)
      == failure(2, "--to must be above 8, the width of A.N")
  })
}

test "an overlap is refused before any new length is checked" {
  // LONG is declared first, and would be too long.
  text = samples.expand(
    "LONG M:8 X:72057594037927928; A N:8; B X:9; move A to LONG.M; move A to B; move A to B(2:8)"
  )

  expect analyze(text, "A.N", each(10, Size.largest())) fails Refusal { .. }
  expect analyze(text, "A.N", 8) fails Failure { exit_code: 2, .. }
}

test "damaged input doesn't hang or crash the program" (position: u16, new_byte: u8?) {
  var input = copy bank
  index = Int(position) % input.size
  if new_byte is some(byte) { input[index] = byte } else { input.truncate(index) }
  _ = tasks.isolated(
    limits: tasks.Limits { cpu: :total(5s), memory: 1 << 28 },
    () => analyze(input.utf8_lossy(), "CUSTOMER.NUMBER", 10).size catch _ { 0 },
  )
}

test "a reader that goes away ends the tool with 141" with scenarios {
  with_tool(() => {
    process = start_command("bank CUSTOMER.NUMBER --to 10")
    process.close_output()
    expect process.wait_for_exit(1m) == 141
  })
}
