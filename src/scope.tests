// These tests judge what --program prints.
import random
import ./main { Refusal, analyze }
import ./printed { numbers, section }
import ./program_model { for_valid_samples }
import ./program_samples { Block, first_use }
import ./samples { expand, number_name }
import ./stages { output_of }

// Returns a section's entries, each with the lines that are indented under it.
fn entries(lines: [Str]) -> List<List<Text>> {
  var found = List<List<Text>>()
  for line in lines {
    if not line.starts_with("    ") { found.push([]) }
    found[found.size - 1].push(line)
  }

  found
}

const name_ends = ascii_set("(.,: ")

fn first_name(text: Str) -> Str { text[..text.find_in(name_ends) else text.size] }

// Does the entry that begins with this line, under this title, concern the program?
fn concerns(program: Block, title: Str, line: Str) -> Bool {
  places = program.statements.flat_map(statement => statement.places)
  records = Set.of(places.map(place => {
    if place.record < first_use {
      "R{place.record}"
    } else {
      "{place.text[..2]}@{place.record - first_use}"
    }
  }))

  match first_name(title) {
    "Where" => line.ends_with("the original") or records.has(first_name(line.words().list()[1]))
    "New" | "Fields" => records.has(first_name(line))
    "Files" => line.words().any(word => records.has(first_name(word)))
    "Moves" | "Slices" => program.statements.any(statement => statement.line == numbers(line)[0])
    "Buffers" => places.any(place => first_name(place.text) == first_name(line))
    "Programs" => program.name == first_name(line)
    else => panic("there's no such section")
  }
}

// Picks a program's part out of the full report, going by its text alone.
fn picked_by_hand(report: Str, program: Block, name: Str) -> Text {
  parts = report.split_text("\n\n").list()
  var picked = "{parts[0]}\nOnly what concerns {name} is shown.\n"
  for part in parts[1..] {
    lines = part.lines()
    kept = entries(lines[1..].filter(line => line != "  none"))
      .filter(entry => concerns(program, lines[0], entry[0].trim()))
      .map(entry => entry.join("\n"))
    picked.add("\n{lines[0]}\n{if kept.is_empty() { "  none" } else { kept.join("\n") }}\n")
  }

  picked
}

// Keeps just the last link of each long chain. The tests further down judge the rest of it.
fn with_short_chains(report: Str) -> List<List<Text>> {
  entries(report.lines()).map(entry => {
    is_long = entry[0].starts_with("  [")
      and (entry.size > 7 or entry.any(line => line.contains("the chain of")))
    if is_long { [entry[0], entry[entry.size - 1]] } else { entry }
  })
}

// Rule 12.
test "each program's part is what you'd pick out of the full report, or the whole refusal" (
  seed: u32,
) {
  for_valid_samples(seed, sample => {
    text = sample.text() + "file A of R0\nfile B of R1\nfile C of R2\nslice R1(1:1)\n"
    width = sample.layouts.new_width()
    full = output_of(text, width)
    for program in sample.blocks {
      name = program.name else continue
      if full.contains("can't be widened") {
        expect analyze(text, number_name, width, name) fails Refusal { report: full }
      } else {
        expect with_short_chains(analyze(text, number_name, width, name))
          == with_short_chains(picked_by_hand(full, program, name))
      }
    }
  })
}

test "naming a view doesn't name the record that it's laid over elsewhere" {
  text = expand("program P; slice V(9:1); end; A N:8 K:1; V N:8 K:1; overlay V on A; file F of A")
  report = analyze(text, "A.N", 10, "P")
  expect report.contains("V, length 9 -> 11") and not report.contains("A, length")
  expect section(report, "Files that need attention") == []
}

test "a file that may have a longer layout is shown for either record that its line is about" {
  (named, is_shown) = each(("H", true), ("FIRST", true), ("SECOND", false), ("A", false))
  text = expand(
    "program P; slice {named}(1:1); end; A N:8; H K:1; FIRST K:1 N:4; SECOND K:1 N:8; file F of H; "
      + "overlay H on SECOND; overlay H on FIRST.K; move A to FIRST.N; move A to SECOND.N"
  )

  expect section(analyze(text, "A.N", 10, "P"), "Files that need attention").join("\n")
    == if is_shown { "F: check whether FIRST is one of its layouts" } else { "" }
}

test "a program that only clears a buffer sees its new length, and an empty one sees none" {
  text = expand(
    "program P; move A to W; end; program Q; clear W; end; program A; end; buffer W 8; A N:8"
  )
  expect analyze(text, "A.N", 10, "Q").ends_with(
    "  W: lengthen from 8 to 10 bytes, for W@2\n\nPrograms that need attention\n  Q: rebuild\n"
  )

  expect analyze(text, "A.N", 10, "A").count("\n  none\n") == 7
}

test "a long chain is written out through the places that are left out, but only once" {
  var text = ""
  for i in 0..7 { text.add("move R{i} to R{i + 1}\n") }
  text.add("move R6 to R8\nmove R7 to R9\n")
  text.add("program P\nslice R7(1:1)\nslice R8(1:1)\nslice R9(1:1)\nend\n")
  for i in 0..10 { text.add(expand("R{i} X:1")) }

  expect section(analyze(text, "R0.X", 2, "P"), "Where the number goes").join("\n") == """
    [1] R0(1:1) in X: the original
    [8] R7(1:1) in X: the whole number
    [1] -> [2] by line 1: move R0 to R1
    [2] -> [3] by line 2: move R1 to R2
    [3] -> [4] by line 3: move R2 to R3
    [4] -> [5] by line 4: move R3 to R4
    [5] -> [6] by line 5: move R4 to R5
    [6] -> [7] by line 6: move R5 to R6
    [7] -> [8] by line 7: move R6 to R7
    [9] R8(1:1) in X: the whole number
    the chain of [7], and then
    [7] -> [9] by line 8: move R6 to R8
    [10] R9(1:1) in X: the whole number
    the chain of [8], and then
    [8] -> [10] by line 9: move R7 to R9
    """
}

// Rule 2. Each record gets the number from one of the three before it, so most chains are long.
test "every place that's shown has a real chain from the original, in what's shown" (seed: u32) {
  var rng = random.new(Int(seed))
  sources = List.filled_by(40, i => max(0, i - rng.below(3)))
  named = List.filled_by(40, i => i + 1).filter(_ => rng.chance(0.3))
  var text = ""
  for i, source in sources { text.add("move R{source} to R{i + 1}\n") }
  text.add("program P\n{named.map(i => "slice R{i}(1:1)\n").join("")}end\n")
  for i in 0..=40 { text.add(expand("R{i} X:1")) }

  // The record of each place that the report has led to so far.
  var reached = Map.of_pairs([(1, 0)]), shown = List<Int>()
  places = analyze(text, "R0.X", 2, "P").split_text("\n\n").list()[1]
  for entry in entries(places.lines()[2..]) {
    var at = 1
    for line in entry[1..] {
      match numbers(line) {
        [earlier] => at = earlier
        [from, to, number, source, target] => {
          expect from == at and reached.get(from) == source
          expect target == number and sources[number - 1] == source
          expect entry.size <= 7 or not reached.has(to)  // A long chain repeats nothing.
          reached[to] = target
          at = to
        }
        else => panic("expected a line of a chain")
      }
    }

    [place, record, ..] = numbers(entry[0]) else panic("expected a place")
    expect at == place and reached.get(place) == record
    shown.push(record)
  }

  expect shown.sorted() == named
}
