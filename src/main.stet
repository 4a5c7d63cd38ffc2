// widen INVENTORY FIELD --to WIDTH [--program NAME]
//
// Only this module reads or writes anything. The others take values and return values.
import cli
import io
import system
import ./inventory { Inventory }
import ./parse { parse }
import ./plan { Overlapping, TooLong, plan }
import ./report { refusal_report, report }
import ./scope { Scope }
import ./trace { trace }

// Shows everything that must change when a field is made longer.
data Options {
  inventory: cli.FileOrDash,  // the layouts and operations, or - for standard input
  field: Text,                // the field to widen, as RECORD.FIELD
  width: Size,                // its new width, in bytes
  program: Text?,             // show only what concerns this program
}

Options is cli.Cli {
  inventory as "INVENTORY", field as "FIELD", width as "--to WIDTH", program as "--program NAME"
}

pub data Failure { exit_code: u8, message: Text }

// The field can't be widened. The report says why, and goes to standard output like any other.
pub data Refusal { report: Text }

fn bad_inventory(take message: Text) -> Failure { Failure { exit_code: 1, message } }
fn bad_request(take message: Text) -> Failure { Failure { exit_code: 2, message } }

fn find_scope(inventory: Inventory, program: Str?) -> Scope {
  name = program else return Scope.everything()
  id = inventory.programs.find_where(each => each.name == name)
    else fail bad_request("no program is named '{name}'")
  Scope.of_program(inventory, id)
}

pub fn analyze(text: Str, field: Str, width: Size, program: Str? = none) -> Text {
  inventory = parse(text) catch e { fail bad_inventory("line {e.line}: {e.message}") }
  original = inventory.find_field(field)
    else fail bad_request("no field is named '{field}': expected RECORD.FIELD")
  old_width = original.span.size()
  if width <= old_width {
    fail bad_request("--to must be above {old_width}, the width of {field}")
  }

  scope = find_scope(inventory, program)
  reach = trace(inventory, original)
  resizes = plan(inventory, reach, width - old_width) catch e {
    match e {
      Overlapping(found) => fail Refusal {
        report: refusal_report(field, inventory, reach, found.overlaps),
      }
      TooLong(long) =>
        fail bad_request("record {long.record} would be longer than {Size.largest()} bytes")
    }
  }

  report(field, inventory, reach, resizes, scope)
}

fn print(output: Str) {
  io.with_stdout(add => add(output)) catch e {
    fail Failure { exit_code: 3, message: "the output is incomplete: {e.text()}" }
  }
}

// Returns the exit code.
fn run(options: Options) -> u8 {
  bytes = io.reader_or_stdin(options.inventory.path()).read_all() catch e {
    fail bad_request("{e}")
  }

  text = bytes.utf8() else fail bad_inventory("the inventory isn't UTF-8 text")
  output = analyze(text, options.field, options.width, options.program) catch Refusal(refusal) {
    print(refusal.report)
    return 4
  }

  print(output)
  0
}

fn main() -> u8 {
  options = cli.read<Options>("widen") catch e { return cli.report(e) }
  run(options) catch failure {
    return io.report(failure.exit_code, "widen: {system.unquoted_line(failure.message)}")
  }
}
