// widen INVENTORY FIELD --to WIDTH
//
// Only this module reads or writes anything. The others take values and return values.
import cli
import io
import system
import ./parse { parse }
import ./plan { plan }
import ./report { report }
import ./trace { trace }

// Shows everything that must change when a field is made longer.
data Options {
  inventory: cli.FileOrDash,  // the layouts and operations, or - for standard input
  field: Text,                // the field to widen, as RECORD.FIELD
  width: Size,                // its new width, in bytes
}

Options is cli.Cli {
  inventory as "INVENTORY", field as "FIELD", width as "--to WIDTH"
}

pub data Failure { exit_code: u8, message: Text }

fn bad_inventory(take message: Text) -> Failure { Failure { exit_code: 1, message } }
fn bad_request(take message: Text) -> Failure { Failure { exit_code: 2, message } }

pub fn analyze(text: Str, field: Str, width: Size) -> Text {
  inventory = parse(text) catch e { fail bad_inventory("line {e.line}: {e.message}") }
  original = inventory.find_field(field)
    else fail bad_request("no field is named '{field}': expected RECORD.FIELD")
  old_width = original.span.size()
  if width <= old_width {
    fail bad_request("--to must be above {old_width}, the width of {field}")
  }

  reach = trace(inventory, original)
  resizes = plan(inventory, reach, width - old_width) catch e {
    fail bad_request("record {e.record} would be longer than {Size.largest()} bytes")
  }

  report(field, inventory, reach, resizes)
}

fn run(options: Options) {
  bytes = io.reader_or_stdin(options.inventory.path()).read_all() catch e {
    fail bad_request("{e}")
  }

  text = bytes.utf8() else fail bad_inventory("the inventory isn't UTF-8 text")
  output = analyze(text, options.field, options.width)
  io.with_stdout(add => add(output)) catch e {
    fail Failure { exit_code: 3, message: "the output is incomplete: {e.text()}" }
  }
}

fn main() -> u8 {
  options = cli.read<Options>("widen") catch e { return cli.report(e) }
  run(options) catch failure {
    return io.report(failure.exit_code, "widen: {system.unquoted_line(failure.message)}")
  }

  0
}
