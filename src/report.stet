// Writes the findings for people. Positions count from 1, as they do in a slice.
import unicode
import ./inventory { Inventory, Record }
import ./resize { Resize }
import ./spans { Span }
import ./trace { Step, Trace, WholeCopy }

pub fn report(inventory: Inventory, trace: Trace, resizes: [Resize]) -> Text {
  var out = ""
  add_places(edit out, inventory, trace)

  out.add("\nNew layouts\n")
  for id, record in inventory.records {
    if not resizes[id].is_unchanged() {
      add_layout(edit out, record, trace.copies[id], resizes[id])
    }
  }

  out
}

fn slice_text(name: Str, span: Span) -> Text { "{name}({span.start + 1}:{span.size()})" }

// Places are numbered from 1, in the order of the trace's steps.
fn add_places(edit out: Text, inventory: Inventory, trace: Trace) {
  out.add("Where the number goes\n")
  for id, step in trace.steps {
    record = inventory.records[step.area.record]
    fields = record.fields_in(step.area.span).map(field => field.name else "filler").join(", ")
    out.add("  [{id + 1}] {slice_text(record.name, step.area.span)} in {fields}: ")
    out.add("{contents(step, trace.width)}\n")
    add_chain(edit out, inventory, trace, id)
  }
}

fn contents(step: Step, width: Size) -> Text {
  if step.cause is none { return "the original" }
  if step.area.span.size() == width { return "the whole number" }

  first = step.area.span.start - step.number_start + 1
  last = step.area.span.end - step.number_start
  if first == last { "byte {first} of the number" } else { "bytes {first} to {last} of the number" }
}

// A longer chain refers to an earlier one, or the report would grow with the square of its length.
const longest_chain_shown = 6

fn add_chain(edit out: Text, inventory: Inventory, trace: Trace, last: Size) {
  var backward = List<(Size, Size, Size)>(), at = last
  while trace.steps[at].cause is some(cause) {
    if backward.size == longest_chain_shown {
      backward.truncate(1)
      out.add("      the chain of [{backward[0].0 + 1}], and then\n")
      break
    }

    backward.push((cause.step, at, cause.operation))
    at = cause.step
  }

  for (from, to, id) in reverse backward {
    operation = inventory.operations[id]
    out.add("      [{from + 1}] -> [{to + 1}] by line {operation.line}: {operation.text}\n")
  }
}

fn change_text(before: Int, after: Int) -> Text {
  if before == after { "{before}" } else { "{before} -> {after}" }
}

fn add_layout(edit out: Text, record: Record, copies: [WholeCopy], resize: Resize) {
  out.add("  {record.name}, length {change_text(record.size, resize.moved(record.size))}\n")

  var rows: List<List<Text>> = [["    field", "position", "width"]], groups = record.groups[..]
  for field in record.fields {
    while groups is [group, ..] and group.span.start == field.span.start {
      rows.push(layout_row("group {group.name}", group.span, resize))
      groups = groups[1..]
    }

    var row = layout_row(field.name else "filler", field.span, resize)
    notes = field_notes(field.span, copies)
    if not notes.is_empty() { row.push(notes.join(", ")) }
    rows.push(row)
  }

  out.add(unicode.format_table(rows, []))
}

fn layout_row(name: Str, span: Span, resize: Resize) -> List<Text> {
  position = change_text(span.start + 1, resize.moved(span.start) + 1)
  ["    {name}", position, change_text(span.size(), resize.new_size(span))]
}

// Says why a field's width changes, by the numbers of the places that end in it.
fn field_notes(field: Span, copies: [WholeCopy]) -> List<Text> {
  var notes = List<Text>()
  for whole in copies[copies.partition_point(whole => whole.span.end <= field.start)..] {
    if whole.span.end > field.end { break }

    is_split = whole.span.start < field.start
    notes.push("holds {if is_split { "the end of " } else { "" }}[{whole.step + 1}]")
  }

  notes
}
