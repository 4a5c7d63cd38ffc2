// Writes the findings for people. Positions count from 1, as they do in a slice.
import unicode
import ./attention {
  field_concerns, file_concern, find_longer_layouts, operation_concern, program_concern,
  slice_concern,
}
import ./buffers { lengthened_for, new_lengths }
import ./inventory { Area, Inventory, Record, RecordId }
import ./overlaps { Overlap }
import ./resize { Resize }
import ./scope { Scope }
import ./spans { Span }
import ./trace { Step, Trace, WholeCopy }

pub fn report(
  field: Str,
  inventory: Inventory,
  trace: Trace,
  resizes: [Resize],
  scope: Scope,
) -> Text {
  width = resizes[trace.original.record].new_size(trace.original.span)
  var out = "{field} grows from {trace.width} to {width} bytes.\n"
  if scope.program is some(id) {
    out.add("Only what concerns {inventory.programs[id].name} is shown.\n")
  }

  add_places(edit out, inventory, trace, scope)
  add_layouts(edit out, inventory, trace, resizes, scope)

  fields = field_lines(inventory, trace, resizes, scope)
  add_section(edit out, "Fields that need attention", fields)
  buffer_lengths = new_lengths(inventory, resizes)
  operations = operation_lines(inventory, trace, resizes, buffer_lengths, scope)
  add_section(edit out, "Moves and overlays that need attention", operations)
  slices = slice_lines(inventory, trace, resizes, scope)
  add_section(edit out, "Slices that need attention", slices)
  add_section(edit out, "Files that need attention", file_lines(inventory, trace, resizes, scope))
  if inventory.buffers.is_empty() and inventory.programs.is_empty() { return out }

  buffers = buffer_lines(inventory, resizes, buffer_lengths, scope)
  add_section(edit out, "Buffers that need attention", buffers)
  programs = program_lines(inventory, trace, resizes, buffer_lengths, scope)
  add_section(edit out, "Programs that need attention", programs)
  out
}

pub fn refusal_report(field: Str, inventory: Inventory, trace: Trace, overlaps: [Overlap]) -> Text {
  var out = "{field} can't be widened, since copies of the number overlap.\n"
  add_places(edit out, inventory, trace, Scope.everything())
  add_section(edit out, "Copies that overlap", overlaps.map(overlap => {
    name = inventory.records[overlap.record].name
    "{slice_text(name, overlap.first)} and {slice_text(name, overlap.second)}"
  }))

  out
}

fn slice_text(name: Str, span: Span) -> Text { "{name}({span.start + 1}:{span.size()})" }

fn field_names(record: Record, span: Span) -> Text {
  record.fields_in(span).map(field => field.name else "filler").join(", ")
}

// Places are numbered from 1, in the order of the trace's steps, even if some are left out.
fn add_places(edit out: Text, inventory: Inventory, trace: Trace, scope: Scope) {
  out.add("\nWhere the number goes\n")
  var has_chain = List.filled(trace.steps.size, false)
  for id, step in trace.steps {
    if step.cause is not none and not scope.has_record(step.area.record) { continue }

    record = inventory.records[step.area.record]
    fields = field_names(record, step.area.span)
    out.add("  [{id + 1}] {slice_text(record.name, step.area.span)} in {fields}: ")
    out.add("{contents(step, trace.width)}\n")
    add_chain(edit out, edit has_chain, inventory, trace, id)
  }
}

fn contents(step: Step, width: Size) -> Text {
  if step.cause is none { return "the original" }
  if step.area.span.size() == width { return "the whole number" }

  first = step.area.span.start - step.number_start + 1
  last = step.area.span.end - step.number_start
  if first == last { "byte {first} of the number" } else { "bytes {first} to {last} of the number" }
}

// A longer chain refers to an earlier one, or the report would grow with the square of its length.
const longest_chain_shown = 6

fn has_long_chain(trace: Trace, last: Size) -> Bool {
  var at = last
  for _ in 0..=longest_chain_shown {
    cause = trace.steps[at].cause else return false
    at = cause.step
  }

  true
}

// Rule 2. A long chain goes back to the nearest place that a printed chain reaches, as `has_chain`
// records, or else to the original. In a full report, that's always the place before it.
fn add_chain(
  edit out: Text,
  edit has_chain: List<Bool>,
  inventory: Inventory,
  trace: Trace,
  last: Size,
) {
  is_long = has_long_chain(trace, last)
  var backward = List<(Size, Size, Size)>(), at = last
  while trace.steps[at].cause is some(cause) {
    if is_long and has_chain[at] {
      out.add("      the chain of [{at + 1}], and then\n")
      break
    }

    backward.push((cause.step, at, cause.operation))
    has_chain[at] = true
    at = cause.step
  }

  for (from, to, id) in reverse backward {
    operation = inventory.operations[id]
    out.add("      [{from + 1}] -> [{to + 1}] by line {operation.line}: {operation.text}\n")
  }
}

fn change_text(before: Int, after: Int) -> Text {
  if before == after { "{before}" } else { "{before} -> {after}" }
}

fn add_layouts(
  edit out: Text,
  inventory: Inventory,
  trace: Trace,
  resizes: [Resize],
  scope: Scope,
) {
  out.add("\nNew layouts\n")
  start = out.size
  for id, record in inventory.records {
    if scope.has_record(id) and not resizes[id].is_unchanged() {
      add_layout(edit out, id, record, trace, resizes[id])
    }
  }

  if out.size == start { out.add("  none\n") }
}

fn add_layout(edit out: Text, id: RecordId, record: Record, trace: Trace, resize: Resize) {
  out.add("  {record.name}, length {change_text(record.size, resize.moved(record.size))}\n")

  var rows: List<List<Text>> = [["    field", "position", "width"]], groups = record.groups[..]
  for field in record.fields {
    while groups is [group, ..] and group.span.start == field.span.start {
      rows.push(layout_row("group {group.name}", group.span, resize))
      groups = groups[1..]
    }

    var row = layout_row(field.name else "filler", field.span, resize)
    notes = field_notes(record.name, Area { record: id, span: field.span }, trace, resize)
    if not notes.is_empty() { row.push(notes.join(", ")) }
    rows.push(row)
  }

  out.add(unicode.format_table(rows, []))
}

fn layout_row(name: Str, span: Span, resize: Resize) -> List<Text> {
  position = change_text(span.start + 1, resize.moved(span.start) + 1)
  ["    {name}", position, change_text(span.size(), resize.new_size(span))]
}

// Says why a field's width changes: the places that end in it, and the old bytes that it gives up.
fn field_notes(record_name: Str, field: Area, trace: Trace, resize: Resize) -> List<Text> {
  var notes = List<Text>()
  for whole in trace.copies_ending_in(field) {
    is_split = whole.span.start < field.span.start
    notes.push("holds {if is_split { "the end of " } else { "" }}[{whole.step + 1}]")
  }

  for cut in resize.cuts_in(field.span) {
    notes.push("gives up spare {slice_text(record_name, cut)}")
  }

  notes
}

fn add_section(edit out: Text, title: Str, lines: [Text]) {
  out.add("\n{title}\n")
  if lines.is_empty() { out.add("  none\n") }
  for line in lines { out.add("  {line}\n") }
}

fn field_lines(inventory: Inventory, trace: Trace, resizes: [Resize], scope: Scope) -> List<Text> {
  var lines = List<Text>()
  for id, record in inventory.records {
    if not scope.has_record(id) { continue }

    for concern in field_concerns(record, trace.copies[id], resizes[id]) {
      bytes = slice_text(record.name, concern.span())
      names = field_names(record, concern.span())
      lines.push(match concern {
        :lies_across(_) => "{bytes} lies across {names}: choose which one grows"
        :gives_up(_) =>
          "{record.name}.{names} gives up {bytes}: check that those bytes are always blank"
      })
    }
  }

  lines
}

fn copy_text(inventory: Inventory, trace: Trace, whole: WholeCopy) -> Text {
  record = inventory.records[trace.steps[whole.step].area.record]
  "the number at {slice_text(record.name, whole.span)}"
}

fn operation_lines(
  inventory: Inventory,
  trace: Trace,
  resizes: [Resize],
  buffer_lengths: [Size],
  scope: Scope,
) -> List<Text> {
  var lines = List<Text>()
  for id, operation in inventory.operations {
    if not scope.has_operation(id) { continue }

    concern = operation_concern(operation, trace, resizes, buffer_lengths) else continue
    reason = match concern {
      :splits(whole) => "covers only part of {copy_text(inventory, trace, whole)}"
      :feeds(whole) => "fills {copy_text(inventory, trace, whole)} from bytes that aren't widened"
      :vanishes(side) => {
        bytes = slice_text(inventory.records[side.record].name, side.span)
        "names a group that shrinks to nothing, at {bytes}"
      }
      :no_longer_cut_at(length) => "would no longer be cut at {length} bytes"
    }

    lines.push("line {operation.line}: {operation.text}: {reason}")
  }

  lines
}

fn slice_lines(inventory: Inventory, trace: Trace, resizes: [Resize], scope: Scope) -> List<Text> {
  var lines = List<Text>()
  for id, slice in inventory.slices {
    if not scope.has_slice(id) { continue }

    concern = slice_concern(slice, trace, resizes) else continue
    advice = match concern {
      :splits(whole) => "cuts {copy_text(inventory, trace, whole)}: choose its new bounds by hand"
      :becomes(bounds) => "becomes {slice_text(slice.base_name, bounds)}"
      :holds_part => "stays where it is, but holds part of the number"
    }

    lines.push("line {slice.line}: {slice_text(slice.base_name, slice.bounds())} {advice}")
  }

  lines
}

fn file_lines(inventory: Inventory, trace: Trace, resizes: [Resize], scope: Scope) -> List<Text> {
  longer_layouts = find_longer_layouts(inventory, trace)
  inventory.files.filter_map(file => {
    concern = try file_concern(file, trace, resizes, longer_layouts)
    is_shown =
      scope.has_record(file.record) or (concern is :may_hold(long) and scope.has_record(long))
    if not is_shown { return none }

    record = inventory.records[file.record]
    advice = match concern {
      :new_layout => {
        length = change_text(record.size, resizes[file.record].moved(record.size))
        "convert to the new layout of {record.name}, length {length}"
      }
      :holds_part => "{record.name} keeps its layout, but holds part of the number"
      :may_hold(other) => "check whether {inventory.records[other].name} is one of its layouts"
    }

    "{file.name}: {advice}"
  })
}

fn buffer_lines(
  inventory: Inventory,
  resizes: [Resize],
  buffer_lengths: [Size],
  scope: Scope,
) -> List<Text> {
  var lines = List<Text>()
  for id, buffer in inventory.buffers {
    if not scope.has_buffer(id) { continue }

    use = lengthened_for(buffer, buffer_lengths[id], resizes) else continue
    name = inventory.records[use.record].name
    lines.push(
      "{buffer.name}: lengthen from {buffer.size} to {buffer_lengths[id]} bytes, for {name}"
    )
  }

  lines
}

fn program_lines(
  inventory: Inventory,
  trace: Trace,
  resizes: [Resize],
  buffer_lengths: [Size],
  scope: Scope,
) -> List<Text> {
  var lines = List<Text>()
  for id, program in inventory.programs {
    if not scope.has_program(id) { continue }

    concern = program_concern(program, inventory, trace, resizes, buffer_lengths) else continue
    advice = match concern {
      :edit_at(edits) => "edit at " + edits.map(line => "line {line}").join(", ")
      :rebuild => "rebuild"
    }

    lines.push("{program.name}: {advice}")
  }

  lines
}
