// Writes the findings for people. Positions count from 1, as they do in a slice.
import unicode
import ./attention {
  field_concerns, file_concern, find_longer_layouts, operation_concern, program_concern,
  slice_concern,
}
import ./buffers { lengthened_for, new_lengths }
import ./inventory { Area, BufferId, Inventory, Operation, ProgramId, Record, RecordId }
import ./overlaps { Overlap }
import ./resize { Resize }
import ./scope { Scope }
import ./spans { Span }
import ./trace { Step, Trace, WholeCopy }

// What the sections on the new layouts are written from.
data Findings {
  inventory: read Inventory,
  trace: read Trace,
  resizes: [Resize],
  buffer_lengths: List<Size>,
  longer_layouts: Map<RecordId, RecordId>,
  scope: read Scope,
}

pub fn report(
  field: Str,
  inventory: Inventory,
  trace: Trace,
  resizes: [Resize],
  scope: Scope,
) -> Text {
  width = resizes[trace.original.record].new_size(trace.original.span)
  var out = "{field} grows from {trace.width} to {width} bytes.\n"
  if scope.program is some(id) {
    out.add("Only what concerns {inventory.programs[id].name} is shown.\n")
  }

  add_places(edit out, inventory, trace, scope)

  buffer_lengths = new_lengths(inventory, resizes)
  longer_layouts = find_longer_layouts(inventory, trace)
  add_findings(edit out, Findings {
    inventory,
    trace,
    resizes,
    buffer_lengths,
    longer_layouts,
    scope,
  })

  out
}

fn add_findings(edit out: Text, found: Findings) {
  Inventory { records, operations, slices, files, buffers, programs, .. } = found.inventory
  add_section(edit out, "New layouts", records.size, id => found.layout_entry(id))
  add_section(edit out, "Fields that need attention", records.size, id => found.fields_entry(id))
  add_section(
    edit out,
    "Moves and overlays that need attention",
    operations.size,
    id => found.operation_entry(id),
  )
  add_section(edit out, "Slices that need attention", slices.size, id => found.slice_entry(id))
  add_section(edit out, "Files that need attention", files.size, id => found.file_entry(id))
  if buffers.is_empty() and programs.is_empty() { return }

  add_section(edit out, "Buffers that need attention", buffers.size, id => found.buffer_entry(id))
  add_section(
    edit out,
    "Programs that need attention",
    programs.size,
    id => found.program_entry(id),
  )
}

// Goes through `count` items by their positions. `entry` returns an item's lines, as they're
// printed, or none if there's nothing to show.
fn add_section(edit out: Text, title: Str, count: Size, entry: fn(Size) -> Text?) {
  out.add("\n{title}\n")
  start = out.size
  for id in 0..count {
    if entry(id) is some(lines) { out.add(lines) }
  }

  if out.size == start { out.add("  none\n") }
}

pub fn refusal_report(field: Str, inventory: Inventory, trace: Trace, overlaps: [Overlap]) -> Text {
  var out = "{field} can't be widened, since copies of the number overlap.\n"
  add_places(edit out, inventory, trace, Scope.everything())
  add_section(edit out, "Copies that overlap", overlaps.size, id => {
    Overlap { record, first, second } = overlaps[id]
    name = inventory.records[record].name
    "  {slice_text(name, first)} and {slice_text(name, second)}\n"
  })

  out
}

fn slice_text(name: Str, span: Span) -> Text { "{name}({span.start + 1}:{span.size()})" }

fn field_names(record: Record, span: Span) -> Text {
  record.fields_in(span).map(field => field.name else "filler").join(", ")
}

// Places are numbered from 1, in the order of the trace's steps, even if some are left out.
fn add_places(edit out: Text, inventory: Inventory, trace: Trace, scope: Scope) {
  out.add("\nWhere the number goes\n")
  var has_chain = List.filled(trace.steps.size, false)
  for id, step in trace.steps {
    if step.cause is not none and not scope.has_record(step.area.record) { continue }

    record = inventory.records[step.area.record]
    fields = field_names(record, step.area.span)
    out.add("  [{id + 1}] {slice_text(record.name, step.area.span)} in {fields}: ")
    out.add("{contents(step, trace.width)}\n")
    add_chain(edit out, edit has_chain, inventory, trace, id)
  }
}

fn contents(step: Step, width: Size) -> Text {
  if step.cause is none { return "the original" }
  if step.area.span.size() == width { return "the whole number" }

  first = step.area.span.start - step.number_start + 1
  last = step.area.span.end - step.number_start
  if first == last { "byte {first} of the number" } else { "bytes {first} to {last} of the number" }
}

// A longer chain refers to an earlier one, or the report would grow with the square of its length.
const longest_chain_shown = 6

fn has_long_chain(trace: Trace, last: Size) -> Bool {
  var at = last
  for _ in 0..=longest_chain_shown {
    cause = trace.steps[at].cause else return false
    at = cause.step
  }

  true
}

// One line of a chain: the operation takes the number from one step of the trace to another.
data Hop { from: Size, to: Size, operation: Size }

// Rule 2. A long chain goes back to the nearest place that a printed chain reaches, as `has_chain`
// records, or else to the original. In a full report, that's always the place before it.
fn add_chain(
  edit out: Text,
  edit has_chain: List<Bool>,
  inventory: Inventory,
  trace: Trace,
  last: Size,
) {
  is_long = has_long_chain(trace, last)
  var backward = List<Hop>(), at = last
  while trace.steps[at].cause is some(cause) {
    if is_long and has_chain[at] {
      out.add("      the chain of [{at + 1}], and then\n")
      break
    }

    backward.push(Hop { from: cause.step, to: at, operation: cause.operation })
    has_chain[at] = true
    at = cause.step
  }

  for hop in reverse backward {
    Operation { line, text, .. } = inventory.operations[hop.operation]
    out.add("      [{hop.from + 1}] -> [{hop.to + 1}] by line {line}: {text}\n")
  }
}

fn change_text(before: Int, after: Int) -> Text {
  if before == after { "{before}" } else { "{before} -> {after}" }
}

fn Findings.length_change(self, record: RecordId) -> Text {
  size = @inventory.records[record].size
  change_text(size, @resizes[record].moved(size))
}

fn Findings.layout_entry(self, id: RecordId) -> Text? {
  resize = @resizes[id]
  if not @scope.has_record(id) or resize.is_unchanged() { return none }

  record = @inventory.records[id]
  var rows: List<List<Text>> = [["    field", "position", "width"]], groups = record.groups[..]
  for field in record.fields {
    while groups is [group, ..] and group.span.start == field.span.start {
      rows.push(layout_row("group {group.name}", group.span, resize))
      groups = groups[1..]
    }

    var row = layout_row(field.name else "filler", field.span, resize)
    notes = field_notes(record.name, Area { record: id, span: field.span }, @trace, resize)
    if not notes.is_empty() { row.push(notes.join(", ")) }
    rows.push(row)
  }

  "  {record.name}, length {@length_change(id)}\n{unicode.format_table(rows, [])}"
}

fn layout_row(name: Str, span: Span, resize: Resize) -> List<Text> {
  position = change_text(span.start + 1, resize.moved(span.start) + 1)
  ["    {name}", position, change_text(span.size(), resize.new_size(span))]
}

// Says why a field's width changes: the places that end in it, and the old bytes that it gives up.
fn field_notes(record_name: Str, field: Area, trace: Trace, resize: Resize) -> List<Text> {
  var notes = List<Text>()
  for whole in trace.copies_ending_in(field) {
    is_split = whole.span.start < field.span.start
    notes.push("holds {if is_split { "the end of " } else { "" }}[{whole.step + 1}]")
  }

  for cut in resize.cuts_in(field.span) {
    notes.push("gives up spare {slice_text(record_name, cut)}")
  }

  notes
}

fn Findings.fields_entry(self, id: RecordId) -> Text? {
  if not @scope.has_record(id) { return none }

  record = @inventory.records[id]
  lines = field_concerns(record, @trace.copies[id], @resizes[id]).map(concern => {
    bytes = slice_text(record.name, concern.span())
    names = field_names(record, concern.span())
    match concern {
      :lies_across(_) => "  {bytes} lies across {names}: choose which one grows\n"
      :gives_up(_) =>
        "  {record.name}.{names} gives up {bytes}: check that those bytes are always blank\n"
    }
  })

  if lines.is_empty() { none } else { lines.join("") }
}

fn Findings.copy_text(self, whole: WholeCopy) -> Text {
  record = @inventory.records[@trace.steps[whole.step].area.record]
  "the number at {slice_text(record.name, whole.span)}"
}

fn Findings.operation_entry(self, id: Size) -> Text? {
  if not @scope.has_operation(id) { return none }

  operation = @inventory.operations[id]
  reason = match try operation_concern(operation, @trace, @resizes, @buffer_lengths) {
    :splits(whole) => "covers only part of {@copy_text(whole)}"
    :feeds(whole) => "fills {@copy_text(whole)} from bytes that aren't widened"
    :vanishes(side) => {
      bytes = slice_text(@inventory.records[side.record].name, side.span)
      "names a group that shrinks to nothing, at {bytes}"
    }
    :no_longer_cut_at(length) => "would no longer be cut at {length} bytes"
  }

  "  line {operation.line}: {operation.text}: {reason}\n"
}

fn Findings.slice_entry(self, id: Size) -> Text? {
  if not @scope.has_slice(id) { return none }

  slice = @inventory.slices[id]
  advice = match try slice_concern(slice, @trace, @resizes) {
    :splits(whole) => "cuts {@copy_text(whole)}: choose its new bounds by hand"
    :becomes(bounds) => "becomes {slice_text(slice.base_name, bounds)}"
    :holds_part => "stays where it is, but holds part of the number"
  }

  "  line {slice.line}: {slice_text(slice.base_name, slice.bounds())} {advice}\n"
}

fn Findings.file_entry(self, id: Size) -> Text? {
  file = @inventory.files[id]
  concern = try file_concern(file, @trace, @resizes, @longer_layouts)
  if not @scope.has_file(file, concern) { return none }

  name = @inventory.records[file.record].name
  advice = match concern {
    :new_layout => "convert to the new layout of {name}, length {@length_change(file.record)}"
    :holds_part => "{name} keeps its layout, but holds part of the number"
    :may_hold(other) => "check whether {@inventory.records[other].name} is one of its layouts"
  }

  "  {file.name}: {advice}\n"
}

fn Findings.buffer_entry(self, id: BufferId) -> Text? {
  if not @scope.has_buffer(id) { return none }

  buffer = @inventory.buffers[id]
  use = try lengthened_for(buffer, @buffer_lengths[id], @resizes)
  name = @inventory.records[use.record].name
  "  {buffer.name}: lengthen from {buffer.size} to {@buffer_lengths[id]} bytes, for {name}\n"
}

fn Findings.program_entry(self, id: ProgramId) -> Text? {
  if not @scope.has_program(id) { return none }

  program = @inventory.programs[id]
  advice = match try program_concern(program, @inventory, @trace, @resizes, @buffer_lengths) {
    :edit_at(edits) => "edit at " + edits.map(line => "line {line}").join(", ")
    :rebuild => "rebuild"
  }

  "  {program.name}: {advice}\n"
}
