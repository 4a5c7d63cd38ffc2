// What the analysts supply: the layouts of records, and the operations that programs do on them.
// Names borrow from the text that they were read from.
import ./spans { Span }

// A position in `Inventory.records`.
pub type RecordId = Size

// A position in `Inventory.buffers`.
pub type BufferId = Size

// A position in `Inventory.programs`.
pub type ProgramId = Size

// Filler has no name.
pub data Field { name: Str?, span: Span }

pub fn Field.is_filler(self) -> Bool { @name is none }

// A name for a run of fields, so that an operation can treat them as one.
pub data Group { name: Str, span: Span }

// The fields are in order, and cover the record's bytes with no holes. The groups are in the order
// in which they open. Each use of a buffer is a record too, with a name such as W@22. Only a use
// has a lifetime.
pub data Record {
  name: Text,
  size: Size,
  fields: List<Field>,
  groups: List<Group>,
  lifetime: Span? = none,  // The lines at which it's current, if they're in its own program.
} where every i in 1..fields.size { fields[i - 1].span.end == fields[i].span.start }

pub fn Record.is_use(self) -> Bool { @lifetime is not none }

pub proof fn fields_are_in_order(record: Record) {
  claim every i, field in record.fields {
    every j in 0..i { record.fields[j].span.end <= field.span.start }
  }
}

// Returns the fields that have any of these bytes.
pub fn Record.fields_in(self, span: Span) -> [Field] {
  claim every field in result {
    field.span.overlaps(span) and any own in @fields { own == field }
  }

  claim every own in @fields {
    if own.span.overlaps(span) {
      any field in result { field == own }
    }
  }

  proof fields_are_in_order(self)
  rest = @fields[@fields.partition_point(field => field.span.end <= span.start)..]
  rest[..rest.partition_point(field => field.span.start < span.end)]
}

// Some bytes of one record.
pub data Area { record: RecordId, span: Span }

// Returns where these bytes land when `source` is laid over `target`, first byte on first byte.
// Returns none if none of them is carried.
pub fn Area.carried(self, source: Area, target: Area) -> Area? {
  claim if result is some(landed) { landed.record == target.record }
  claim every k: Size {
    (result is some(landed) and landed.span.has(target.span.start + k))
      == (@record == source.record
        and k < source.span.size()
        and k < target.span.size()
        and @span.start <= source.span.start + k < @span.end)
  }

  if @record != source.record { return none }

  shift = target.span.start - source.span.start
  start = max(@span.start, source.span.start) + shift
  end = min(min(@span.end, source.span.end) + shift, target.span.end)
  if start < end { Area { record: target.record, span: Span { start, end } } } else { none }
}

// Two areas whose bytes are joined, first byte to first byte, as an operation's sides are.
pub data AreaPair { source: Area, target: Area }

// A move copies its source to its target, cutting it short or padding it with blanks at the end.
// An overlay makes its source another view of the first bytes of its target.
pub type Kind = move | overlay

pub data Operation {
  line: Int,
  text: Str,
  kind: Kind,
  source: Area,
  target: Area,
  begins_use_of: BufferId? = none,  // If it does, its target is all of the new use.
}

// Returns the side that data leaves and the side that it reaches.
pub fn Operation.sides(self, is_reversed: Bool) -> (Area, Area) {
  if is_reversed { (@target, @source) } else { (@source, @target) }
}

// Returns the source and the target, both cut to the length of the shorter one.
pub fn Operation.carried_areas(self) -> (Area, Area) {
  size = min(@source.span.size(), @target.span.size())
  (@source.first_bytes(size), @target.first_bytes(size))
}

pub fn Area.first_bytes(self, size: Size) -> Area {
  Area { record: @record, span: Span { start: @span.start, end: @span.start + size } }
}

pub fn Area.after(self, size: Size) -> Area {
  Area { record: @record, span: Span { start: @span.start + size, end: @span.end } }
}

// Bytes that a program picks by their position, in the record, group or field called `base_name`,
// which begins at `base_start`.
pub data FixedSlice { line: Int, base_name: Str, base_start: Size, area: Area }

// The slice's bytes, counted from the start of its base.
pub fn FixedSlice.bounds(self) -> Span {
  Span { start: @area.span.start - @base_start, end: @area.span.end - @base_start }
}

pub data DataFile { name: Str, record: RecordId }

// What a buffer holds, from the line that fills or clears all of it until the next that does, or
// the program's end.
pub data Use { record: RecordId, program: ProgramId }

// A work area. Its uses are in the order of their lines, and their records follow one another from
// `first_record`.
pub data Buffer { name: Str, size: Size, first_record: RecordId, uses: List<Use> = [] }

// `operations` and `slices` are positions in the inventory's lists, in the order of their lines.
// `buffers` has an item for each use that the program begins.
pub data Program {
  name: Str,
  operations: List<Size> = [],
  slices: List<Size> = [],
  buffers: List<BufferId> = [],
}

pub data Inventory {
  records: List<Record> = [],
  operations: List<Operation> = [],
  slices: List<FixedSlice> = [],  // Both those that stand alone and those in operations.
  files: List<DataFile> = [],
  buffers: List<Buffer> = [],
  programs: List<Program> = [],
  areas_by_name: Map<(Str, Str?), Area> = Map(),
  buffers_by_name: Map<Str, BufferId> = Map(),
}

// The operations name only records that exist.
pub fn Inventory.has_all_records(self) -> Bool {
  @operations.all(
    operation => max(operation.source.record, operation.target.record) < @records.size
  )
}

// One of the program's operations or slices names some of the record.
pub spec fn Inventory.names(self, program: Program, record: Int) -> Bool {
  (any id in program.operations {
    @operations.get(id) is some(operation)
      and (operation.source.record == record or operation.target.record == record)
  })
    or any id in program.slices {
      @slices.get(id) is some(slice) and slice.area.record == record
    }
}

// Returns the record of each place that the program's operations and slices name.
pub fn Inventory.named_records(self, program: Program) -> List<RecordId> {
  claim every record: RecordId { @names(program, record) == result.has(record) }

  var found = List<RecordId>()
  for id in program.operations {
    found.push(@operations[id].source.record)
    found.push(@operations[id].target.record)
  }

  for id in program.slices { found.push(@slices[id].area.record) }

  found
}

// Finds a record by its name, or a field or a group by a name such as CUSTOMER.NUMBER.
pub fn Inventory.find(self, name: Str) -> Area? { @areas_by_name.get(name.cut('.')) }

// Like `find`, but only for a field.
pub fn Inventory.find_field(self, name: Str) -> Area? {
  area = try @find(name)
  member = try name.cut('.').1
  if @records[area.record].fields_in(area.span)[0].name == member { area } else { none }
}
