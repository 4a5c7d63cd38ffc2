// What the analysts supply: the layouts of records, and the operations that programs do on them.
// Names borrow from the text that they were read from.
import ./spans { Span }

// A position in `Inventory.records`.
pub type RecordId = Size

// Filler has no name.
pub data Field { name: Str?, span: Span }

pub fn Field.is_filler(self) -> Bool { @name is none }

// A name for a run of fields, so that an operation can treat them as one.
pub data Group { name: Str, span: Span }

// The fields are in order, and cover the record's bytes with no holes. The groups are in the order
// in which they open.
pub data Record { name: Str, size: Size, fields: List<Field>, groups: List<Group> }

// Returns the fields that have any of these bytes.
pub fn Record.fields_in(self, span: Span) -> [Field] {
  rest = @fields[@fields.partition_point(field => field.span.end <= span.start)..]
  rest[..rest.partition_point(field => field.span.start < span.end)]
}

// Some bytes of one record.
pub data Area { record: RecordId, span: Span }

pub data Inventory { records: List<Record> = [], areas_by_name: Map<(Str, Str?), Area> = Map() }

// Finds a record by its name, or a field or a group by a name such as CUSTOMER.NUMBER.
pub fn Inventory.find(self, name: Str) -> Area? { @areas_by_name.get(name.cut('.')) }
