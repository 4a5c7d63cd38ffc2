// Decides what a report shows: everything, or only what concerns one program.
import ./attention { FileConcern }
import ./inventory { BufferId, DataFile, Inventory, ProgramId, RecordId }

// The sets hold positions in the inventory's lists. With no program, they're empty and unused.
pub type Scope {
  pub readonly program: ProgramId? = none,
  records: Set<RecordId> = Set(),
  operations: Set<Size> = Set(),
  slices: Set<Size> = Set(),
  buffers: Set<BufferId> = Set(),
}

pub fn Scope.everything() -> Scope {
  claim result.program is none
  claim every id: Size {
    result.has_record(id)
      and result.has_operation(id)
      and result.has_slice(id)
      and result.has_buffer(id)
      and result.has_program(id)
  }

  Scope {}
}

spec fn begins_use(inventory: Inventory, program: ProgramId, record: RecordId) -> Bool {
  any buffer in inventory.buffers {
    any use in buffer.uses { use.program == program and use.record == record }
  }
}

fn uses_begun(inventory: Inventory, program: ProgramId) -> List<RecordId> {
  claim every record: RecordId { result.has(record) == begins_use(inventory, program, record) }

  inventory.buffers
    .flat_map(buffer => buffer.uses)
    .filter(use => use.program == program)
    .map(use => use.record)
}

pub fn Scope.of_program(inventory: Inventory, id: ProgramId) -> Scope {
  claim result.program == id
  claim every record: RecordId {
    result.has_record(record)
      == (inventory.names(inventory.programs[id], record) or begins_use(inventory, id, record))
  }

  claim every other: Size {
    result.has_operation(other) == inventory.programs[id].operations.has(other)
      and result.has_slice(other) == inventory.programs[id].slices.has(other)
      and result.has_buffer(other) == inventory.programs[id].buffers.has(other)
      and result.has_program(other) == (other == id)
  }

  // Rule 12. Nobody is shown a line without the layouts that it works on.
  claim every at, operation in inventory.operations {
    if result.has_operation(at) {
      result.has_record(operation.source.record) and result.has_record(operation.target.record)
    }
  }

  claim every at, slice in inventory.slices {
    if result.has_slice(at) { result.has_record(slice.area.record) }
  }

  program = inventory.programs[id]
  named = inventory.named_records(program)
  Scope {
    program: id,
    records: Set.of(named + uses_begun(inventory, id)),
    operations: Set.of(program.operations),
    slices: Set.of(program.slices),
    buffers: Set.of(program.buffers),  // It can't name a buffer without beginning a use of it.
  }
}

pub fn Scope.has_record(self, id: RecordId) -> Bool { @program is none or @records.has(id) }
pub fn Scope.has_operation(self, id: Size) -> Bool { @program is none or @operations.has(id) }
pub fn Scope.has_slice(self, id: Size) -> Bool { @program is none or @slices.has(id) }
pub fn Scope.has_buffer(self, id: BufferId) -> Bool { @program is none or @buffers.has(id) }
pub fn Scope.has_program(self, id: ProgramId) -> Bool { @program is none or @program == id }

// A file goes with its record. If it may have a longer layout, it goes with that record too.
pub fn Scope.has_file(self, file: DataFile, concern: FileConcern) -> Bool {
  @has_record(file.record) or (concern is :may_hold(long) and @has_record(long))
}
