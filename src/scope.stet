// Decides what a report shows: everything, or only what concerns one program.
import ./inventory { BufferId, Inventory, ProgramId, RecordId }

// The sets hold positions in the inventory's lists. With no program, they're empty and unused.
pub type Scope {
  pub readonly program: ProgramId? = none,
  records: Set<RecordId> = Set(),
  operations: Set<Size> = Set(),
  slices: Set<Size> = Set(),
  buffers: Set<BufferId> = Set(),
}

pub fn Scope.everything() -> Scope { Scope {} }

pub fn Scope.of_program(inventory: Inventory, id: ProgramId) -> Scope {
  program = inventory.programs[id]
  var records = Set.of(inventory.mentions(program).map(mention => mention.record))
  for buffer in inventory.buffers {
    for use in buffer.uses {
      if use.program == id { records.add(use.record) }
    }
  }

  Scope {
    program: id,
    records,
    operations: Set.of(program.operations),
    slices: Set.of(program.slices),
    buffers: Set.of(program.buffers),  // It can't name a buffer without beginning a use of it.
  }
}

pub fn Scope.has_record(self, id: RecordId) -> Bool { @program is none or @records.has(id) }
pub fn Scope.has_operation(self, id: Size) -> Bool { @program is none or @operations.has(id) }
pub fn Scope.has_slice(self, id: Size) -> Bool { @program is none or @slices.has(id) }
pub fn Scope.has_buffer(self, id: BufferId) -> Bool { @program is none or @buffers.has(id) }
pub fn Scope.has_program(self, id: ProgramId) -> Bool { @program is none or @program == id }
