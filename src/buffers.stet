// Works out how long each buffer has to be, from the new layouts of its uses.
import ./inventory { Buffer, Inventory, Use }
import ./resize { Resize }

// The use's own new length.
spec fn length_needed(use: Use, buffer: Buffer, resizes: [Resize]) -> Int {
  resize = resizes.get(use.record) else return buffer.size
  resize.width(0, buffer.size)
}

// Rule 11. The length fits every use, and is either the old one or one that a use needs.
spec fn is_new_length(length: Int, buffer: Buffer, resizes: [Resize]) -> Bool {
  length >= buffer.size
    and (every use in buffer.uses { length_needed(use, buffer, resizes) <= length })
    and (length == buffer.size
      or any use in buffer.uses { length_needed(use, buffer, resizes) == length })
}

// Returns each buffer's new length.
pub fn new_lengths(inventory: Inventory, resizes: [Resize]) -> List<Size> {
  claim result.size == inventory.buffers.size
  claim every id, buffer in inventory.buffers { is_new_length(result[id], buffer, resizes) }

  inventory.buffers.map(buffer => new_length(buffer, resizes))
}

fn new_length(buffer: Buffer, resizes: [Resize]) -> Size {
  claim is_new_length(result, buffer, resizes)

  var longest = buffer.size
  for use in buffer.uses {
    longest = max(longest, resizes[use.record].moved(buffer.size))
  }

  longest
}

// Returns the first use that needs the buffer's new length, or none if the old one will do.
pub fn lengthened_for(buffer: Buffer, length: Size, resizes: [Resize]) -> Use? {
  if length == buffer.size { return none }

  buffer.uses.first_where(use => resizes[use.record].moved(buffer.size) == length)
    else panic("a use needs the new length")
}
