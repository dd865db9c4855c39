// The bytes of all the nodes, end to end.

import ./block { Block }
import ./machine { line_size }

pub type Region {
  bytes: List<u8>,
  bases: List<Size>,  // The address at which each node begins.
}

pub fn Region.new(capacities: [u32]) -> Region {
  var bases = List<Size>(), end = 0
  for lines in capacities {
    bases.push(end)
    end += Int(lines) * line_size
  }

  Region { bytes: List.filled(end, u8(0)), bases }
}

pub fn Region.address_of(self, block: Block) -> Int {
  @bases[block.node] + Int(block.start) * line_size
}

// One job must never see what another left behind.
pub fn Region.clear(edit self, block: Block) {
  address = @address_of(block)
  @bytes[address..address + block.size()].fill(0)
}

pub inline fn Region.write(edit self, block: Block, offset: Int, bytes: [u8]) {
  address = @address_of(block) + offset
  @bytes[address..address + bytes.size].copy_from(bytes)
}

pub inline fn Region.read(self, block: Block, offset: Int, edit out: [u8]) {
  address = @address_of(block) + offset
  out.copy_from(@bytes[address..address + out.size])
}

pub fn Region.copy_block(edit self, from: Block, to: Block) {
  @bytes.copy_items(@address_of(from), @address_of(to), from.size())
}

pub spec fn Region.byte_of(self, block: Block, offset: Int) -> u8 {
  @bytes[@address_of(block) + offset]
}
