// The bytes of all the nodes, end to end.
//
// A block starts as zeros, but most of its bytes may never be used. So it's divided into at most
// eight parts, and a part is only cleared when it's first written to. Until then its bytes are
// whatever an earlier block left, and no caller sees them.

import ./block { Block }
import ./machine { line_size }

const most_parts = 8

// A block of up to this many lines has just one part.
const least_part_lines = 8
const least_part_size = least_part_lines * line_size

pub type Region {
  bytes: List<u8>,
  bases: List<Size>,  // The address at which each node begins.
}

pub fn Region.new(capacities: [u32]) -> Region {
  var bases = List<Size>(), end = 0
  for lines in capacities {
    bases.push(end)
    end += Int(lines) * line_size
  }

  Region { bytes: List.filled(end, u8(0)), bases }
}

pub fn Region.address_of(self, block: Block) -> Int {
  @bases[block.node] + Int(block.start) * line_size
}

pub inline fn Region.write(edit self, edit block: Block, offset: Int, bytes: [u8]) {
  start = @address_of(block)
  if block.lines > least_part_lines {
    @open_parts(edit block, offset, bytes.size)
  } else if replace(edit block.written, 1) == 0 {
    @bytes[start..start + Int(block.lines) * line_size].fill(0)
  }

  @bytes[start + offset..start + offset + bytes.size].copy_from(bytes)
}

// Marks the parts that a write touches, and clears what it doesn't cover of those that are new.
fn Region.open_parts(edit self, edit block: Block, offset: Int, count: Size) {
  if count == 0 { return }
  bits = part_bits(block)
  (first, last) = (offset >> bits, (offset + count - 1) >> bits)
  start = @address_of(block)
  edit own = @bytes[start..start + block.size()]
  if not is_written(block, first) { own[first << bits..offset].fill(0) }
  if not is_written(block, last) {
    own[offset + count..min((last + 1) << bits, own.size)].fill(0)
  }

  block.written |= u8((2 << last) - (1 << first))
}

pub inline fn Region.read(self, block: Block, offset: Int, edit out: [u8]) {
  if block.lines > least_part_lines {
    @read_parts(block, offset, edit out)
  } else if block.written == 0 {
    out.fill(0)
  } else {
    address = @address_of(block) + offset
    out.copy_from(@bytes[address..address + out.size])
  }
}

fn Region.read_parts(self, block: Block, offset: Int, edit out: [u8]) {
  start = @address_of(block)
  bits = part_bits(block)
  last = (offset + out.size - 1) >> bits
  var from = offset
  for part in offset >> bits..=last {
    // Neighboring parts that are alike are read together.
    if part < last and is_written(block, part) == is_written(block, part + 1) { continue }
    to = min(offset + out.size, (part + 1) << bits)
    edit piece = out[from - offset..to - offset]
    if is_written(block, part) {
      piece.copy_from(@bytes[start + from..start + to])
    } else {
      piece.fill(0)
    }

    from = to
  }
}

pub fn Region.copy_block(edit self, from: Block, edit to: Block) {
  require to.size() == from.size()

  claim every offset in 0..from.size() { @byte_of(to, offset) == (old self).byte_of(from, offset) }

  to.written = from.written
  if from.written != 0 {
    @bytes.copy_items(@address_of(from), @address_of(to), from.size())
  }
}

// Each of a block's parts has 2 to the power of this many bytes.
fn part_bits(block: Block) -> Int {
  (max(block.size().ceil_div(most_parts), least_part_size) - 1).bit_width()
}

fn is_written(block: Block, part: Int) -> Bool { (block.written >> part) & 1 == 1 }

pub spec fn Region.byte_of(self, block: Block, offset: Int) -> u8 {
  if block.written != 0 and is_written(block, offset >> part_bits(block)) {
    @bytes[@address_of(block) + offset]
  } else {
    0
  }
}
