// The bytes of all the nodes, end to end.
//
// A block starts as zeros, but most of its bytes may never be used. So it's divided into at most
// eight parts, and a part is only cleared when it's first written to. Until then its bytes are
// whatever an earlier block left, and no caller sees them.

import ./block { Block }
import ./machine { line_size }

const most_parts = 8

// A block of up to this many lines has just one part.
const least_part_lines = 8
const least_part_size = least_part_lines * line_size

pub type Region {
  bytes: List<u8>,
  bases: List<Size>,  // The address at which each node begins.
  pub readonly capacities: ProofOnly<List<u32>>,
}
  // Each node ends before the later ones begin.
  claim @bases.size == @capacities.size and every later in 0..@bases.size {
    every node in 0..later {
      @bases[node] + @capacities[node] * line_size <= @bases[later]
    }
  }

pub fn Region.new(capacities: [u32]) -> Region {
  claim result.capacities == capacities

  var bases = List<Size>(), end = 0
  for lines in capacities {
    bases.push(end)
    end += Int(lines) * line_size
  }

  Region { bytes: List.filled(end, u8(0)), bases, capacities: proof_only(capacities) }
}

pub fn Region.address_of(self, block: Block) -> Int {
  @bases[block.node] + Int(block.start) * line_size
}

pub inline fn Region.write(edit self, edit block: Block, offset: Int, bytes: [u8]) {
  require 0 <= offset <= block.size() - bytes.size

  claim block.is_same_place(old block) and @changes_only(old self, block)
  claim every at in 0..block.size() {
    @byte_of(block, at)
      == if offset <= at < offset + bytes.size {
        bytes[at - offset]
      } else {
        (old self).byte_of(old block, at)
      }
  }

  start = @address_of(block)
  if block.lines > least_part_lines {
    @open_parts(edit block, offset, bytes.size)
  } else if replace(edit block.written, 1) == 0 {
    @bytes[start..start + Int(block.lines) * line_size].fill(0)
  }

  @bytes[start + offset..start + offset + bytes.size].copy_from(bytes)
}

// Marks the parts that a write touches, and clears what it doesn't cover of those that are new.
fn Region.open_parts(edit self, edit block: Block, offset: Int, count: Size) {
  proved require block.lines > least_part_lines and 0 <= offset <= block.size() - count

  claim block.is_same_place(old block) and @changes_only(old self, block)
  claim every at in 0..block.size() {
    if offset <= at < offset + count {
      is_open(block, at)
    } else {
      @byte_of(block, at) == (old self).byte_of(old block, at)
    }
  }

  if count == 0 { return }
  bits = part_bits(block)
  (first, last) = (offset >> bits, (offset + count - 1) >> bits)
  start = @address_of(block)
  edit own = @bytes[start..start + block.size()]
  if not is_written(block, first) { own[first << bits..offset].fill(0) }
  if not is_written(block, last) {
    own[offset + count..min((last + 1) << bits, own.size)].fill(0)
  }

  block.written |= u8((2 << last) - (1 << first))
}

pub inline fn Region.read(self, block: Block, offset: Int, edit out: [u8]) {
  require 0 <= offset <= block.size() - out.size

  claim every at, byte in out { byte == @byte_of(block, offset + at) }

  if block.lines > least_part_lines {
    @read_parts(block, offset, edit out)
  } else if block.written == 0 {
    out.fill(0)
  } else {
    address = @address_of(block) + offset
    out.copy_from(@bytes[address..address + out.size])
  }
}

fn Region.read_parts(self, block: Block, offset: Int, edit out: [u8]) {
  proved require block.lines > least_part_lines and 0 <= offset <= block.size() - out.size

  claim every at, byte in out { byte == @byte_of(block, offset + at) }

  start = @address_of(block)
  bits = part_bits(block)
  last = (offset + out.size - 1) >> bits
  var from = offset
  for part in offset >> bits..last + 1 {
    invariant offset <= from <= offset + out.size
    invariant if part > last { from == offset + out.size }
    invariant every at in 0..from - offset { out[at] == @byte_of(block, offset + at) }
    invariant every alike in from >> bits..part {
      part > last or is_written(block, alike) == is_written(block, part)
    }

    // Neighboring parts that are alike are read together.
    if part < last and is_written(block, part) == is_written(block, part + 1) { continue }
    to = min(offset + out.size, (part + 1) << bits)
    edit piece = out[from - offset..to - offset]
    if is_written(block, part) {
      piece.copy_from(@bytes[start + from..start + to])
    } else {
      piece.fill(0)
    }

    from = to
  }
}

pub fn Region.copy_block(edit self, from: Block, edit to: Block) {
  require to.size() == from.size() and to.lines == from.lines

  claim to.is_same_place(old to) and @changes_only(old self, to)
  claim every offset in 0..from.size() { @byte_of(to, offset) == (old self).byte_of(from, offset) }

  to.written = from.written
  if from.written != 0 {
    @bytes.copy_items(@address_of(from), @address_of(to), from.size())
  }
}

// Carries a block's bytes over to its larger record, whose lines may overlap the old ones. That may
// have larger parts, so each written one is cleared wherever the old record hid its bytes.
pub fn Region.grow_block(edit self, from: Block, edit to: Block) {
  require to.size() >= from.size() and to.node == from.node

  claim to.is_same_place(old to) and @changes_only(old self, to)
  claim every offset: Int { @byte_of(to, offset) == (old self).byte_of(from, offset) }

  to.written = merged_parts(from, to)
  if to.written == 0 { return }
  start = @address_of(to)
  if to.start != from.start { @bytes.copy_items(@address_of(from), start, from.size()) }
  edit own = @bytes[start..start + to.size()]
  clear_unwritten_parts(edit own, from, to)
  clear_new_bytes(edit own, from, to)
}

// The parts of a grown block that have in them a part that was written before.
fn merged_parts(from: Block, to: Block) -> u8 {
  proved require to.size() >= from.size()

  claim every at in 0..from.size() {
    if is_open(from, at) { has_bit(result, at >> part_bits(to)) }
  }

  claim every part in 0..most_parts {
    if has_bit(result, part) { part <= (from.size() - 1) >> part_bits(to) }
  }

  proof parts_nest(from, to)
  var written: u8 = 0
  for part in 0..part_count(from) {
    invariant every at in 0..from.size() {
      if at >> part_bits(from) < part and is_open(from, at) {
        has_bit(written, at >> part_bits(to))
      }
    }

    invariant every each in 0..most_parts {
      if has_bit(written, each) { each <= (from.size() - 1) >> part_bits(to) }
    }

    offset = part << part_bits(from)
    if is_written_at(from, offset) { written |= u8(1) << (offset >> part_bits(to)) }
  }

  written
}

// Clears the old parts that weren't written, if they've merged with one that was.
fn clear_unwritten_parts(edit own: [u8], from: Block, to: Block) {
  proved require own.size == to.size() >= from.size()

  claim every at, byte in own {
    byte
      == if at < from.size() and is_open(to, at) and not is_open(from, at) {
        0
      } else {
        (old own)[at]
      }
  }

  proof parts_nest(from, to)
  bits = part_bits(from)
  for part in 0..part_count(from) {
    invariant every at, byte in own {
      byte
        == if at >> bits < part and at < from.size() and is_open(to, at) and not is_open(from, at) {
          0
        } else {
          (old own)[at]
        }
    }

    if is_written_at(to, part << bits) and not is_written_at(from, part << bits) {
      own[part << bits..min((part + 1) << bits, from.size())].fill(0)
    }
  }
}

// The new bytes can begin in a written part, but any later part is still unwritten.
fn clear_new_bytes(edit own: [u8], from: Block, to: Block) {
  proved require own.size == to.size() >= from.size()

  claim every at, byte in own {
    if at < from.size() {
      byte == (old own)[at]
    } else if at >> part_bits(to) <= (from.size() - 1) >> part_bits(to) and is_open(to, at) {
      byte == 0
    }
  }

  bits = part_bits(to)
  last = (from.size() - 1) >> bits
  if is_written_at(to, last << bits) { own[from.size()..min((last + 1) << bits, own.size)].fill(0) }
}

fn part_count(block: Block) -> Int { ((block.size() - 1) >> part_bits(block)) + 1 }

// Each of a block's parts has 2 to the power of this many bytes.
fn part_bits(block: Block) -> Int {
  (max(block.size().ceil_div(most_parts), least_part_size) - 1).bit_width()
}

fn is_written(block: Block, part: Int) -> Bool { (block.written >> part) & 1 == 1 }

fn is_written_at(block: Block, offset: Int) -> Bool {
  if block.lines <= least_part_lines { return block.written != 0 }
  is_written(block, offset >> part_bits(block))
}

// What a read of a block gives at an offset.
pub spec fn Region.byte_of(self, block: Block, offset: Int) -> u8 {
  opaque

  claim if block.written == 0 or not 0 <= offset < block.size() { result == 0 }

  if is_open(block, offset) { @bytes.get(@start_of(block) + offset) else 0 } else { 0 }
}

spec fn is_open(block: Block, offset: Int) -> Bool {
  if block.written == 0 or not 0 <= offset < block.size() { return false }
  block.lines <= least_part_lines or has_bit(block.written, offset >> part_bits(block))
}

pub spec fn Region.start_of(self, block: Block) -> Int {
  (@bases.get(block.node) else 0) + block.start * line_size
}

pub spec fn Region.has_same_layout(self, other: Region) -> Bool {
  @bases == other.bases and @capacities == other.capacities
}

// No byte has changed outside the block's own lines.
pub spec fn Region.changes_only(self, before: Region, block: Block) -> Bool {
  @has_same_layout(before) and @bytes.size == before.bytes.size and every address, byte in @bytes {
    byte == before.bytes[address] or 0 <= address - @start_of(block) < block.lines * line_size
  }
}

// Each of a block's parts lies within one part of a larger block.
proof fn parts_nest(from: Block, to: Block) {
  spec narrow = part_bits(from)
  spec wide = part_bits(to)

  require from.size() <= to.size()

  claim 9 <= narrow <= wide <= 36 and to.size() <= most_parts << wide
  claim every at in 0..from.size() { ((at >> narrow) << narrow) >> wide == at >> wide }
}
