// The record of a block. It takes 16 bytes, so that reading one costs at most one cache miss.

import ./free_runs { Run }
import ./machine { line_size, lines_for }
import ./neighbors { Holder, Neighbors }
import ./pool { Pool }

// A striped block's record says nothing else. Each of its lanes is a bound block.
pub type Kind = bound | movable | striped

pub type Block {
  pub readonly start: u32 = 0,  // In lines, from the start of its node.
  pub readonly lines: u32 = 0,
  run_number: u32 = 0,
  slack: u8 = 0,  // The bytes of its last line that aren't the block's.
  pub readonly node: u8 = 0,
  pub readonly kind: Kind,
  pub written: u8 = 0,  // A bit for each part that has been written to (see region.stet).
}
  claim @slack <= Int(@lines) * line_size

pub fn Block.striped() -> Block { Block { kind: :striped } }

// The node has to have room.
pub inline fn Block.reserve(
  edit pools: [Pool],
  edit map: Neighbors,
  holder: Holder,
  kind: Kind,
  node: u8,
  size: Size,
) -> Block {
  claim result.kind == kind and result.node == node and result.size() == size

  lines = u32(lines_for(size))
  run = pools[node].reserve(edit map, holder, lines)
  slack = u8(Int(lines) * line_size - size)
  Block { start: run.start, lines, run_number: run.number, slack, node, kind }
}

pub fn Block.release(self, edit pools: [Pool], edit map: Neighbors, holder: Holder) {
  pools[@node].release(edit map, holder, Run { start: @start, lines: @lines, number: @run_number })
}

pub fn Block.size(self) -> Size { Int(@lines) * line_size - @slack }

// The two records differ at most in what has been written.
pub spec fn Block.is_same_place(self, other: Block) -> Bool {
  self == Block { ..other, written: @written }
}

pub spec fn Block.is_apart_from(self, other: Block) -> Bool {
  @node != other.node or @start + @lines <= other.start or other.start + other.lines <= @start
}
