// The record of a block. It takes 16 bytes, so that reading one costs at most one cache miss.

import ./free_runs { Run }
import ./machine { line_size }

// A holder's block is absent if it has been freed, or if it's striped and so is held by its lanes.
// A pin is part of the kind, since the record has no byte to spare.
pub type Kind = bound | preferred | pinned_bound | pinned_preferred | absent

pub fn Kind.is_pinned(self) -> Bool { self is :pinned_bound | :pinned_preferred }

pub table with_pin(kind: Kind, is_pinned: Bool) -> Kind {
  :bound or :pinned_bound         | false => :bound
  :bound or :pinned_bound         | true  => :pinned_bound
  :preferred or :pinned_preferred | false => :preferred
  :preferred or :pinned_preferred | true  => :pinned_preferred
  :absent                         | _     => :absent
}

pub type Block {
  pub readonly start: u32 = 0,  // In lines, from the start of its node.
  pub readonly lines: u32 = 0,
  run_number: u32 = 0,
  slack: u8 = 0,  // The bytes of its last line that aren't the block's.
  pub readonly node: u8 = 0,
  pub readonly kind: Kind,
  pub written: u8 = 0,  // A bit for each part that has been written to (see region.stet).
}
  claim @slack <= Int(@lines) * line_size

pub fn Block.absent() -> Block { Block { kind: :absent } }

pub inline fn Block.new(kind: Kind, node: u8, run: Run, size: Size) -> Block {
  claim result.kind == kind and result.node == node and result.size() == size
  claim result.run() == run and result.written == 0

  slack = u8(Int(run.lines) * line_size - size)
  Block { start: run.start, lines: run.lines, run_number: run.number, slack, node, kind }
}

pub fn Block.run(self) -> Run { Run { start: @start, lines: @lines, number: @run_number } }

pub fn Block.size(self) -> Size { Int(@lines) * line_size - @slack }

pub fn Block.set_pinned(edit self, is_pinned: Bool) { @kind = with_pin(@kind, is_pinned) }

// The two records differ at most in what has been written.
pub spec fn Block.is_same_place(self, other: Block) -> Bool {
  self == Block { ..other, written: @written }
}

// The two records differ at most in where they start, and not even in that if they're pinned.
pub spec fn Block.is_shift_of(self, other: Block) -> Bool {
  @node == other.node
    and @kind == other.kind
    and @size() == other.size()
    and @lines == other.lines
    and (@start == other.start or not @kind.is_pinned())
}

pub spec fn Block.with_pin(self, is_pinned: Bool) -> Block {
  Block { ..self, kind: with_pin(@kind, is_pinned) }
}

pub spec fn Block.is_apart_from(self, other: Block) -> Bool {
  @node != other.node or @start + @lines <= other.start or other.start + other.lines <= @start
}
