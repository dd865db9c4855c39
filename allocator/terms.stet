// The terms that the allocator's claims are written in. None of them is compiled.

part of nearmem

// The record of a live block that isn't striped.
spec fn Allocator.live_record(self, handle: Handle) -> Block? {
  if @slots.has(handle) { @arena.block_of(Holder.slot(handle.slot)) } else { none }
}

spec fn Allocator.live_striped(self, handle: Handle) -> Striped? {
  if @slots.has(handle) { @striped_blocks.get(handle.slot) } else { none }
}

pub spec fn Allocator.live_size(self, handle: Handle) -> Int? {
  if @live_record(handle) is some(record) { return record.size() }
  (try @live_striped(handle)).size
}

// What `load` gives at an offset of a live block.
pub spec fn Allocator.byte_at(self, handle: Handle, offset: Int) -> u8 {
  if @striped_blocks.get(handle.slot) is some(whole) { return whole.byte_of(@arena, offset) }
  @arena.byte_of(Holder.slot(handle.slot), offset)
}

// The holder that has a byte of a live block, and the byte's offset there.
spec fn Allocator.place_of(self, handle: Handle, offset: Int) -> (Holder, Int) {
  if @striped_blocks.get(handle.slot) is some(whole) {
    return (whole.lane_at(offset), whole.offset_at(offset))
  }

  (Holder.slot(handle.slot), offset)
}

// The byte lies inside the lines that its holder has.
pub spec fn Allocator.has_place(self, handle: Handle, offset: Int) -> Bool {
  (holder, within) = @place_of(handle, offset)
  @slots.has(handle) and offset >= 0 and @arena.has_offset(holder, within)
}

pub spec fn Allocator.address_at(self, handle: Handle, offset: Int) -> Int {
  (holder, within) = @place_of(handle, offset)
  @arena.start_of(holder) + within
}

pub spec fn Allocator.node_at(self, handle: Handle, offset: Int) -> Int? {
  block = try @arena.block_of(@place_of(handle, offset).0)
  Int(block.node)
}

pub spec fn Allocator.has_range(self, handle: Handle, offset: Int, count: Int) -> Bool {
  @live_size(handle) is some(size) and 0 <= offset <= size - count
}

// The handle wasn't in use, and now names a block of that many zeros. No other block has appeared.
pub spec fn Allocator.is_new(self, before: Allocator, handle: Handle, size: Int) -> Bool {
  before.live_size(handle) is none
    and @live_size(handle) == size
    and every offset: Int { @byte_at(handle, offset) == 0 }
    and every other: Handle {
      other == handle or @live_size(other) == before.live_size(other)
    }
}

pub spec fn Allocator.node_count(self) -> Int { @machine.capacities.size }

pub spec fn Allocator.node_size(self, node: Int) -> Int {
  (@machine.capacities.get(node) else 0) * line_size
}

pub spec fn Allocator.has_handles_left(self) -> Bool { @slots.count() <= u32.max_value() }

// This goes by where the live blocks are, and not by what the pools have on record.
pub spec fn Allocator.has_room(self, node: Int, size: Size) -> Bool {
  @arena.has_room(node, lines_for(size))
}

// So do these three. The block's own lines count as free.
pub spec fn Allocator.can_grow_in_place(self, handle: Handle, size: Size) -> Bool {
  @arena.can_grow_in_place(Holder.slot(handle.slot), lines_for(size))
}

pub spec fn Allocator.can_grow_on_node(self, handle: Handle, size: Size) -> Bool {
  @arena.can_grow_on_node(Holder.slot(handle.slot), lines_for(size))
}

pub spec fn Allocator.can_grow_by_shift(self, handle: Handle, size: Size) -> Bool {
  @can_grow_on_node(handle, size) and not @has_pin(handle)
}

pub spec fn Allocator.is_nearest_with_room(self, home: Int, preferred: Int, size: Size) -> Bool {
  if @has_room(preferred, size) { return home == preferred }
  @has_room(home, size) and every other in 0..@node_count() {
    if @has_room(other, size) { @cost(preferred, home) <= @cost(preferred, other) }
  }
}

pub spec fn Allocator.cost(self, worker: Int, home: Int) -> Int {
  @machine.cost_or_zero(worker, home)
}

// A worker on the new node reads each line from the old one, and writes it locally.
pub spec fn Allocator.has_true_cost(self, move: Move) -> Bool {
  @live_size(move.handle) is some(size)
    and move.copy_cost
      == max(1, (size + 63) / 64) * (@cost(move.to, move.from) + @cost(move.to, move.to))
}

pub spec fn Allocator.can_move(self, handle: Handle) -> Bool {
  @live_record(handle) is some(record) and record.kind is :preferred
}

pub spec fn Allocator.was_freed(self, handle: Handle) -> Bool {
  claim if result { @live_size(handle) is none }

  @slots.is_revoked(handle)
}

// The node of a live block that isn't striped.
pub spec fn Allocator.home(self, handle: Handle) -> Int? {
  record = try @live_record(handle)
  Int(record.node)
}

pub spec fn Allocator.bound_node(self, handle: Handle) -> Int? {
  record = try @live_record(handle)
  if record.kind is :bound | :pinned_bound { Int(record.node) } else { none }
}

// A handle that worked before still does, and if its block was bound, it's still on that node.
pub spec fn Allocator.keeps(self, before: Allocator, handle: Handle) -> Bool {
  before.live_size(handle) is none
    or (@live_size(handle) == before.live_size(handle)
      and @bound_node(handle) == before.bound_node(handle))
}

pub spec fn Allocator.keeps_bytes(self, before: Allocator, handle: Handle) -> Bool {
  before.live_size(handle) is none
    or every offset: Int { @byte_at(handle, offset) == before.byte_at(handle, offset) }
}

// If the block was live and still is, each of its bytes is on the same node.
pub spec fn Allocator.stays_put(self, before: Allocator, handle: Handle) -> Bool {
  before.live_size(handle) is none
    or @live_size(handle) is none
    or every offset: Int { @node_at(handle, offset) == before.node_at(handle, offset) }
}

pub spec fn Allocator.has_pin(self, handle: Handle) -> Bool {
  if @live_record(handle) is some(record) { return record.kind.is_pinned() }
  @live_striped(handle) is some(whole) and whole.has_pin(@arena)
}

// If the block was live and still is, it has neither gained a pin nor lost one.
pub spec fn Allocator.keeps_pin(self, before: Allocator, handle: Handle) -> Bool {
  before.live_size(handle) is none
    or @live_size(handle) is none
    or @has_pin(handle) == before.has_pin(handle)
}

// If the block was pinned and is still live, each of its bytes is at the same address.
pub spec fn Allocator.honors_pin(self, before: Allocator, handle: Handle) -> Bool {
  not before.has_pin(handle) or @live_size(handle) is none or every offset: Int {
    @address_at(handle, offset) == before.address_at(handle, offset)
  }
}

pub spec fn Allocator.shifted_on(self, node: Int) -> Int { @arena.shifted_on(node) }

pub spec fn Allocator.shifted_since(self, before: Allocator, node: Int) -> Int {
  @shifted_on(node) - before.shifted_on(node)
}

// If the block was live and still is, a byte has a new address only if its node's total has grown.
pub spec fn Allocator.counts_shifts(self, before: Allocator, handle: Handle) -> Bool {
  before.live_size(handle) is none or @live_size(handle) is none or every offset: Int {
    @address_at(handle, offset) == before.address_at(handle, offset)
      or (before.node_at(handle, offset) is some(node) and @shifted_since(before, node) > 0)
  }
}

// Between them, the moves to a node are charged twice its own cost for each line that it shifted.
pub spec fn Allocator.has_charged(self, before: Allocator, made: [Move], node: Int) -> Bool {
  @shifted_since(before, node) >= 0
    and made.sum(move => if move.to == node { move.shift_cost } else { 0 }) * 64
      == @shifted_since(before, node) * 2 * @cost(node, node)
}

// If the block was live, nothing about it has changed.
pub spec fn Allocator.is_untouched(self, before: Allocator, handle: Handle) -> Bool {
  @keeps(before, handle)
    and @keeps_bytes(before, handle)
    and @stays_put(before, handle)
    and @keeps_pin(before, handle)
    and (before.live_size(handle) is none or every offset: Int {
      @address_at(handle, offset) == before.address_at(handle, offset)
    })
}

// Each candidate's gain goes by the room that there is now, and the first has the largest.
spec fn Allocator.has_ranked(self, candidates: [Candidate]) -> Bool {
  (every each in candidates {
    is_best_with_room(each.gain_with_room, @machine, @arena, each.slot, each.counts)
  }) and every each in candidates { each.gain_with_room <= candidates[0].gain_with_room }
}

// If any candidate has a gain with room, the first candidate moves first, and gains no less.
spec fn Allocator.starts_with_best(self, made: [Move], candidates: [Candidate]) -> Bool {
  every other in candidates {
    every to in 0..@node_count() {
      rival = gain_on(@machine, @arena, other.slot, other.counts, to)
      rival <= 0
        or (made.size > 0
          and made[0].handle.slot == candidates[0].slot
          and rival
            <= gain_on(@machine, @arena, candidates[0].slot, candidates[0].counts, made[0].to))
    }
  }
}
