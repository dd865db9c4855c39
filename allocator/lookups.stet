// Checks a call's arguments, and finds the block that it names.

part of nearmem

fn Allocator.checked_node(self, node: Int) -> u8 fails Refusal {
  if not 0 <= node < @arena.pools.size { fail :no_such_node(node) }
  u8(node)
}

fn Allocator.check_distinct(self, nodes: [Int]) fails Refusal {
  claim if succeeds { placement.are_distinct(nodes) }

  var is_listed = [false; max_nodes]
  for node in nodes {
    if replace(edit is_listed[@checked_node(node)], true) { fail :repeated_node(node) }
  }
}

fn Allocator.live_slot(self, handle: Handle) -> u32 fails Refusal {
  if not @slots.is_live(handle) { fail :stale_handle }
  handle.slot
}

fn Allocator.slot_with_range(self, handle: Handle, offset: Int, count: Size) -> u32 fails Refusal {
  slot = @live_slot(handle)
  if not 0 <= offset <= @size_at(slot) - count { fail :out_of_bounds }
  slot
}

inline fn Allocator.record(self, slot: u32) -> Block { @arena.record(Holder.slot(slot)) }

// A live block has either a record or lanes, and the record is quicker to look for.
inline fn Allocator.is_striped(self, slot: u32) -> Bool {
  proved require @slots.is_taken(slot)

  claim result == @striped_blocks.has(slot)

  @record(slot).kind is :absent
}

inline fn Allocator.size_at(self, slot: u32) -> Size {
  proved require @slots.is_taken(slot)

  if @is_striped(slot) { @striped_blocks[slot].size } else { @record(slot).size() }
}

fn Allocator.location_in(self, holder: Holder, offset: Int) -> Location {
  Location { node: @arena.record(holder).node, address: @arena.address_of(holder) + offset }
}
