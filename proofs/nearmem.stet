// Rules that are about every state of an allocator, and not about one call.

part of nearmem

// No two bytes, of one block or of two, are ever at the same address.
pub proof fn no_byte_is_shared(
  memory: Allocator,
  one: Handle,
  at: Int,
  other: Handle,
  other_at: Int,
) {
  require one != other or at != other_at

  claim if memory.locate(one, at) returns here and memory.locate(other, other_at) returns there {
    here.address != there.address
  }

  if memory.has_place(one, at) and memory.has_place(other, other_at) {
    (here, there) = (memory.place_of(one, at), memory.place_of(other, other_at))
    if one == other and memory.striped_blocks.get(one.slot) is some(whole) {
      places_differ(whole, at, other_at)
    }

    addresses_differ(memory.arena, here.0, here.1, there.0, there.1)
  }
}

// No memory is lost.
pub proof fn all_comes_back(memory: Allocator, node: Int, size: Size) {
  require every handle: Handle { memory.live_size(handle) is none }
  require 0 < size <= memory.node_size(node)

  claim memory.has_room(node, size)

  prove every slot: u32 { not memory.slots.is_taken(slot) } by {
    prove memory.live_size(memory.slots.handle_in(slot)) is none
  }

  empty_nodes_have_room(memory.arena, node, lines_for(size))
}

spec fn with_lanes(
  owners: SpecMap<Holder, u32>,
  lanes: [Holder],
  slot: u32,
) -> SpecMap<Holder, u32> {
  claim every holder: Holder {
    result.get(holder) == if lanes.has(holder) { slot } else { owners.get(holder) }
  }

  last = lanes.last() else return owners
  with_lanes(owners, lanes[..lanes.size - 1], slot).with_entry(last, slot)
}
