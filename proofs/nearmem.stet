// Rules that are about every state of an allocator, and not about one call.

part of nearmem

// No two bytes, of one block or of two, are ever at the same address.
pub proof fn no_byte_is_shared(
  memory: Allocator,
  one: Handle,
  at: Int,
  other: Handle,
  other_at: Int,
) {
  require one != other or at != other_at

  claim if memory.locate(one, at) returns here and memory.locate(other, other_at) returns there {
    here.address != there.address
  }

  if memory.has_place(one, at) and memory.has_place(other, other_at) {
    (here, there) = (memory.place_of(one, at), memory.place_of(other, other_at))
    if one == other and memory.striped_blocks.get(one.slot) is some(whole) {
      places_differ(whole, at, other_at)
    }

    addresses_differ(memory.arena, here.0, here.1, there.0, there.1)
  }
}

// No memory is lost.
pub proof fn all_comes_back(memory: Allocator, node: Int, size: Size) {
  require every handle: Handle { memory.live_size(handle) is none }
  require 0 < size <= memory.node_size(node)

  claim memory.has_room(node, size)

  prove every slot: u32 { not memory.slots.is_taken(slot) } by {
    prove memory.live_size(memory.slots.handle_in(slot)) is none
  }

  empty_nodes_have_room(memory.arena, node, lines_for(size))
}

// What a rebalance keeps true from one move to the next.
spec fn Allocator.has_made(self, before: Allocator, made: [Move]) -> Bool {
  identical(@slots, before.slots)
    and identical(@machine, before.machine)
    and (every move in made {
      move.saving > move.copy_cost + move.shift_cost and move.from != move.to
    })
    and (every move in made { @has_true_cost(move) and before.can_move(move.handle) })
    and (every listed in made {
      made.any(move => move.handle == listed.handle and @home(move.handle) == move.to)
    })
    and (every node in 0..@node_count() { @has_charged(before, made, node) })
    and (every handle: Handle {
      @can_move(handle) == before.can_move(handle) and @keeps(before, handle)
    })
    and (every handle: Handle { @keeps_bytes(before, handle) })
    and (every handle: Handle { @keeps_pin(before, handle) and @honors_pin(before, handle) })
    and every handle: Handle {
      made.any(move => move.handle == handle)
        or (@home(handle) == before.home(handle)
          and @stays_put(before, handle)
          and @counts_shifts(before, handle))
    }
}

spec fn with_lanes(
  owners: SpecMap<Holder, u32>,
  lanes: [Holder],
  slot: u32,
) -> SpecMap<Holder, u32> {
  claim every holder: Holder {
    result.get(holder) == if lanes.has(holder) { slot } else { owners.get(holder) }
  }

  last = lanes.last() else return owners
  with_lanes(owners, lanes[..lanes.size - 1], slot).with_entry(last, slot)
}
